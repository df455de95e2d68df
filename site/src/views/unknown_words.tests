import test_tabs { BrowserTab, css }
import ../helpers {
  open_mystery, open_story, open_wordiest_advice, reach_last_widening, text_of, toggle_held,
}
import ../rules/groups { Group }
import ../rules/scenario { Scenario }

with test_tabs

fn shown(tab: BrowserTab) -> List<Text> {
  tab.texts(css("#advice, #unknowns li")) + [text_of(tab, "#clock")]
}

test "only advice to widen says what could still be hidden" {
  tab = open_story("Clean release")
  expect shown(tab) == ["Wait", "Minute 3 of 180"]
  tab.click("Skip ahead")
  expect shown(tab) == [
    "Widen",
    "Errors could be up by 4.7 points in Phone · Americas · Slow.",
    "A crash of 5.3% of requests could be hidden in Desktop · Americas · Slow.",
    "Minute 14 of 180",
  ]
  tab.click("Hidden bug")
  tab.click("Skip ahead")
  expect shown(tab) == ["Revert", "Minute 12 of 180"]
}

// Desktop · Europe · Slow comes earlier, and its smaller crash rounds up to 0.5% too.
test "little could be hidden by the time that a healthy release ships" {
  tab = open_story("Clean release")
  reach_last_widening(tab)
  expect shown(tab) == [
    "Widen",
    "Errors could be up by 1.0 points in Desktop · Americas · Slow.",
    "A crash of 0.5% of requests could be hidden in Desktop · Asia · Slow.",
    "Minute 39 of 180",
  ]
}

test "a crash that an outage hides is within the figure" {
  tab = open_story("Clean release")
  for (subject, size) in [("Bug", "2"), ("Outage", "50")] {
    tab.type("{subject} size", size)
    tab.type("{subject} device", "Desktop")
    tab.type("{subject} region", "Europe")
    tab.type("{subject} connection", "Slow")
  }

  tab.click("Crashes without a report")
  for _ in 0..2 { tab.click("Reroll") }
  reach_last_widening(tab)
  expect tab.is_visible("Widen to 100%")
  expect shown(tab) == [
    "Widen",
    "Errors could be up by 1.0 points in Desktop · Asia · Slow.",
    "A crash of 5.6% of requests could be hidden in Desktop · Europe · Slow.",
    "Minute 74 of 180",
  ]
}

test "an unticked group with no samples is called unchecked" {
  tab = open_story("Blind spot")
  tab.click("Require Desktop · Asia · Fast")
  tab.click("Skip ahead")
  expect shown(tab) == [
    "Widen",
    "Errors could be up by 6.4 points in Desktop · Europe · Slow.",
    "A crash of 2.5% of requests could be hidden in Phone · Americas · Slow.",
    "Desktop · Asia · Fast, 8% of the users, is unchecked.",
    "Minute 12 of 180",
  ]
}

// They have 5%, 4%, 3% and 3% of the users.
test "the largest unchecked groups are named first, and the share covers them all" {
  expect text_of(open_wordiest_advice(), "#unknowns li:nth-child(3)")
    == "Phone · Europe · Slow, Desktop · Asia · Slow, Desktop · Americas · Slow "
      + "and 1 other group, 15% of the users, are unchecked."
}

test "the figures are left out when every group is unchecked" {
  tab = open_mystery(Scenario { seed: 12 })
  for group in Group.all { tab.click("Require {group.label()}") }
  for label in ["Skip ahead", "Widen to 10%", "Skip ahead"] { tab.click(label) }
  expect shown(tab) == [
    "Widen",
    "Desktop · Americas · Fast, Phone · Americas · Fast, Phone · Asia · Fast "
      + "and 9 other groups, 100% of the users, are unchecked.",
    "Minute 6 of 180",
  ]
}

test "a group that's held back is neither in the figures nor unchecked" {
  tab = open_story("Blind spot")
  tab.click("Require Desktop · Asia · Fast")
  tab.click("Skip ahead")
  expect tab.has_text(css("#unknowns"), "Desktop · Europe · Slow")
  toggle_held(tab, :desktop_europe_slow)
  expect not tab.has_text(css("#unknowns"), "Desktop · Europe · Slow")

  // The share is still of all the users.
  toggle_held(tab, :phone_asia_slow)
  expect shown(tab)[3] == "Desktop · Asia · Fast, 8% of the users, is unchecked."
  toggle_held(tab, :desktop_asia_fast)
  expect not tab.has_text(css("#unknowns"), "unchecked") and tab.count(css("#unknowns li")) == 2
}
