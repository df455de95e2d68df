import test_tabs { css }
import ../helpers { open_story, reach_last_widening, run_to_minute, text_of, toggle_held }

with test_tabs

test "the group with the hidden bug stands out, and no other does" {
  tab = open_story("Hidden bug")
  tab.click("Skip ahead")

  // The old version failed 2,434 of 32,119 samples, and the canary 27 of 134.
  expect tab.texts(css("#comparison tbody tr:last-child td"))[..6]
    == ["Phone · Asia · Slow", "7.58%", "20.15%", "+12.57 ± 12.33", "134 / 200", "Clearly worse"]
  expect text_of(tab, "#reason")
    == "Phone · Asia · Slow fails clearly more often: "
      + "20.15% on the canary, against 7.58% on the old version."

  findings = tab.texts(css("#comparison .verdict"))
  expect findings[..6].all(found => found == "No harm seen")
  expect findings[6..11].all(found => found == "Too few samples")

  // The scale has 2.5 units to a point.
  expect tab.attribute(css(".gap.worse .range"), "x1") == "0.6"
  expect tab.attribute(css(".gap.worse circle"), "cx") == "31.4"
  expect tab.attribute(css(".gap.worse .range"), "x2") == "62.3"
}

test "a group with no reports shows no rate, and not a rate of zero" {
  tab = open_story("Blind spot")
  expect tab.texts(css("#comparison tbody tr:nth-child(3) td"))[..6]
    == ["Desktop · Asia · Fast", "–", "–", "–", "0 / 200", "Too few samples"]
}

test "unticking a group lifts the wait, until it's required again or the rollout restarts" {
  tab = open_story("Blind spot")
  tab.click("Skip ahead")
  tab.click("Require Desktop · Asia · Fast")
  expect text_of(tab, "#advice") == "Widen"
  tab.click(each("Require Desktop · Asia · Fast", "Blind spot"))
  expect text_of(tab, "#advice") == "Wait" and tab.is_checked("Require Desktop · Asia · Fast")
}

test "an unticked group with a trickle of samples still widens the same-mix margin, as the note says" {
  tab = open_story("Blind spot")
  tab.type("Bug size", "0")
  (outage, advised) = each(("100", "Widen"), ("99", "Wait"))
  tab.type("Outage size", outage)
  tab.click("Require Desktop · Asia · Fast")
  tab.click("Skip ahead")
  expect text_of(tab, "#advice") == advised
  expect text_of(tab, "#reason").contains("keeps the same-mix margin too wide")
    == (advised == "Wait")
  expect tab.screen().contains("having so few that the same-mix margin stays wide")
}

test "unticking a group that's clearly worse changes nothing" {
  tab = open_story("Hidden bug")
  tab.click("Skip ahead")
  tab.click("Require Phone · Asia · Slow")
  expect text_of(tab, "#advice") == "Revert"
}

test "sorting by finding puts the gravest first" {
  tab = open_story("Silent crash")
  tab.click("Skip ahead")
  tab.click("Finding")
  cells = tab.texts(css("#comparison tbody tr:first-child td"))
  expect (cells[0], cells[5]) == ("Phone · Europe · Fast", "Losing reports")
}

// The desktops all crash. Only errors get reported, so some of them are clearly worse as well.
test "sorting by finding keeps errors and missing reports apart, and puts held-back groups last" {
  tab = open_story("Clean release")
  tab.type("Bug size", "100")
  tab.type("Bug device", "Desktop")
  tab.click("Crashes without a report")
  toggle_held(tab, :phone_americas_fast)
  run_to_minute(tab, 10)
  order = ["Clearly worse", "Losing reports", "No harm seen", "Held back"]
  findings = tab.texts(css("#comparison .verdict"))
  expect order.all(kind => findings.has(kind))
  tab.click("Finding")
  expect tab.texts(css("#comparison .verdict"))
    == order.flat_map(kind => findings.filter(found => found == kind))
}

test "a group that's held back keeps its figures, and has neither a finding nor a tick" {
  tab = open_story("Hidden bug")
  tab.click("Skip ahead")
  tab.click("Require Phone · Asia · Slow")
  tab.click("Hold back Phone · Asia · Slow")
  expect tab.texts(css("#comparison tbody tr:last-child td"))[1..]
    == ["7.58%", "20.15%", "+12.57 ± 12.33", "134 / 200", "Held back", "–", "Let back in"]
  expect tab.is_focused("Let back in Phone · Asia · Slow")
  tab.click("Let back in Phone · Asia · Slow")
  expect tab.is_checked("Require Phone · Asia · Slow")
}

test "a double click holds a group back, and doesn't let it in again" {
  tab = open_story("Hidden bug")
  tab.double_click("Hold back Phone · Asia · Slow")
  expect tab.is_visible("Let back in Phone · Asia · Slow")
}

test "the last group's button is disabled, and so is every one after the end" {
  tab = open_story("Clean release")
  for group in Group.all[1..] { toggle_held(tab, group) }
  expect tab.is_disabled("Hold back Desktop · Americas · Fast")
    and tab.count(css(".hold:disabled")) == 1
  tab.click("Revert now")
  expect tab.count(css(".hold:disabled")) == 12
}

test "on a laptop, every column fits, even with the last stage's long numbers" {
  set_time_limit(120s)
  tab = open_story("Clean release")
  reach_last_widening(tab)
  tab.resize(each(1024, 1250, 1440), 900)
  expect not tab.overflows_horizontally(css("#comparison"))
}

// The limit pins the cards' compact layout. Raise it for something new on the page, but not to make
// room for taller cards.
test "on a phone, the cards fit and keep the page short" {
  tab = open_story("Hidden bug")
  tab.resize(each(320, 360, 390), 800)
  expect tab.bounding_box(css("body")).height < 3600.0
  expect not tab.overflows_horizontally(css("#comparison"))
}
