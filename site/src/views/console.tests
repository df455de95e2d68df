import test_tabs { css }
import ../helpers { open_story, take_step, text_of, toggle_held }
import ../rules/groups { Group }

with test_tabs

test "advice to revert offers to hold back the group that's clearly worse" {
  (title, broken) =
    each(("Hidden bug", "Phone · Asia · Slow"), ("Silent crash", "Phone · Europe · Fast"))
  tab = open_story(title)
  expect tab.count(css("#offer")) == 0
  tab.click("Skip ahead")
  expect text_of(tab, "#advice") == "Revert"
  tab.click("Or hold back {broken}")
  expect text_of(tab, "#advice") != "Revert" and tab.has_text(css("#held"), broken)
  expect tab.count(css("#offer")) == 0 and tab.is_focused(css(".advice"))
}

test "one click holds back every clearly worse group, whether in errors or in missing reports" {
  tab = open_story("Clean release")
  tab.type("Bug size", "100")
  tab.type("Bug device", "Desktop")
  tab.click("Crashes without a report")

  // Only errors get reported, and after a while some groups have enough of them to be clear.
  for _ in 0..7 { take_step(tab, :run_a_minute) }
  findings = tab.texts(css("#comparison .verdict"))
  expect findings.has("Clearly worse") and findings.has("Losing reports")
  tab.click(css("#offer"))
  expect tab.texts(css("#comparison .verdict")).map(found => found == "Held back")
    == Group.all.map(group => group.device == :desktop)
  expect text_of(tab, "#advice") == "Wait"
}

test "a revert for the same mix alone has no offer" {
  tab = open_story("Clean release")
  tab.type("Bug size", "1")
  tab.click("Skip ahead")
  expect text_of(tab, "#advice") == "Revert" and tab.count(css("#offer")) == 0
}

test "a wait on a group that never reports says so and offers to hold it back, while it's required" {
  tab = open_story("Blind spot")
  expect text_of(tab, "#outlook") == "No reports arrive from Desktop · Asia · Fast."
  tab.click(each("Or hold back Desktop · Asia · Fast", "Require Desktop · Asia · Fast"))
  expect not tab.has_text(css(".advice"), "No reports") and tab.count(css("#offer")) == 0
}

test "taking an offer stops the clock if the advice turns to widen" {
  tab = open_story("Blind spot")
  for label in ["Skip ahead", "Run traffic", "Or hold back Desktop · Asia · Fast"] {
    tab.click(label)
  }

  expect (text_of(tab, "#advice"), text_of(tab, ".wait")) == ("Widen", "Run traffic")
}

test "there's no offer that would hold back every group, counting those that already are" {
  (field, advised) = each(("Bug size", "Revert"), ("Outage size", "Wait"))
  tab = open_story("Clean release")
  tab.type(field, "100")
  if each(false, true) { toggle_held(tab, :phone_asia_slow) }
  expect text_of(tab, "#advice") == advised and tab.count(css("#offer")) == 0
  expect tab.has_text(css(".advice"), "No reports arrive") == (advised == "Wait")
}
