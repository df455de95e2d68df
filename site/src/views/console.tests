import test_tabs { css, wait }
import ../helpers { open_story, take_step, text_of, toggle_held }
import ../rules/groups { Group }

with test_tabs

test "widening on advice asks nothing, and sets the traffic running" {
  tab = open_story("Clean release")
  tab.click("Skip ahead")
  expect text_of(tab, "#advice") == "Widen"
  tab.click("Widen to 10%")
  expect text_of(tab, "[aria-current=step]") == "10%" and tab.is_visible("Pause")
  expect text_of(tab, "#advice") == "Wait"
}

test "widening against the advice stops the clock and asks first" {
  tab = open_story("Blind spot")
  tab.click("Run traffic")
  tab.click("Widen to 10%")
  wait(2s)
  tab.click("Cancel")
  expect (text_of(tab, "[aria-current=step]"), text_of(tab, "#clock")) == ("2%", "Minute 3 of 180")
  tab.click("Widen to 10%")
  tab.click("Widen anyway")
  expect text_of(tab, "[aria-current=step]") == "10%"
}

type Gesture = double_click | hold_enter | hold_space

// After four skips, the next stage is advised too, so a second press would ask nothing.
test "a double click or a held key on Widen does just what one click does, and skips no stage" {
  set_time_limit(120s)
  (skips, share) = each((1, 10), (4, 10), (4, 25))
  label = "Widen to {share}%"
  tabs = [open_story("Clean release"), open_story("Clean release")]
  for tab in tabs {
    for _ in 0..skips { tab.click("Skip ahead") }
    if share == 25 { tab.click("Widen to 10%") }
  }

  tabs[0].click(label)
  gesture = each(Gesture.all)
  if gesture == :double_click {
    tabs[1].double_click(label)
  } else {
    key = if gesture == :hold_enter { "enter" } else { "space" }
    tabs[1].focus(label)
    tabs[1].key_down(key)
    tabs[1].key_repeat(key)
    tabs[1].key_up(key)
  }

  shown = css("[aria-current=step], #run-or-pause, dialog")
  expect tabs[1].texts(shown) == tabs[0].texts(shown)
  expect text_of(tabs[1], "[aria-current=step]") == "{share}%"
}

test "advice to revert offers to hold back the group that's clearly worse" {
  (title, broken) =
    each(("Hidden bug", "Phone · Asia · Slow"), ("Silent crash", "Phone · Europe · Fast"))
  tab = open_story(title)
  expect tab.count(css("#offer")) == 0
  tab.click("Skip ahead")
  expect text_of(tab, "#advice") == "Revert"
  tab.click("Or hold back {broken}")
  expect text_of(tab, "#advice") != "Revert" and tab.has_text(css("#held"), broken)
  expect tab.count(css("#offer")) == 0 and tab.is_focused(css(".advice"))
}

test "one click holds back every clearly worse group, whether in errors or in missing reports" {
  tab = open_story("Clean release")
  tab.type("Bug size", "100")
  tab.type("Bug device", "Desktop")
  tab.click("Crashes without a report")

  // Only errors get reported, and after a while some groups have enough of them to be clear.
  for _ in 0..7 { take_step(tab, :run_a_minute) }
  findings = tab.texts(css("#comparison .verdict"))
  expect findings.has("Clearly worse") and findings.has("Losing reports")
  tab.click(css("#offer"))
  expect tab.texts(css("#comparison .verdict")).map(found => found == "Held back")
    == Group.all.map(group => group.device == :desktop)
  expect text_of(tab, "#advice") == "Wait"
}

test "a revert for the same mix alone has no offer" {
  tab = open_story("Clean release")
  tab.type("Bug size", "1")
  tab.click("Skip ahead")
  expect text_of(tab, "#advice") == "Revert" and tab.count(css("#offer")) == 0
}

test "a wait on a group that never reports says so and offers to hold it back, while it's required" {
  tab = open_story("Blind spot")
  expect text_of(tab, "#outlook") == "No reports arrive from Desktop · Asia · Fast."
  tab.click(each("Or hold back Desktop · Asia · Fast", "Require Desktop · Asia · Fast"))
  expect not tab.has_text(css(".advice"), "No reports") and tab.count(css("#offer")) == 0
}

test "there's no offer that would hold back every group, counting those that already are" {
  (field, advised) = each(("Bug size", "Revert"), ("Outage size", "Wait"))
  tab = open_story("Clean release")
  tab.type(field, "100")
  if each(false, true) { toggle_held(tab, :phone_asia_slow) }
  expect text_of(tab, "#advice") == advised and tab.count(css("#offer")) == 0
  expect tab.has_text(css(".advice"), "No reports arrive") == (advised == "Wait")
}
