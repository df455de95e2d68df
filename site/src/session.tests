// When the clock runs, and what stops it. What a schedule changes is in schedule_picker.tests.
import test_tabs { open_tab, wait }
import ./helpers { Step, act_out, open_story, take_step, text_of, toggle_held }
import ./rules/groups { Group }

with test_tabs

test "traffic runs at four minutes a second, until it's paused" {
  tab = open_story("Blind spot")
  tab.click("Run traffic")
  wait(1100ms)
  tab.click("Pause")
  wait(2s)
  expect text_of(tab, "#clock") == "Minute 7 of 180"
}

test "choosing a story while traffic runs starts over, paused" {
  tab = open_tab("/")
  tab.click("Run traffic")
  wait(1s)
  tab.click("False alarm")
  wait(1s)
  expect text_of(tab, "#clock") == "Minute 3 of 180"
}

test "a group that never reports holds the advice at wait until time is up" {
  tab = open_story("Blind spot")
  for _ in 0..6 { tab.click("Skip ahead") }
  expect text_of(tab, "#clock") == "Time is up. Decide now."
  expect text_of(tab, "#reason")
    == "1 required group is short of samples. "
      + "Desktop · Asia · Fast has 0 of the 200 it needs from each version."
  expect tab.is_disabled("Run traffic") and tab.is_disabled("Skip ahead")
}

test "running and skipping both stop when the advice turns, and can then go on" {
  tab = open_tab("/")
  tab.click(each("Run traffic", "Skip ahead"))
  wait(10s)
  expect (text_of(tab, "#advice"), text_of(tab, "#clock")) == ("Revert", "Minute 12 of 180")
  tab.click("Run traffic")
  wait(300ms)
  expect text_of(tab, "#clock") == "Minute 13 of 180"
}

// She widens whenever that's advised. Change these minutes only when a story, the traffic, the
// advice or what stops the clock is meant to change.
test "without a schedule, Skip ahead stops at fixed minutes in each story" {
  set_time_limit(120s)
  (title, minutes) = each(
    ("Hidden bug", [12, 42, 72, 102, 132]),
    ("False alarm", [14, 22, 33, 36, 40]),
    ("Silent crash", [9, 12, 42, 72, 102]),
    ("Blind spot", [33, 63, 93, 123, 153]),
    ("Clean release", [14, 23, 32, 39, 66]),
  )

  tab = open_story(title)
  for minute in minutes {
    tab.click("Skip ahead")
    expect text_of(tab, "#clock") == "Minute {minute} of 180"
    if text_of(tab, "#advice") == "Widen" { take_step(tab, :widen) }
  }
}

test "the clock stays stopped if widening is advised again at once" {
  tab = open_story("Clean release")
  for _ in 0..4 { tab.click("Skip ahead") }
  tab.click("Widen to 10%")
  expect text_of(tab, "#advice") == "Widen" and tab.is_enabled("Run traffic")
}

test "the clock stops if unticking a group turns the advice to widen" {
  tab = open_story("Blind spot")
  tab.click("Run traffic")
  wait(5100ms)
  tab.click("Require Desktop · Asia · Fast")
  wait(2s)
  expect (text_of(tab, "#advice"), text_of(tab, "#clock")) == ("Widen", "Minute 23 of 180")
}

test "taking an offer stops the clock if the advice turns to widen" {
  tab = open_story("Blind spot")
  for label in ["Skip ahead", "Run traffic", "Or hold back Desktop · Asia · Fast"] {
    tab.click(label)
  }

  expect (text_of(tab, "#advice"), text_of(tab, "#run-or-pause")) == ("Widen", "Run traffic")
}

test "holding back and letting in stop the clock just when they turn the advice to a decision" {
  (title, group, clocks) = each(
    ("Blind spot", Group.desktop_asia_fast, ["Run traffic", "Pause"]),
    ("Hidden bug", Group.phone_asia_slow, ["Pause", "Run traffic"]),
  )

  tab = open_story(title)
  tab.click("Skip ahead")
  for expected in clocks {
    if tab.is_visible("Run traffic") { tab.click("Run traffic") }
    toggle_held(tab, group)
    expect text_of(tab, "#run-or-pause") == expected
  }
}

// Each kind of step is taken while traffic runs.
test "the clock stops whenever the advice turns to widen or revert, whatever turned it" {
  set_time_limit(120s)
  tab = open_story(each("Hidden bug", "Blind spot", "Clean release"))
  toggles = Group.all.map(group => Step.toggle_required(group))
  var turns = 0
  for step in [Step.skip_ahead, :widen] + List.filled(8, Step.run_a_minute) + toggles {
    if tab.is_visible("Run traffic") { tab.click("Run traffic") }
    before = text_of(tab, "#advice")
    if step is :run_a_minute { wait(251ms) } else { act_out(tab, step) }
    after = text_of(tab, "#advice")
    if after != before and after != "Wait" {
      turns += 1
      expect text_of(tab, "#run-or-pause") == "Run traffic"
    } else if step is :run_a_minute | :toggle_required(_) {
      expect text_of(tab, "#run-or-pause") == "Pause"
    }
  }

  expect turns > 0
}
