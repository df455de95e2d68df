import test_tabs { css, open_tab, role, wait }
import ./helpers { Step, act_out, is_held, open_story, open_wordiest_advice, shown_rows, steered_tour, take_step, text_of, toggle_held, tour }
import ./rules/groups { Group }
import ./rules/stories { Story }

with test_tabs

test "the page opens paused, on a rollout that's three minutes old" {
  tab = open_tab("/")
  wait(2s)
  expect text_of(tab, "#clock") == "Minute 3 of 180"
  expect text_of(tab, "#advice") == "Wait"
  expect text_of(tab, "[aria-current=step]") == "2%"
  expect text_of(tab, ".story[aria-pressed=true] strong") == "Hidden bug"
}

test "traffic runs at four minutes a second, until it's paused" {
  tab = open_story("Blind spot")
  tab.click("Run traffic")
  wait(1100ms)
  tab.click("Pause")
  wait(2s)
  expect text_of(tab, "#clock") == "Minute 7 of 180"
}

test "running and skipping both stop when the advice turns, and can then go on" {
  tab = open_tab("/")
  tab.click(each("Run traffic", "Skip ahead"))
  wait(10s)
  expect (text_of(tab, "#advice"), text_of(tab, "#clock")) == ("Revert", "Minute 12 of 180")
  tab.click("Run traffic")
  wait(300ms)
  expect text_of(tab, "#clock") == "Minute 13 of 180"
}

test "widening on advice asks nothing, and sets the traffic running" {
  tab = open_story("Clean release")
  tab.click("Skip ahead")
  expect text_of(tab, "#advice") == "Widen"
  tab.click("Widen to 10%")
  expect text_of(tab, "[aria-current=step]") == "10%" and tab.is_visible("Pause")
  expect text_of(tab, "#advice") == "Wait"
}

test "widening against the advice stops the clock and asks first" {
  tab = open_story("Blind spot")
  tab.click("Run traffic")
  tab.click("Widen to 10%")
  wait(2s)
  tab.click("Cancel")
  expect (text_of(tab, "[aria-current=step]"), text_of(tab, "#clock")) == ("2%", "Minute 3 of 180")
  tab.click("Widen to 10%")
  tab.click("Widen anyway")
  expect text_of(tab, "[aria-current=step]") == "10%"
}

test "a group that never reports holds the advice at wait until time is up" {
  tab = open_story("Blind spot")
  for _ in 0..6 { tab.click("Skip ahead") }
  expect text_of(tab, "#clock") == "Time is up. Decide now."
  expect text_of(tab, "#reason")
    == "1 required group is short of samples. "
      + "Desktop · Asia · Fast has 0 of the 200 it needs from each version."
  expect tab.is_disabled("Run traffic") and tab.is_disabled("Skip ahead")
}

test "choosing a story while traffic runs starts over, paused" {
  tab = open_tab("/")
  tab.click("Run traffic")
  wait(1s)
  tab.click("False alarm")
  wait(1s)
  expect text_of(tab, "#clock") == "Minute 3 of 180"
}

test "the help stops the clock, and gives each stage's bar" {
  tab = open_tab("/")
  tab.click("Run traffic")
  tab.click("How it works")
  wait(2s)
  expect text_of(tab, "dialog li:last-child")
    == "50% → 100%: 6,000 samples, and at worst +0.20 points"
  tab.press("escape")
  expect text_of(tab, "#clock") == "Minute 3 of 180" and tab.count(css("dialog")) == 0
}

test "the help explains both ways to steer, and the schedule" {
  tab = open_tab("/")
  tab.click("How it works")
  headings = tab.texts(css("dialog h3"))
  expect headings.has("Holding a group back") and headings.has("Balancing the canary")
  expect headings.has("Widening on a schedule")
}

test "on a phone the setup unfolds, and nothing runs off the screen" {
  tab = open_tab("/")
  tab.resize(360, 740)
  expect not tab.is_visible("Bug size")
  tab.click("Plant your own bug or skew")
  expect tab.is_visible("Bug size") and not tab.overflows_horizontally(css("html"))
  tab.click("Revert now")
  expect not tab.overflows_horizontally(css("html"))
}

test "a double click on Widen doesn't skip a stage" {
  tab = open_story("Clean release")
  tab.click("Skip ahead")
  tab.double_click("Widen to 10%")
  tab.press("escape")
  expect text_of(tab, "[aria-current=step]") == "10%"
}

test "random use never breaks the page" {
  set_time_limit(120s)
  open_tab("/").run_random_steps(150)
}

test "the clock stays stopped if widening is advised again at once" {
  tab = open_story("Clean release")
  for _ in 0..4 { tab.click("Skip ahead") }
  tab.click("Widen to 10%")
  expect text_of(tab, "#advice") == "Widen" and tab.is_enabled("Run traffic")
}

table samples_needed_at(share: Str) -> Int {
  "2%"  => 200
  "10%" => 1000
  "25%" => 3000
  else  => 6000
}

test "after each step, the advice fits the counts, the stage and the ticks on the screen" {
  set_time_limit(120s)
  story = each(Story.all)
  tab = open_story(story.title)
  var said_widen = false
  is_steered = each(false, true)
  for step in if is_steered { steered_tour } else { tour } {
    take_step(tab, step)
    needed = samples_needed_at(text_of(tab, "[aria-current=step]"))
    rows = shown_rows(tab)
    is_short = Group.all.any(group => {
      row = rows[Int(group)]
      min(row.baseline.known(), row.canary.known()) < needed
        and not is_held(tab, group)
        and tab.is_checked("Require {group.label()}")
    })

    findings = tab.texts(css("#comparison .verdict"))
    advised = text_of(tab, "#advice")
    if findings.has("Clearly worse") or findings.has("Losing reports") {
      expect advised == "Revert"
    }

    if is_short { expect advised != "Widen" }
    if advised == "Wait" {
      expect text_of(tab, "#reason").contains("short of samples") == is_short
    }

    if advised == "Widen" { said_widen = true }
  }

  // The tour unticks the blind spot's group for a while.
  expect said_widen == (is_steered or story is :false_alarm | :clean_release | :blind_spot)
}

test "the clock stops if unticking a group turns the advice to widen" {
  tab = open_story("Blind spot")
  tab.click("Run traffic")
  wait(5100ms)
  tab.click("Require Desktop · Asia · Fast")
  wait(2s)
  expect (text_of(tab, "#advice"), text_of(tab, "#clock")) == ("Widen", "Minute 23 of 180")
}

// Each kind of step is taken while traffic runs.
test "the clock stops whenever the advice turns to widen or revert, whatever turned it" {
  set_time_limit(120s)
  tab = open_story(each("Hidden bug", "Blind spot", "Clean release"))
  toggles = Group.all.map(group => Step.toggle_required(group))
  var turns = 0
  for step in [Step.skip_ahead, :widen] + List.filled(8, Step.run_a_minute) + toggles {
    if tab.is_visible("Run traffic") { tab.click("Run traffic") }
    before = text_of(tab, "#advice")
    if step is :run_a_minute { wait(251ms) } else { act_out(tab, step) }
    after = text_of(tab, "#advice")
    if after != before and after != "Wait" {
      turns += 1
      expect text_of(tab, ".wait") == "Run traffic"
    } else if step is :run_a_minute | :toggle_required(_) {
      expect text_of(tab, ".wait") == "Pause"
    }
  }

  expect turns > 0
}

test "a double click doesn't skip a stage, even if the next one is advised too" {
  tab = open_story("Clean release")
  for _ in 0..4 { tab.click("Skip ahead") }
  tab.double_click("Widen to 10%")
  expect text_of(tab, "[aria-current=step]") == "10%"
}

type Gesture = double_click | hold_enter | hold_space

test "one gesture on Widen does just what one click does" {
  set_time_limit(120s)
  (skips, share) = each((1, 10), (4, 10), (4, 25))
  label = "Widen to {share}%"
  tabs = [open_story("Clean release"), open_story("Clean release")]
  for tab in tabs {
    for _ in 0..skips { tab.click("Skip ahead") }
    if share == 25 { tab.click("Widen to 10%") }
  }

  tabs[0].click(label)
  gesture = each(Gesture.all)
  if gesture == :double_click {
    tabs[1].double_click(label)
  } else {
    key = if gesture == :hold_enter { "enter" } else { "space" }
    tabs[1].focus(label)
    tabs[1].key_down(key)
    tabs[1].key_repeat(key)
    tabs[1].key_up(key)
  }

  shown = css("[aria-current=step], .wait, dialog")
  expect tabs[1].texts(shown) == tabs[0].texts(shown)
}

test "Tab and the arrows reach every tip that a mouse can bring up" {
  set_time_limit(120s)
  tab = open_story(each("Hidden bug", "Blind spot"))
  tab.focus("How it works")
  var reached = Set<Text>()
  while not tab.is_focused("Require Phone · Asia · Slow") {
    tip = tab.texts(role(:tooltip)).first()
    if tip is some(text) and not reached.has(text) {
      _ = reached.add(text)
      tab.press("right")
    } else {
      tab.press("tab")
    }
  }

  expect reached.size == tab.count(css("[data-tip], .slot"))
}

// Stet's tooltips read a data-tip once, as they open, so a rate in one would go stale.
test "no data-tip on the page quotes a rate" {
  tab = open_story("Hidden bug")
  for label in ["Skip ahead", "Reweighted", "Raw counts", "Revert now"] {
    expect tab.count(css("[data-tip]")) > 0
    tab.click(label)
    expect tab.count(css("[data-tip*='%']")) == 0
  }
}

test "going back by Shift+Tab never hides the focus behind the console" {
  set_time_limit(120s)

  // At a width of 1250, the choices take a row of their own.
  (is_wordy, held, schedule, width, height) = each(
    (false, 0, "Off", 1280, 860),
    (false, 0, "Off", 1280, 960),
    (true, 0, "Off", 1250, 860),
    (true, 0, "Off", 1280, 960),
    (true, 3, "Off", 1250, 860),
    (true, 6, "15 minutes", 1250, 860),
  )
  tab = if is_wordy { open_wordiest_advice() } else { open_tab("/") }
  for group in Group.all[12 - held..] { toggle_held(tab, group) }
  tab.type("Widen every", schedule)
  tab.resize(width, height)
  tab.focus(css("#comparison tr:last-child .hold"))
  while not tab.is_focused("Widen every") {
    console = tab.bounding_box(css(".console"))
    focused = tab.bounding_box(css(":focus"))
    expect focused.y + focused.height > console.y + console.height
    tab.press("shift+tab")
  }
}

// The minutes were taken before there was a schedule. She widens whenever that's advised.
test "without a schedule, the clock stops at the minutes that it always did" {
  set_time_limit(120s)
  (title, minutes) = each(
    ("Hidden bug", [12, 42, 72, 102, 132]),
    ("False alarm", [14, 22, 33, 36, 40]),
    ("Silent crash", [9, 12, 42, 72, 102]),
    ("Blind spot", [33, 63, 93, 123, 153]),
    ("Clean release", [14, 23, 32, 39, 66]),
  )

  tab = open_story(title)
  for minute in minutes {
    tab.click("Skip ahead")
    expect text_of(tab, "#clock") == "Minute {minute} of 180"
    if text_of(tab, "#advice") == "Widen" { take_step(tab, :widen) }
  }
}
