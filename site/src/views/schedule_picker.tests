import test_tabs { BrowserTab, css, wait }
import ../helpers { open_story, shown_rows, take_step, text_of }

with test_tabs

fn pick(tab: BrowserTab, choice: Str) { tab.type("Widen every", choice) }

// The canary's share, the clock, and what's due, if anything is.
fn progress(tab: BrowserTab) -> List<Text> { tab.texts(css("[aria-current=step], #clock, #due")) }

fn due(share: Int, minute: Int) -> Text {
  "Due to widen to {share}% at minute {minute}, if that's advised by then"
}

fn decisions(tab: BrowserTab) -> List<Text> { tab.texts(css("#decisions li")) }
fn canary_requests(tab: BrowserTab) -> Int { shown_rows(tab).sum(row => row.canary.requests) }

test "every 15 minutes, two skips ship a clean release, and the replays don't use the schedule" {
  tab = open_story("Clean release")
  expect tab.texts(css(".schedule option")) == ["Off", "15 minutes", "30 minutes", "45 minutes"]
  pick(tab, "15 minutes")
  expect progress(tab) == ["2%", "Minute 3 of 180", due(10, 15)]
  tab.click("Skip ahead")
  expect progress(tab) == ["25%", "Minute 33 of 180", due(50, 45)]
  tab.click("Skip ahead")
  expect tab.texts(css(".ending"))[..2] == ["Shipped at minute 60", "Shipped at minute 39"]
  expect canary_requests(tab) == 391_583
  expect decisions(tab) == [
    "Minute 3 Scheduled a widening every 15 minutes",
    "Minute 15 Widened to 10% on schedule",
    "Minute 30 Widened to 25% on schedule",
    "Minute 45 Widened to 50% on schedule",
    "Minute 60 Widened to 100% on schedule",
  ]

  // A schedule isn't steering.
  expect tab.texts(css(".truth dd"))[1]
    == "None. Everyone had the same chance of getting the canary."
  tab.click("Run it again")
  expect tab.value("Widen every") == "off" and progress(tab) == ["2%", "Minute 3 of 180"]
}

test "every 45 minutes, one press of Run traffic ships it in the last minute" {
  set_time_limit(120s)
  tab = open_story("Clean release")
  pick(tab, "45 minutes")
  tab.click("Run traffic")
  wait(40s)
  expect text_of(tab, "#due") == due(100, 180)
  wait(5s)
  expect decisions(tab)[1..] == [
    "Minute 45 Widened to 10% on schedule",
    "Minute 90 Widened to 25% on schedule",
    "Minute 135 Widened to 50% on schedule",
    "Minute 180 Widened to 100% on schedule",
  ]
  expect tab.texts(css(".ending"))[0] == "Shipped at minute 180"
  expect canary_requests(tab) == 1_174_024
}

test "widening by hand restarts the stage's time, and isn't listed as on schedule" {
  set_time_limit(120s)
  tab = open_story("Clean release")
  tab.click("Skip ahead")
  pick(tab, "15 minutes")
  tab.click("Widen to 10%")
  wait(12s)
  expect decisions(tab) == [
    "Minute 14 Scheduled a widening every 15 minutes",
    "Minute 14 Widened to 10%",
    "Minute 29 Widened to 25% on schedule",
    "Minute 44 Widened to 50% on schedule",
    "Minute 59 Widened to 100% on schedule",
  ]
}

test "a time that the stage has already had is due after the next minute, and Off ends it" {
  tab = open_story("Clean release")
  for _ in 0..2 { tab.click("Skip ahead") }
  pick(tab, "15 minutes")
  expect progress(tab) == ["2%", "Minute 44 of 180", due(10, 45)]
  tab.click("Skip ahead")
  expect progress(tab) == ["25%", "Minute 74 of 180", due(50, 75)]
  pick(tab, "Off")
  expect progress(tab) == ["25%", "Minute 74 of 180"]
  tab.click("Skip ahead")
  expect progress(tab) == ["25%", "Minute 104 of 180"]
  tab.click("Revert now")
  expect decisions(tab)[3] == "Minute 74 Turned the schedule off"
}

test "advice to revert still stops the clock, and steering doesn't restart the stage's time" {
  set_time_limit(120s)
  tab = open_story("Hidden bug")
  pick(tab, "30 minutes")
  tab.click("Skip ahead")
  for label in ["Or hold back Phone · Asia · Slow", "Balance the canary"] { tab.click(label) }
  expect progress(tab) == ["2%", "Minute 12 of 180", due(10, 30)]
  tab.click("Run traffic")
  wait(28s)
  expect decisions(tab)[3..] == [
    "Minute 30 Widened to 10% on schedule",
    "Minute 60 Widened to 25% on schedule",
    "Minute 90 Widened to 50% on schedule",
    "Minute 120 Widened to 100% on schedule",
  ]
  expect text_of(tab, "#judgment") == "You contained the bug, and shipped to 91% of the users."
  expect tab.texts(css(".outcome strong"))[0] == "17"
}

test "a stage that would be due after minute 180 is left for her to decide" {
  tab = open_story("Clean release")
  for _ in 0..6 { tab.click("Skip ahead") }
  tab.click("Widen to 10%")
  pick(tab, "30 minutes")
  expect progress(tab) == ["10%", "Minute 164 of 180", "Not due before time is up"]
  tab.click("Skip ahead")
  expect progress(tab) == ["10%", "Time is up. Decide now.", "Not due before time is up"]
}

test "a stage that's due isn't widened on advice to wait or revert, and the console says why" {
  (title, skips, minute) = each(("Blind spot", 1, 33), ("Hidden bug", 2, 42))
  tab = open_story(title)
  pick(tab, "15 minutes")
  for _ in 0..skips { tab.click("Skip ahead") }
  expect progress(tab) == ["2%", "Minute {minute} of 180", due(10, minute + 1)]

  // She can still overrule the advice herself.
  for label in ["Widen to 10%", "Widen anyway", "Revert now"] { tab.click(label) }
  expect decisions(tab)[1] == "Minute {minute} Widened to 10% against the advice"
}

test "a minute that's still to come depends on the advice, whether that's wait, revert or widen" {
  (title, skips, minute, advised) = each(
    ("Hidden bug", 0, 3, "Wait"),
    ("Hidden bug", 1, 12, "Revert"),
    ("Clean release", 1, 14, "Widen"),
  )

  tab = open_story(title)
  if title == "Hidden bug" { pick(tab, "15 minutes") }
  for _ in 0..skips { tab.click("Skip ahead") }
  if title == "Clean release" { pick(tab, "15 minutes") }
  expect text_of(tab, "#advice") == advised
  expect progress(tab) == [
    "2%",
    "Minute {minute} of 180",
    "Due to widen to 10% at minute 15, if that's advised by then",
  ]
}

test "turning the schedule off by the arrow keys doesn't ship the release on the way" {
  set_time_limit(120s)
  tab = open_story("Clean release")
  for _ in 0..3 {
    tab.click("Skip ahead")
    take_step(tab, :widen)
  }

  pick(tab, "45 minutes")
  tab.click("Run traffic")
  wait(4100ms)
  expect text_of(tab, "#run-or-pause") == "Pause"
  for passed in ["every_30", "every_15", "off"] {
    tab.press_in("Widen every", "up")
    wait(333ms)
    expect tab.value("Widen every") == passed and text_of(tab, "#run-or-pause") == "Run traffic"
  }

  expect progress(tab) == ["50%", "Minute 48 of 180"]
  pick(tab, "15 minutes")
  wait(2s)
  expect text_of(tab, "#clock") == "Minute 48 of 180"
  tab.click("Run traffic")
  wait(2s)
  expect tab.texts(css(".ending"))[0] == "Shipped at minute 49"
}

test "every change of the schedule leaves the clock stopped, whether or not it was running" {
  set_time_limit(120s)
  tab = open_story("Clean release")
  tab.click("Skip ahead")
  is_running = each(false, true)

  // This goes once from each choice to each other.
  for at in [1, 2, 3, 0, 2, 1, 3, 2, 0, 3, 1, 0] {
    if is_running { tab.click("Run traffic") }
    pick(tab, ["Off", "15 minutes", "30 minutes", "45 minutes"][at])
    wait(1s)
    expect (text_of(tab, "#run-or-pause"), text_of(tab, "#clock"))
      == ("Run traffic", "Minute 14 of 180")
  }
}

test "on a schedule, advice to widen that follows a tick, an offer or a widening stops nothing" {
  tab = open_story("Blind spot")
  for _ in 0..2 { tab.click("Skip ahead") }
  pick(tab, "45 minutes")
  tab.click("Run traffic")
  tab.click(each("Require Desktop · Asia · Fast", "Or hold back Desktop · Asia · Fast"))
  expect (text_of(tab, "#advice"), text_of(tab, "#run-or-pause")) == ("Widen", "Pause")
  tab.click("Widen to 10%")
  expect (text_of(tab, "#advice"), text_of(tab, "#run-or-pause")) == ("Widen", "Pause")
}

test "every rollout starts with the schedule off" {
  tab = open_story("Mystery")
  pick(tab, "30 minutes")
  expect text_of(tab, "#due") == due(10, 30)
  tab.click(each("Hidden bug", "Mystery"))
  expect tab.value("Widen every") == "off" and tab.count(css("#due")) == 0
}

test "the schedule is beside the switch on a laptop, and fits a phone, even at its wordiest" {
  set_time_limit(120s)
  tab = open_story("Hidden bug")
  pick(tab, "15 minutes")
  for label in ["Skip ahead", "Or hold back Phone · Asia · Slow", "Skip ahead"] { tab.click(label) }
  for width in [1024, 1250, 1440] {
    tab.resize(width, 800)
    switch = tab.bounding_box("Balance the canary")
    for selector in [".schedule select", "#due"] {
      part = tab.bounding_box(css(selector))
      expect part.x > switch.x and part.y < switch.y + switch.height / 2.0 < part.y + part.height
    }
  }

  tab.resize(360, 740)
  (console, due) = (tab.bounding_box(css(".console")), tab.bounding_box(css("#due")))
  expect due.x + due.width < console.x + console.width
  expect not tab.overflows_horizontally(css("html"))
}
