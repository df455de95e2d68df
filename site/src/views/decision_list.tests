import test_tabs { css }
import ../helpers { open_story }

with test_tabs

test "ticks and switches are listed, and a revert is marked unless it was advised" {
  tab = open_story("Hidden bug")
  tab.click("Require Phone · Asia · Slow")
  tab.click("Skip ahead")
  tab.click("Require Phone · Asia · Slow")
  for _ in 0..2 { tab.click("Balance the canary") }
  tab.click("Revert now")
  expect tab.texts(css("#decisions li")) == [
    "Minute 3 Unticked Phone · Asia · Slow",
    "Minute 12 Ticked Phone · Asia · Slow",
    "Minute 12 Balanced the canary",
    "Minute 12 Stopped balancing the canary",
    "Minute 12 Reverted",
  ]
  tab.click("Run it again")
  tab.click("Revert now")
  expect tab.texts(css("#decisions li")) == ["Minute 3 Reverted against the advice"]
}

test "an offer is one decision, and a widening that she cancels is none" {
  tab = open_story("Blind spot")
  tab.type("Outage device", "Any")
  tab.click(css("#offer"))
  for label in ["Widen to 10%", "Cancel", "Revert now"] { tab.click(label) }
  expect tab.texts(css("#decisions li")) == [
    "Minute 3 Held back Desktop · Asia · Fast and Phone · Asia · Fast",
    "Minute 3 Reverted against the advice",
  ]
}

test "once time is up, a revert isn't marked for advice to wait, but still is for advice to widen" {
  (title, skips, listed) = each(
    ("Blind spot", 5, "Minute 153 Reverted against the advice"),
    ("Blind spot", 6, "Minute 180 Reverted"),
    ("Clean release", 7, "Minute 180 Reverted against the advice"),
  )

  tab = open_story(title)
  for _ in 0..skips { tab.click("Skip ahead") }
  tab.click("Revert now")
  expect tab.texts(css("#decisions li")) == [listed]
}

test "once time is up, widening against advice to wait is still marked" {
  tab = open_story("Blind spot")
  for _ in 0..6 { tab.click("Skip ahead") }
  for label in ["Widen to 10%", "Widen anyway", "Revert now"] { tab.click(label) }
  expect tab.texts(css("#decisions li"))
    == ["Minute 180 Widened to 10% against the advice", "Minute 180 Reverted"]
}
