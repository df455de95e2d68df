// The expected figures were worked out separately, from each group's counts.
import test_tabs { BrowserTab, css }
import ../helpers { open_story, text_of }

with test_tabs

fn points_of(tab: BrowserTab, selector: Str) -> List<Text> {
  drawn = tab.attribute(css(selector), "points") else panic("it has points")
  drawn.split(' ').list().map(point => "{point}")
}

test "the overall rate flatters the hidden bug, and the same mix doesn't" {
  tab = open_story("Hidden bug")
  tab.click("Skip ahead")
  expect tab.texts(css("#overall dd")) == ["2.30%", "1.21%", "−1.10 ± 0.47"]
  expect tab.texts(css("#same-mix dd")) == ["2.28%", "3.20%", "+0.92 ± 1.58"]
  expect tab.texts(css(".rates .verdict")) == ["Canary looks better", "No clear difference"]
}

test "each chart draws its own gap and margin, on one scale" {
  tab = open_story("Hidden bug")
  tab.click("Skip ahead")
  expect tab.texts(css(".rates .tick")) == ["+3.00", "0.00", "−3.00", "+3.00", "0.00", "−3.00"]

  // Zero is at 56, and a point is 16 high. Minute 12 is the last one.
  expect points_of(tab, "#overall .gap-line")[11..] == ["278.0,73.5"]
  expect points_of(tab, "#overall .band")[11..13] == ["278.0,66.0", "278.0,81.1"]
  expect points_of(tab, "#same-mix .gap-line")[11..] == ["278.0,41.3"]
  expect points_of(tab, "#same-mix .band")[11..13] == ["278.0,16.0", "278.0,66.6"]
}

test "a widening is marked at the minute when it was made" {
  tab = open_story("Blind spot")
  tab.click("Widen to 10%")
  tab.click("Widen anyway")
  tab.click("Skip ahead")

  // That's 3 minutes of 40, on an axis that starts at 44 and is 390 long.
  expect tab.attribute(css("#overall .widening"), "x1") == "73.25"
}

test "the overall rate invents a fault in a healthy release" {
  tab = open_story("False alarm")
  expect tab.texts(css(".rates .verdict")) == ["Canary looks worse", "No clear difference"]
}

test "the same mix says when it leaves a group out" {
  tab = open_story("Blind spot")
  expect text_of(tab, "#same-mix .note")
    == "Covers only the 11 of 12 groups with samples of both versions."
}
