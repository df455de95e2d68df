// The expected figures were worked out separately, from each group's counts.
import test_tabs { BrowserTab, css }
import ../helpers {
  is_held, open_story, plain_overall, plain_same_mix, shown_rows, steered_tour, take_step, text_of,
  tour,
}
import ../rules/groups { Group }
import ../rules/stories { Story }

with test_tabs

fn points_of(tab: BrowserTab, selector: Str) -> List<Text> {
  drawn = tab.attribute(css(selector), "points") else panic("it has points")
  drawn.split(' ').list().map(point => "{point}")
}

test "the overall rate flatters the hidden bug, and the same mix doesn't" {
  tab = open_story("Hidden bug")
  tab.click("Skip ahead")
  expect tab.texts(css("#overall dd")) == ["2.30%", "1.21%", "−1.10 ± 0.63"]
  expect tab.texts(css("#same-mix dd")) == ["2.28%", "3.20%", "+0.92 ± 1.59"]
  expect tab.texts(css(".rates .verdict")) == ["Canary looks better", "No clear difference"]
}

test "each chart draws its own gap and margin, on one scale" {
  tab = open_story("Hidden bug")
  tab.click("Skip ahead")
  expect tab.texts(css(".rates .tick")) == ["+3.00", "0.00", "−3.00", "+3.00", "0.00", "−3.00"]

  // Zero is at 56, and a point is 16 high. Minute 12 is the last one.
  expect points_of(tab, "#overall .gap-line")[11..] == ["278.0,73.5"]
  expect points_of(tab, "#overall .band")[11..13] == ["278.0,63.4", "278.0,83.7"]
  expect points_of(tab, "#same-mix .gap-line")[11..] == ["278.0,41.3"]
  expect points_of(tab, "#same-mix .band")[11..13] == ["278.0,15.9", "278.0,66.7"]
}

test "a widening is marked at the minute when it was made" {
  tab = open_story("Blind spot")
  tab.click("Widen to 10%")
  tab.click("Widen anyway")
  tab.click("Skip ahead")

  // That's 3 minutes of 40, on an axis that starts at 44 and is 390 long.
  expect tab.attribute(css("#overall .widening"), "x1") == "73.25"
}

test "the overall rate invents a fault in a healthy release" {
  tab = open_story("False alarm")
  expect tab.texts(css(".rates .verdict")) == ["Canary looks worse", "No clear difference"]
}

test "the same mix says when it leaves a group out" {
  tab = open_story("Blind spot")
  expect text_of(tab, "#same-mix .note")
    == "Covers only the 11 of 12 groups with samples of both versions."
}

test "the same mix counts out a group that's held back, as well as one with no samples" {
  tab = open_story("Blind spot")
  tab.click("Hold back Phone · Asia · Slow")
  expect text_of(tab, "#same-mix .note")
    == "Covers only the 10 of 12 groups not held back and with samples of both versions."
}

test "after each step, both cards agree with the raw counts" {
  set_time_limit(120s)
  tab = open_story(each(Story.all).title)
  for step in each(tour, steered_tour) {
    take_step(tab, step)
    rows = shown_rows(tab)
    judged = Group.all.filter(group => not is_held(tab, group)).map(group => rows[Int(group)])
    expect tab.texts(css("#overall dd"))[..2]
      == [plain_overall(rows, :baseline, :errors), plain_overall(rows, :canary, :errors)]
    expect tab.texts(css("#same-mix dd"))[..2]
      == [plain_same_mix(judged, :baseline, :errors), plain_same_mix(judged, :canary, :errors)]
  }
}
