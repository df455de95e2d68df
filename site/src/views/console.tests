import test_tabs { BrowserTab, css, open_blank_tab, wait }
import ../helpers { open_story, take_step, text_of, toggle_held }
import ../rules/groups { Group }

with test_tabs

test "advice to revert offers to hold back the group that's clearly worse" {
  (title, broken) =
    each(("Hidden bug", "Phone · Asia · Slow"), ("Silent crash", "Phone · Europe · Fast"))
  tab = open_story(title)
  expect tab.count(css("#offer")) == 0
  tab.click("Skip ahead")
  expect text_of(tab, "#advice") == "Revert"
  tab.click("Or hold back {broken}")
  expect text_of(tab, "#advice") != "Revert" and tab.has_text(css("#held"), broken)
  expect tab.count(css("#offer")) == 0 and tab.is_focused(css(".advice"))
}

test "one click holds back every clearly worse group, whether in errors or in missing reports" {
  tab = open_story("Clean release")
  tab.type("Bug size", "100")
  tab.type("Bug device", "Desktop")
  tab.click("Crashes without a report")

  // Only errors get reported, and after a while some groups have enough of them to be clear.
  for _ in 0..7 { take_step(tab, :run_a_minute) }
  findings = tab.texts(css("#comparison .verdict"))
  expect findings.has("Clearly worse") and findings.has("Losing reports")
  tab.click(css("#offer"))
  expect tab.texts(css("#comparison .verdict")).map(found => found == "Held back")
    == Group.all.map(group => group.device == :desktop)
  expect text_of(tab, "#advice") == "Wait"
}

test "a revert for the same mix alone has no offer" {
  tab = open_story("Clean release")
  tab.type("Bug size", "1")
  tab.click("Skip ahead")
  expect text_of(tab, "#advice") == "Revert" and tab.count(css("#offer")) == 0
}

test "a wait on a group that never reports says so and offers to hold it back, while it's required" {
  tab = open_story("Blind spot")
  expect text_of(tab, "#outlook") == "No reports arrive from Desktop · Asia · Fast."
  tab.click(each("Or hold back Desktop · Asia · Fast", "Require Desktop · Asia · Fast"))
  expect not tab.has_text(css(".advice"), "No reports") and tab.count(css("#offer")) == 0
}

test "taking an offer stops the clock if the advice turns to widen" {
  tab = open_story("Blind spot")
  for label in ["Skip ahead", "Run traffic", "Or hold back Desktop · Asia · Fast"] {
    tab.click(label)
  }

  expect (text_of(tab, "#advice"), text_of(tab, ".wait")) == ("Widen", "Run traffic")
}

test "there's no offer that would hold back every group, counting those that already are" {
  (field, advised) = each(("Bug size", "Revert"), ("Outage size", "Wait"))
  tab = open_story("Clean release")
  tab.type(field, "100")
  if each(false, true) { toggle_held(tab, :phone_asia_slow) }
  expect text_of(tab, "#advice") == advised and tab.count(css("#offer")) == 0
  expect tab.has_text(css(".advice"), "No reports arrive") == (advised == "Wait")
}

fn open_on_phone(title: Str, width: Int, height: Int) -> BrowserTab {
  tab = open_blank_tab()
  tab.add_touch_screen()
  tab.resize(width, height)
  tab.visit("/")
  tab.click(title)
  tab
}

// Taps one spot of the screen, which is this far down Skip ahead at first, and gives the minute and
// the advice after each tap. The taps are too slow to be taken for double ones.
fn keep_tapping_skip(tab: BrowserTab, taps: Int, part_down: F64 = 0.5) -> List<Text> {
  tab.scroll_by(css("html"), 0.0, -9999.0)
  buttons = tab.bounding_boxes(css(".choices button"))
  skip = tab.bounding_box("Skip ahead")
  List.filled_by(taps, _ => {
    wait(800ms)
    tab.finger_down(css("html"), skip.x + skip.width / 2.0, skip.y + skip.height * part_down)
    tab.finger_up()
    expect tab.bounding_boxes(css(".choices button")) == buttons
    "{text_of(tab, "#clock").words().list()[1]} {text_of(tab, "#advice")}"
  })
}

test "on a phone, five taps on one spot of Skip ahead are five skips" {
  set_time_limit(120s)
  tab = open_on_phone("Clean release", each(360, 375, 390, 412), 844)
  tab.click("Balance the canary")
  expect keep_tapping_skip(tab, 5) == ["7 Widen", "37 Widen", "67 Widen", "97 Wait", "99 Widen"]
}

test "on a phone, Skip ahead stays put when advice to widen gets shorter" {
  set_time_limit(120s)
  tab = open_on_phone("Clean release", 390, 844)
  for group in Group.all[6..] { tab.click("Require {group.label()}") }
  expect keep_tapping_skip(tab, 3) == ["12 Widen", "42 Widen", "72 Widen"]
}

test "on a phone, two taps near the lower edge of Skip ahead are two skips" {
  set_time_limit(120s)
  tab = open_on_phone("Blind spot", 375, 740)
  expect keep_tapping_skip(tab, 2, part_down: 0.95) == ["33 Wait", "63 Wait"]
}
