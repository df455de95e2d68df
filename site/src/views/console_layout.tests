// The console's buttons hold still, and it covers nothing that she needs. These run in Chromium.
import test_tabs { BoundingBox, BrowserTab, css, open_blank_tab, open_tab, role, wait }
import ../helpers { Step, open_story, open_wordiest_advice, take_step, text_of, toggle_held }
import ../rules/groups { Group }

with test_tabs

fn choices(tab: BrowserTab) -> List<BoundingBox> { tab.bounding_boxes(css(".choices button")) }

fn scroll_to(tab: BrowserTab, y: F64) {
  tab.scroll_by(css("html"), 0.0, y + tab.bounding_box(css("html")).y)
}

fn open_on_phone(title: Str, width: Int, height: Int) -> BrowserTab {
  tab = open_blank_tab()
  tab.add_touch_screen()
  tab.resize(width, height)
  tab.visit("/")
  tab.click(title)
  tab
}

// Taps one spot of the screen, which is this far down Skip ahead at first, and gives the minute and
// the advice after each tap. The taps are too slow to be taken for double ones.
fn keep_tapping_skip(tab: BrowserTab, taps: Int, part_down: F64 = 0.5) -> List<Text> {
  buttons = choices(tab)
  skip = tab.bounding_box("Skip ahead")
  (x, y) = (skip.x + skip.width / 2.0, skip.y + skip.height * part_down)
  List.filled_by(taps, _ => {
    wait(800ms)
    tab.finger_down(css("html"), x, y - tab.bounding_box(css("html")).y)
    tab.finger_up()
    expect choices(tab) == buttons
    "{text_of(tab, "#clock").words().list()[1]} {text_of(tab, "#advice")}"
  })
}

test "on a phone, five taps on one spot of Skip ahead are five skips" {
  set_time_limit(120s)
  tab = open_on_phone("Clean release", each(360, 375, 390, 412), 844)
  tab.click("Balance the canary")
  expect keep_tapping_skip(tab, 5) == ["7 Widen", "37 Widen", "67 Widen", "97 Wait", "99 Widen"]
}

test "on a phone, Skip ahead stays put when advice to widen gets shorter" {
  set_time_limit(120s)
  tab = open_on_phone("Clean release", 390, 844)
  for group in Group.all[6..] { tab.click("Require {group.label()}") }
  scroll_to(tab, 0.0)
  expect keep_tapping_skip(tab, 3) == ["12 Widen", "42 Widen", "72 Widen"]
}

test "on a phone, two taps near the lower edge of Skip ahead are two skips" {
  set_time_limit(120s)
  tab = open_on_phone("Blind spot", 375, 740)
  expect keep_tapping_skip(tab, 2, part_down: 0.95) == ["33 Wait", "63 Wait"]
}

// From phones to a wide screen, with sizes on both sides of each change of layout.
const widths = [320, 360, 390, 412, 430, 640, 641, 768, 900, 950, 960, 1024, 1247, 1248, 1280, 1920]

fn at_each_width(tab: BrowserTab, selector: Str) -> List<List<BoundingBox>> {
  scroll_to(tab, 0.0)
  widths.map(width => {
    tab.resize(width, 900)
    tab.bounding_boxes(css(selector))
  })
}

// In Hidden bug, this brings each kind of advice, an offer, every stage and the end of the time.
const changing_tour: List<Step> = [
  :skip_ahead,
  :take_offer,
  :skip_ahead,
  :skip_ahead,
  :widen,
  :pick_schedule("30 minutes"),
  :skip_ahead,
  :widen,
  :widen,
  :toggle_held(:phone_asia_slow),
  :skip_ahead,
  :skip_ahead,
  :skip_ahead,
  :skip_ahead,
  :skip_ahead,
]

test "at every width, the four buttons stay where they began, whatever the console says" {
  set_time_limit(240s)
  tab = open_story("Hidden bug")
  at_first = at_each_width(tab, ".choices button")
  var advised = Set<Text>()
  for step in changing_tour {
    take_step(tab, step)
    expect at_each_width(tab, ".choices button") == at_first
    _ = advised.add(text_of(tab, "#advice"))
  }

  expect advised.size == 3 and tab.is_visible("Widen to 100%")
  expect text_of(tab, "#clock") == "Time is up. Decide now."
}

// That's --buttons-depth in console.css, so raise the two together.
test "at every width, the buttons end within 11rem of the top of their column" {
  set_time_limit(120s)
  for boxes in at_each_width(open_story("Hidden bug"), ".console-column, .choices") {
    [column, buttons] = boxes else panic("there's one of each")
    expect buttons.y + buttons.height - column.y <= 11.0 * 16.0
  }
}

// A browser may scroll by itself when the console's height changes, to keep the evidence in place
// or because the page has become shorter.
test "however far the page is scrolled, buttons that are in sight hold still" {
  set_time_limit(120s)
  (width, height, scrolled) = each(
    (390, 844, 270.0),
    (1280, 800, 146.0),
    (1280, 800, 600.0),
    (1280, 1450, 130.0),
    (900, 1600, 130.0),
  )

  tab = open_story("Clean release")
  tab.resize(width, height)
  for label in ["Balance the canary", "Skip ahead", "Skip ahead", "Skip ahead"] { tab.click(label) }
  scroll_to(tab, scrolled)
  expect keep_tapping_skip(tab, 2) == ["97 Wait", "99 Widen"]
}

test "when a schedule ships the release, the debrief puts no button where the four were" {
  set_time_limit(120s)
  tab = open_story("Clean release")
  tab.type("Widen every", "15 minutes")
  before = at_each_width(tab, ".choices button")
  for _ in 0..2 { tab.click("Skip ahead") }
  for at, after in at_each_width(tab, "#debrief button") {
    expect not before[at].any(button => button.overlaps(after[0]))
  }
}

test "the tip of Skip ahead doesn't cover the advice" {
  tab = open_story("Hidden bug")
  tab.hover("Skip ahead")
  wait(1s)
  expect not tab.bounding_box(role(:tooltip)).overlaps(tab.bounding_box(css(".advice")))
}

test "on a phone, the wordiest advice leaves room for the evidence" {
  tab = open_wordiest_advice()
  tab.resize(360, 740)
  expect tab.bounding_box(css(".advice")).height < 740.0 / 3.0
  expect not tab.overflows_horizontally(css("html"))

  // It scrolls away with the page.
  tab.focus("Require Phone · Asia · Slow")
  console = tab.bounding_box(css(".console"))
  expect console.y + console.height < 0.0
}

test "going back by Shift+Tab never hides the focus behind the console" {
  set_time_limit(120s)

  // At a width of 1250, the choices take a row of their own.
  (is_wordy, held, schedule, width, height) = each(
    (false, 0, "Off", 1280, 860),
    (false, 0, "Off", 1280, 960),
    (true, 0, "Off", 1250, 860),
    (true, 0, "Off", 1280, 960),
    (true, 3, "Off", 1250, 860),
    (true, 6, "15 minutes", 1250, 860),
  )
  tab = if is_wordy { open_wordiest_advice() } else { open_tab("/") }
  for group in Group.all[12 - held..] { toggle_held(tab, group) }
  tab.type("Widen every", schedule)
  tab.resize(width, height)
  tab.focus(css("#comparison tr:last-child .hold"))
  while not tab.is_focused("Widen every") {
    console = tab.bounding_box(css(".console"))
    focused = tab.bounding_box(css(":focus"))
    expect focused.y + focused.height > console.y + console.height
    tab.press("shift+tab")
  }
}

test "Reweighted comes out from behind the console when it takes the focus" {
  tab = open_story("Hidden bug")
  tab.resize(1280, 860)
  tab.focus("Require Phone · Asia · Slow")
  tab.focus("Error rates")
  for _ in 0..3 { tab.press("shift+tab") }
  console = tab.bounding_box(css(".console"))
  expect tab.is_focused("Reweighted")
  expect tab.bounding_box("Reweighted").y >= console.y + console.height
}
