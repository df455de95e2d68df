import test_tabs { BrowserTab, css, open_tab, wait }
import ./rules/compare { Signal }
import ./rules/counts { Version }
import ./rules/groups { Group }
import ./rules/link_code
import ./rules/scenario { Scenario }

pub fn open_story(title: Str) -> BrowserTab {
  tab = open_tab("/")
  tab.click(title)
  tab
}

pub fn link_to(planted: Scenario) -> Text { "/?mystery={link_code.encode(planted)}" }

pub fn open_mystery(planted: Scenario, browser: Str = "tab") -> BrowserTab {
  open_tab(link_to(planted), browser: browser)
}

// Advice to widen, with both figures and more unchecked groups than it names.
pub fn open_wordiest_advice() -> BrowserTab {
  tab = open_story("Clean release")
  for group in Group.all { tab.click("Require {group.label()}") }
  for label in ["Skip ahead", "Widen to 10%", "Skip ahead"] { tab.click(label) }
  tab
}

// Presses the table's button that holds this group back, or lets it back in.
pub fn toggle_held(tab: BrowserTab, group: Group) {
  tab.click(css("#comparison .hold[aria-label$='{group.label()}']"))
}

pub fn is_held(tab: BrowserTab, group: Group) -> Bool {
  tab.is_visible("Let back in {group.label()}")
}

// The text of the one element that matches.
pub fn text_of(tab: BrowserTab, selector: Str) -> Text {
  [text] = tab.texts(css(selector)) else panic("the selector should match once")
  text
}

fn shown_minute(tab: BrowserTab) -> Int {
  text_of(tab, "#clock").words().list()[1].to_int() else panic("time isn't up")
}

// Widens as soon as it's advised until the release ships, and gives the minute of each widening.
pub fn ship_on_advice(tab: BrowserTab) -> List<Int> {
  [10, 25, 50, 100].map(percent => {
    if text_of(tab, "#advice") != "Widen" { tab.click("Skip ahead") }
    minute = shown_minute(tab)
    tab.click("Widen to {percent}%")
    minute
  })
}

// Widens as soon as it's advised, and stops when widening to 100% is.
pub fn reach_last_widening(tab: BrowserTab) {
  for share in [10, 25, 50] {
    tab.click("Skip ahead")
    tab.click("Widen to {share}%")
  }

  tab.click("Skip ahead")
}

// The whole numbers that the matching elements show.
pub fn numbers_in(tab: BrowserTab, selector: Str) -> List<Int> {
  tab.texts(css(selector))
    .map(text => text.replace(",", "").to_int() else panic("it should be a number"))
}

// What an engineer can do while a rollout is under way.
pub type Step =
  | run_a_minute
  | skip_ahead
  | widen
  | toggle_required(Group)
  | toggle_held(Group)
  | toggle_balance
  | take_offer
  | pick_schedule(Text)

// A way through all four stages, which asks for no advice on the way.
pub const tour: List<Step> = [
  :run_a_minute,
  :toggle_required(:desktop_asia_fast),
  :skip_ahead,
  :skip_ahead,
  :widen,
  :run_a_minute,
  :toggle_required(:phone_asia_slow),
  :skip_ahead,
  :widen,
  :skip_ahead,
  :toggle_required(:desktop_asia_fast),
  :widen,
  :toggle_required(:desktop_americas_slow),
  :toggle_required(:desktop_europe_slow),
  :skip_ahead,
  :toggle_required(:desktop_europe_slow),
]

// This one steers, and holds back whichever group the advice blames.
pub const steered_tour: List<Step> = [
  :toggle_held(:desktop_europe_slow),
  :toggle_balance,
  :skip_ahead,
  :take_offer,
  :skip_ahead,
  :take_offer,
  :toggle_held(:desktop_europe_slow),
  :toggle_balance,
  :widen,
  :run_a_minute,
]

// This one has a schedule, which the advice may hold up until the offer is taken.
pub const scheduled_tour: List<Step> = [
  :pick_schedule("15 minutes"),
  :skip_ahead,
  :take_offer,
  :run_a_minute,
  :pick_schedule("45 minutes"),
]

// This stops short of shipping, so the rollout is never over.
pub fn act_out(tab: BrowserTab, step: Step) {
  match step {
    :run_a_minute => if tab.is_enabled("Run traffic") {
      tab.click("Run traffic")
      wait(300ms)
    }
    :skip_ahead => if tab.is_enabled("Skip ahead") { tab.click("Skip ahead") }
    :widen => if not tab.is_visible("Widen to 100%") {
      tab.click(css(".choices button", showing: "Widen to"))
      if tab.is_visible("Widen anyway") { tab.click("Widen anyway") }
    }
    :toggle_required(group) => tab.click("Require {group.label()}")
    :toggle_held(group) => toggle_held(tab, group)
    :toggle_balance => tab.click("Balance the canary")
    :take_offer => if tab.count(css("#offer")) > 0 { tab.click(css("#offer")) }
    :pick_schedule(choice) => tab.type("Widen every", choice)
  }
}

// This leaves the clock stopped, so that the screen can be read.
pub fn take_step(tab: BrowserTab, step: Step) {
  act_out(tab, step)
  if tab.is_visible("Pause") { tab.click("Pause") }
}

pub fn run_to_minute(tab: BrowserTab, minute: Int) {
  while shown_minute(tab) < minute { take_step(tab, :run_a_minute) }
  expect shown_minute(tab) == minute
}

// One version's part of a row in the table of raw counts.
pub data ShownCounts { requests: Int, errors: Int, missing: Int }
pub data ShownRow { baseline: ShownCounts, canary: ShownCounts }

pub fn ShownCounts.known(self) -> Int { @requests - @missing }

// Reads each group's raw counts off the screen, and goes back to the error rates.
pub fn shown_rows(tab: BrowserTab) -> List<ShownRow> {
  tab.click("Raw counts")
  cells = numbers_in(tab, "#counts tbody tr:not(.total) td:not(:first-child)")
  tab.click("Error rates")
  List.filled_by(12, index => {
    row = cells[6 * index..]
    ShownRow {
      baseline: ShownCounts { requests: row[0], errors: row[1], missing: row[2] },
      canary: ShownCounts { requests: row[3], errors: row[4], missing: row[5] },
    }
  })
}

// The next two work out a rate as a reader would, from the raw counts and with none of the page's
// own code.
pub fn plain_overall(rows: [ShownRow], version: Version, signal: Signal) -> Text {
  hits = rows.sum(row => hits_out_of(row, version, signal).0)
  out_of = rows.sum(row => hits_out_of(row, version, signal).1)
  "{(100.0 * F64(hits) / F64(out_of)).to_fixed(2)}%"
}

pub fn plain_same_mix(rows: [ShownRow], version: Version, signal: Signal) -> Text {
  var users = 0.0, weighted = 0.0
  for row in rows {
    if row.baseline.known() == 0 or row.canary.known() == 0 { continue }
    in_group = F64(row.baseline.requests + row.canary.requests)
    (hits, out_of) = hits_out_of(row, version, signal)
    users += in_group
    weighted += in_group * F64(hits) / F64(out_of)
  }

  "{(100.0 * weighted / users).to_fixed(2)}%"
}

fn hits_out_of(row: ShownRow, version: Version, signal: Signal) -> (Int, Int) {
  shown = if version == :canary { row.canary } else { row.baseline }
  if signal == :errors { (shown.errors, shown.known()) } else { (shown.missing, shown.requests) }
}
