import test_tabs { css }
import ../helpers {
  ShownCounts, ShownRow, numbers_in, open_story, plain_overall, plain_same_mix, run_to_minute,
  shown_rows, take_step, text_of, toggle_held,
}
import ../rules/compare { Signal }
import ../rules/counts { Tally }
import ../rules/scenario { Bug, Outage, Scenario, Seed, Skew, Symptom }

with test_tabs

test "each stage raises the bar, in the table and in the advice" {
  tab = open_story("Clean release")
  tab.click("Skip ahead")
  expect not tab.texts(css("#comparison .verdict")).has("Too few samples")
  tab.click("Widen to 10%")
  expect tab.texts(css("#comparison .verdict")).has("Too few samples")
  tab.click("Skip ahead")
  expect text_of(tab, "#reason")
    == "Every required group has its 1,000 samples, no group is clearly worse, "
      + "and a gap of over +0.50 points at the same mix is ruled out."
}

test "advice to widen doesn't vouch for a clearly worse group that's held back" {
  tab = open_story("Silent crash")
  tab.type("Bug size", "50")
  toggle_held(tab, :phone_europe_fast)
  tab.click("Skip ahead")
  expect text_of(tab, "#reason")
    == "Every required group has its 200 samples, no group in the rollout is clearly worse, "
      + "and a gap of over +1.00 points at the same mix is ruled out."
}

test "a shortage counts the table's short groups, and names the thinnest" {
  tab = open_story("Hidden bug")
  cells = tab.texts(css("#comparison .samples"))
  samples = cells.filter_map(cell => cell.cut(' ').0.to_int())
  expect samples.count(count => count < 200) == 7 and samples.min() == 9 and samples[6] == 9
  expect text_of(tab, "#reason")
    == "7 required groups are short of samples. "
      + "Desktop · Americas · Slow has 9 of the 200 it needs from each version."
}

test "a wait for samples says how long, or that it won't finish in time" {
  tab = open_story("Clean release")
  expect text_of(tab, "#reason").contains("Desktop · Americas · Slow has 51 of the 200")
  expect text_of(tab, "#outlook")
    == "The wait is about 9 more minutes, for Desktop · Americas · Slow."
  tab.type("Skew size", "20")
  expect text_of(tab, "#outlook") == "At this pace, Phone · Europe · Slow won't finish in time."
}

test "a wait of one minute is in the singular" {
  tab = open_story("False alarm")
  run_to_minute(tab, 10)
  expect text_of(tab, "#advice") == "Wait"
  expect text_of(tab, "#outlook") == "The wait is about 1 more minute, for Desktop · Asia · Fast."
}

test "after steering or widening, the estimate takes a minute and goes by the new pace alone" {
  tab = open_story("Clean release")
  before = shown_rows(tab)
  change = each("Balance the canary", "Hold back Phone · Asia · Slow", "Widen")
  if change == "Widen" { take_step(tab, :widen) } else { tab.click(change) }
  expect text_of(tab, "#advice") == "Wait" and tab.count(css("#outlook")) == 0
  take_step(tab, :run_a_minute)
  expect text_of(tab, "#clock") == "Minute 4 of 180"

  needed = if change == "Widen" { 1000 } else { 200 }
  var longest = 0, slowest = ""
  for at, row in shown_rows(tab) {
    if change.ends_with(Group.all[at].label()) { continue }
    gained = row.canary.known() - before[at].canary.known()
    while row.canary.known() + longest * gained < needed {
      longest += 1
      slowest = Group.all[at].label()
    }
  }

  expect text_of(tab, "#outlook") == "The wait is about {longest} more minutes, for {slowest}."
}

test "steering restarts the pace even if it's undone at once" {
  tab = open_story("Clean release")
  expect tab.count(css("#outlook")) == 1
  for _ in 0..2 { tab.click("Balance the canary") }
  expect tab.count(css("#outlook")) == 0
}

// The next slowest has 59 samples from 3 minutes, so its other 141 take 7.2 minutes.
test "unticking the slowest group takes it out of the estimate, and doesn't restart the pace" {
  tab = open_story("Clean release")
  tab.click("Require Desktop · Americas · Slow")
  expect text_of(tab, "#outlook") == "The wait is about 8 more minutes, for Desktop · Asia · Slow."
}

test "a group that may be worse is waited on even if it's unticked, but not if it's held back" {
  tab = open_story("False alarm")
  for minute in [14, 22] {
    run_to_minute(tab, minute)
    expect text_of(tab, "#advice") == "Widen"
    take_step(tab, :widen)
  }

  run_to_minute(tab, 31)
  suspect = Group.desktop_europe_slow
  shown = css("#advice, #reason, #offer")
  waiting: List<Text> = [
    "Wait",
    "Desktop · Europe · Slow looks worse on the canary, but that could still be luck.",
  ]
  expect tab.texts(shown) == waiting
  expect tab.texts(css("#comparison .verdict"))[Int(suspect)] == "Maybe worse"
  tab.click("Require {suspect.label()}")
  expect tab.texts(shown) == waiting
  toggle_held(tab, suspect)
  expect text_of(tab, "#advice") == "Widen"
}

test "a group that may be crashing is named in the advice, and marked in the table" {
  tab = open_story("Silent crash")
  tab.type("Outage size", "9")
  for _ in 0..10 { take_step(tab, :run_a_minute) }
  expect tab.texts(css("#comparison .verdict"))[4] == "Maybe crashing"
  expect text_of(tab, "#reason")
    == "Phone · Europe · Fast loses more reports on the canary, but that could still be luck."
}

test "a wait to rule out a gap has no estimate or offer, and vouches only for groups in the rollout" {
  tab = open_story("False alarm")
  run_to_minute(tab, 11)
  rest = "is clearly worse, but a gap of over +1.00 points at the same mix can't be ruled out yet."
  shown = css("#advice, #reason, #outlook, #offer")
  expect tab.texts(shown) == ["Wait", "No group {rest}"]
  toggle_held(tab, :phone_asia_slow)
  expect tab.texts(shown) == ["Wait", "No group in the rollout {rest}"]
}

test "the wait names an unticked group that keeps the same-mix margin wide" {
  tab = open_story("Blind spot")
  tab.type("Bug size", "0")
  tab.type("Outage size", "99")
  tab.click("Require Desktop · Asia · Fast")
  tab.click("Skip ahead")
  expect (text_of(tab, "#advice"), text_of(tab, "#clock")) == ("Wait", "Minute 33 of 180")
  expect text_of(tab, "#reason")
    == "Desktop · Asia · Fast is unticked, but with 7 samples it keeps the same-mix margin "
      + "too wide to rule out a gap of over +1.00 points."
}

test "missing reports are quoted as a share of all requests" {
  tab = open_story("Silent crash")
  tab.click("Skip ahead")
  tab.click("Raw counts")
  counts = numbers_in(tab, "#counts tbody tr:nth-child(5) td:not(:first-child)")
  baseline = (100.0 * F64(counts[2]) / F64(counts[0])).to_fixed(2)
  canary = (100.0 * F64(counts[5]) / F64(counts[3])).to_fixed(2)
  expect text_of(tab, "#reason")
    == "Phone · Europe · Fast is losing reports, as a crash would: "
      + "{canary}% on the canary, against {baseline}% on the old version."
}

test "a thin bug in every group is reported with the same-mix rates" {
  tab = open_story("Clean release")
  tab.type("Bug size", "1")
  tab.click("Skip ahead")
  rates = tab.texts(css("#same-mix dd"))
  expect rates[..2] != tab.texts(css("#overall dd"))[..2]
  expect text_of(tab, "#reason")
    == "No one group stands out, but at the same mix errors are clearly up: "
      + "{rates[1]} on the canary, against {rates[0]} on the old version."
}

test "a thin crash in every group is reported with its missing reports at the same mix" {
  tab = open_story("False alarm")
  tab.type("Bug size", "1")
  tab.click("Crashes without a report")
  tab.click("Skip ahead")
  rows = shown_rows(tab)
  expect text_of(tab, "#reason")
    == "No one group stands out, but at the same mix missing reports are clearly up: "
      + "{plain_same_mix(rows, :canary, :missing_reports)} on the canary, "
      + "against {plain_same_mix(rows, :baseline, :missing_reports)} on the old version."
}

test "with the slow groups held back, a same-mix revert quotes the card's rates, and so does the question" {
  tab = open_story("Clean release")
  for (field, value) in [("Bug size", "1"), ("Bug connection", "Fast"), ("Skew size", "20")] {
    tab.type(field, value)
  }

  for group in Group.all[6..] { toggle_held(tab, group) }
  tab.click("Skip ahead")
  sentence = "No one group in the rollout stands out, but at the same mix errors are clearly up: "
    + "1.88% on the canary, against 0.84% on the old version."
  expect (text_of(tab, "#clock"), text_of(tab, "#reason")) == ("Minute 6 of 180", sentence)
  expect tab.texts(css("#same-mix dd"))[..2] == ["0.84%", "1.88%"]
  tab.click("Widen to 10%")
  expect tab.has_text(css("dialog"), sentence)
}

test "one group that's held back is left out of the error rates that the advice quotes" {
  tab = open_story("Clean release")
  tab.type("Bug size", "1")
  toggle_held(tab, :phone_asia_slow)
  tab.click("Skip ahead")
  expect text_of(tab, "#clock") == "Minute 14 of 180"
  expect text_of(tab, "#reason")
    .ends_with("errors are clearly up: 2.45% on the canary, against 1.72% on the old version.")
}

test "an outage in a group that's held back is left out of the missing reports that it quotes" {
  tab = open_story("Clean release")
  for (field, value) in [
    ("Bug size", "1"),
    ("Outage size", "50"),
    ("Outage device", "Phone"),
    ("Outage region", "Asia"),
    ("Outage connection", "Fast"),
  ] {
    tab.type(field, value)
  }

  tab.click("Crashes without a report")
  toggle_held(tab, :phone_asia_fast)
  tab.click("Skip ahead")
  expect text_of(tab, "#clock") == "Minute 6 of 180"
  expect text_of(tab, "#reason")
    .ends_with("reports are clearly up: 1.42% on the canary, against 0.48% on the old version.")
}

fn as_shown(tally: Tally) -> ShownCounts {
  ShownCounts { requests: tally.requests(), errors: tally.errors, missing: tally.missing }
}

// The raw counts of these groups, for a rollout that isn't on a page.
fn rows_of(rollout: Rollout, groups: [Group]) -> List<ShownRow> {
  groups.map(group => {
    pair = rollout.ledger.pair(group)
    ShownRow { baseline: as_shown(pair.baseline), canary: as_shown(pair.canary) }
  })
}

// A thin bug shows at the same mix first, and later in single groups.
test "each minute, advice to revert quotes the current rates of groups that aren't held back" (
  seed: Seed,
  symptom: Symptom,
  skew: Skew,
  outage: Outage,
  held: [Group; 4],
) {
  set_time_limit(120s)
  var rollout = Rollout(Scenario { bug: Bug { percent: 1, symptom }, skew, outage, seed })
  rollout.hold_back(held)
  for _ in 0..30 {
    rollout.serve_minute()
    if rollout.advice() is not :revert(_) { continue }
    sentence = reason(rollout)
    signal = if sentence.contains("reports") { Signal.missing_reports } else { :errors }
    judged = Group.all.filter(group => not held.has(group))
    (canary, baseline) = if sentence.contains("same mix") {
      rows = rows_of(rollout, judged)
      (plain_same_mix(rows, :canary, signal), plain_same_mix(rows, :baseline, signal))
    } else {
      named = rows_of(rollout, judged.filter(group => sentence.starts_with(group.label())))
      (plain_overall(named, :canary, signal), plain_overall(named, :baseline, signal))
    }

    expect sentence.contains(": {canary} on the canary, against {baseline} on the old version.")
  }
}
