// Puts the advice into the console's sentences.
import ../rules/advice { Advice, Doubt, Fault }
import ../rules/compare
import ../rules/groups { Group }
import ../rules/pace { Outlook }
import ../rules/rollout { Rollout }
import ./figures { percent, points }
import ./group_words { count_others, name_some }

pub fn headline(advised: Advice) -> Str {
  match advised {
    :widen => "Widen"
    :wait(_) => "Wait"
    :revert(_) => "Revert"
  }
}

pub fn reason(current: Rollout) -> Text {
  match current.advice() {
    :widen => "Every required group has its {current.stage.samples_needed.with_commas()} samples, "
      + "no {judged_group(current)} is clearly worse, and {intolerable_rise(current)} is ruled out."
    :wait(doubt) => describe_doubt(doubt, current)
    :revert(fault) => describe_fault(fault, current)
  }
}

fn describe_doubt(doubt: Doubt, current: Rollout) -> Text {
  match doubt {
    :too_few_in(found) => {
      worst = worst_shortage(found, current)
      "{found.size.with_noun("required group is", "required groups are")} short of samples. "
        + "{worst.label} has {worst.samples} of the {worst.needed} it needs from each version."
    }
    :suspect_in(signal, found) => {
      symptom = if signal == :errors { "looks worse" } else { "loses more reports" }
      say_of_groups(found, "{symptom} on the canary, but that could still be luck")
    }
    :could_be_worse => "No {judged_group(current)} is clearly worse, "
      + "but {intolerable_rise(current)} can't be ruled out yet."
    :margin_kept_wide_by(group) => {
      samples = current.ledger.pair(group).fewest_samples().with_noun("sample", "samples")
      "{group.label()} is unticked, but with {samples} it keeps the same-mix margin too wide "
        + "to rule out a gap of over {points(current.stage.tolerance)} points."
    }
  }
}

fn describe_fault(fault: Fault, current: Rollout) -> Text {
  quoted = rates_behind(fault, current) else panic("a fault is found by a comparison")
  rates =
    "{percent(quoted.canary)} on the canary, against {percent(quoted.baseline)} on the old version"
  match fault {
    :worse_in(:errors, found) => say_of_groups(found, "fails clearly more often: {rates}")
    :worse_in(:missing_reports, found) =>
      say_of_groups(found, "is losing reports, as a crash would: {rates}")
    :at_same_mix(signal) => {
      what = if signal == :errors { "errors" } else { "missing reports" }
      "No one {judged_group(current)} stands out, but at the same mix {what} are clearly up: {rates}."
    }
  }
}

fn rates_behind(fault: Fault, current: Rollout) -> compare.Comparison? {
  // The rates that are given as the reason to revert do show a canary that's clearly worse.
  claim if current.advice() == :revert(fault) {
    result is some(rates) and rates.canary - rates.baseline > rates.margin
  }

  // For errors at the same mix, they're the ones on that card.
  claim if fault == :at_same_mix(:errors) and current.series(:same_mix).last() is some(on_card) {
    identical(result, on_card)
  }

  counts = current.judged()
  match fault {
    :worse_in(signal, found) => compare.in_group(counts.pair(found[0]), signal)
    :at_same_mix(signal) => compare.same_mix(counts, signal)
  }
}

pub fn describe_outlook(outlook: Outlook) -> Text {
  match outlook {
    :ready_in(group, minutes) =>
      "The wait is about {minutes.with_noun("more minute", "more minutes")}, for {group.label()}."
    :too_slow(group) => "At this pace, {group.label()} won't finish in time."
    :no_reports(unheard) => "No reports arrive from {name_some(unheard)}."
  }
}

// A group that's held back may well be clearly worse.
fn judged_group(current: Rollout) -> Str {
  if current.steering.held.is_empty() { "group" } else { "group in the rollout" }
}

fn say_of_groups(found: [Group], said: Str) -> Text {
  "{found[0].label()} {said}." + count_others(found, " The same goes for ", after: ".")
}

pub fn intolerable_rise(current: Rollout) -> Text {
  "a gap of over {points(current.stage.tolerance)} points at the same mix"
}

// The group that's furthest from having its samples, with its figures as they're written.
pub data Shortage { label: Text, samples: Text, needed: Text }

pub fn worst_shortage(short: [Group], current: Rollout) -> Shortage {
  thinnest = short.min_by(group => current.ledger.pair(group).fewest_samples())
    else panic("a shortage has a group")
  Shortage {
    label: thinnest.label(),
    samples: current.ledger.pair(thinnest).fewest_samples().with_commas(),
    needed: current.stage.samples_needed.with_commas(),
  }
}
