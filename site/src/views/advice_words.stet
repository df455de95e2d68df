// Puts the advice into sentences.
import ../rules/advice { Advice, Doubt, Fault }
import ../rules/compare
import ../rules/groups { Group }
import ../rules/pace { Outlook }
import ../rules/rollout { Rollout }
import ./figures { percent, points }
import ./group_words { name_some }

pub fn headline(advised: Advice) -> Str {
  match advised {
    :widen => "Widen"
    :wait(_) => "Wait"
    :revert(_) => "Revert"
  }
}

pub fn reason(advised: Advice, current: Rollout) -> Text {
  match advised {
    :widen => "Every required group has its {current.stage.samples_needed.with_commas()} samples, "
      + "no {judged_group(current)} is clearly worse, and {intolerable_rise(current)} is ruled out."
    :wait(doubt) => describe_doubt(doubt, current)
    :revert(fault) => describe_fault(fault, current)
  }
}

// A group that's held back may well be clearly worse.
fn judged_group(current: Rollout) -> Str {
  if current.steering.held.is_empty() { "group" } else { "group in the rollout" }
}

fn describe_doubt(doubt: Doubt, current: Rollout) -> Text {
  match doubt {
    :too_few_in(found) => describe_shortage(found, current)
    :suspect_in(signal, found) => {
      symptom = if signal == :errors { "looks worse" } else { "loses more reports" }
      "{found[0].label()} {symptom} on the canary, but that could still be luck." + others(found)
    }
    :could_be_worse => "No {judged_group(current)} is clearly worse, "
      + "but {intolerable_rise(current)} can't be ruled out yet."
    :margin_kept_wide_by(group) => {
      samples = current.ledger.pair(group).fewest_samples().with_noun("sample", "samples")
      "{group.label()} is unticked, but with {samples} it keeps the same-mix margin too wide "
        + "to rule out a gap of over {points(current.stage.tolerance)} points."
    }
  }
}

fn describe_shortage(found: [Group], current: Rollout) -> Text {
  thinnest = thinnest_of(found, current)
  samples = current.ledger.pair(thinnest).fewest_samples().with_commas()
  needed = current.stage.samples_needed.with_commas()
  "{found.size.with_noun("required group is", "required groups are")} short of samples. "
    + "{thinnest.label()} has {samples} of the {needed} it needs from each version."
}

pub fn describe_outlook(outlook: Outlook) -> Text {
  match outlook {
    :ready_in(group, minutes) =>
      "The wait is about {minutes.with_noun("more minute", "more minutes")}, for {group.label()}."
    :too_slow(group) => "At this pace, {group.label()} won't finish in time."
    :no_reports(unheard) => "No reports arrive from {name_some(unheard)}."
  }
}

// What the advice was still waiting for when time ran out.
pub fn last_doubt(doubt: Doubt, run: Rollout) -> Text {
  "The advice was waiting " + match doubt {
    :too_few_in(found) => {
      thinnest = thinnest_of(found, run)
      "for {thinnest.label()}, which had {samples_so_far(thinnest, run)}{and_for_others(found)}."
    }
    :suspect_in(signal, found) => {
      suspicion = if signal == :errors {
        "looked worse but not clearly so"
      } else {
        "may have been crashing"
      }

      "for {found[0].label()}, which {suspicion}{and_for_others(found)}."
    }
    :could_be_worse | :margin_kept_wide_by(_) => "to rule out {intolerable_rise(run)}."
  }
}

fn thinnest_of(found: [Group], current: Rollout) -> Group {
  found.min_by(group => current.ledger.pair(group).fewest_samples())
    else panic("a shortage has a group")
}

fn samples_so_far(group: Group, current: Rollout) -> Text {
  samples = current.ledger.pair(group).fewest_samples()
  "{samples.with_commas()} of its {current.stage.samples_needed.with_commas()} samples"
}

fn and_for_others(found: [Group]) -> Text {
  if found.size == 1 { return "" }
  ", and for {(found.size - 1).with_noun("other group", "other groups")}"
}

fn describe_fault(fault: Fault, current: Rollout) -> Text {
  quoted = rates_behind(fault, current) else panic("a fault is found by a comparison")
  rates =
    "{percent(quoted.canary)} on the canary, against {percent(quoted.baseline)} on the old version"
  match fault {
    :worse_in(signal, found) => {
      symptom = if signal == :errors {
        "fails clearly more often"
      } else {
        "is losing reports, as a crash would"
      }

      "{found[0].label()} {symptom}: {rates}." + others(found)
    }
    :at_same_mix(signal) => {
      what = if signal == :errors { "errors" } else { "missing reports" }
      "No one {judged_group(current)} stands out, but at the same mix {what} are clearly up: {rates}."
    }
  }
}

fn rates_behind(fault: Fault, current: Rollout) -> compare.Comparison? {
  // The rates that are given as the reason to revert do show a canary that's clearly worse.
  claim if current.advice() == :revert(fault) {
    result is some(rates) and rates.canary - rates.baseline > rates.margin
  }

  // For errors at the same mix, they're the ones on that card.
  claim if fault == :at_same_mix(:errors) and current.series(:same_mix).last() is some(on_card) {
    identical(result, on_card)
  }

  counts = current.judged()
  match fault {
    :worse_in(signal, found) => compare.in_group(counts.pair(found[0]), signal)
    :at_same_mix(signal) => compare.same_mix(counts, signal)
  }
}

fn others(found: [Group]) -> Text {
  if found.size == 1 { return "" }
  " The same goes for {(found.size - 1).with_noun("other group", "other groups")}."
}

fn intolerable_rise(current: Rollout) -> Text {
  "a gap of over {points(current.stage.tolerance)} points at the same mix"
}
