// Decides whether to widen, wait or revert. It sees the measurements, and never what was planted.
import ./compare { Comparison, Signal }
import ./counts { Ledger, Pair }
import ./groups { Group, group_count }
import ./stages { Stage }

// A gap that's past this part of its margin isn't clear yet, but is worth waiting on.
const suspicious_part = 0.7

// What one group's measurements show, with the gravest first.
pub type Finding = worse(Signal) | suspect(Signal) | too_few | no_harm_seen

fn is_clearly_worse(comparison: Comparison?) -> Bool {
  claim result == (comparison is some(c) and c.canary - c.baseline > c.margin)

  comparison?.reading() == :worse
}

fn is_suspicious(comparison: Comparison?) -> Bool {
  comparison is some(found) and found.gap() > suspicious_part * found.margin
}

pub fn finding(pair: Pair, stage: Stage) -> Finding {
  claim (result is :worse(_))
    == any signal: Signal { is_clearly_worse(compare.in_group(pair, signal)) }
  claim if result is :worse(signal) { is_clearly_worse(compare.in_group(pair, signal)) }
  claim if result is :suspect(_) | :no_harm_seen { pair.fewest_samples() >= stage.samples_needed }

  worse = Signal.all.first_where(signal => is_clearly_worse(compare.in_group(pair, signal)))
  if worse is some(signal) { return :worse(signal) }
  if pair.fewest_samples() < stage.samples_needed { return :too_few }
  suspect = Signal.all.first_where(signal => is_suspicious(compare.in_group(pair, signal)))
  if suspect is some(signal) { :suspect(signal) } else { :no_harm_seen }
}

// `advise` claims to widen when every group shows no harm, and this says that groups do show that.
pub proof fn a_healthy_group_shows_no_harm(pair: Pair, stage: Stage) {
  require pair.fewest_samples() >= stage.samples_needed and pair.requests() <= compare.most_requests
  require compare.fails_no_more_often(pair.canary, pair.baseline)
  require compare.loses_no_more_often(pair.canary, pair.baseline)
  claim finding(pair, stage) == :no_harm_seen

  compare.a_canary_that_is_no_worse_is_never_blamed(pair)
}

pub type Fault = worse_in(Signal, List<Group>) | at_same_mix(Signal)

pub type Doubt =
  | too_few_in(List<Group>)
  | suspect_in(Signal, List<Group>)
  | could_be_worse
  | margin_kept_wide_by(Group)

pub type Advice = widen | wait(Doubt) | revert(Fault)

// The `excused` groups needn't have enough samples. They're all that aren't required: the unticked
// ones, and also those that are held back, whose counts the caller has taken out of the ledger.
pub fn advise(ledger: Ledger, stage: Stage, excused: [Group]) -> Advice {
  // Widening is never advised while a required group has too few samples of either version, and a
  // missing report isn't a sample.
  claim every group: Group {
    spec (baseline, canary) = (ledger.pair(group).baseline, ledger.pair(group).canary)
    if result is :widen and not excused.has(group) {
      baseline.successes + baseline.errors >= stage.samples_needed
        and canary.successes + canary.errors >= stage.samples_needed
    }
  }

  // A group that's clearly worse, in errors or in missing reports, means reverting, required or
  // not.
  claim every group: Group {
    every signal: Signal {
      if is_clearly_worse(compare.in_group(ledger.pair(group), signal)) { result is :revert(_) }
    }
  }

  // So does being clearly worse at the same mix, in either way.
  claim every signal: Signal {
    if is_clearly_worse(compare.same_mix(ledger, signal)) { result is :revert(_) }
  }

  // Nothing else means reverting, so a lack of samples never does.
  claim if result is :revert(_) {
    any signal: Signal {
      is_clearly_worse(compare.same_mix(ledger, signal)) or any group: Group {
        is_clearly_worse(compare.in_group(ledger.pair(group), signal))
      }
    }
  }

  // The reason that it gives is true.
  claim if result is :revert(fault) {
    match fault {
      :worse_in(signal, found) => found.first() is some(group)
        and is_clearly_worse(compare.in_group(ledger.pair(group), signal))
      :at_same_mix(signal) => is_clearly_worse(compare.same_mix(ledger, signal))
    }
  }

  // Widening needs the worst case for errors at the same mix to be tolerable.
  claim if result is :widen {
    compare.same_mix(ledger, :errors) is some(c)
      and c.canary - c.baseline + c.margin <= stage.tolerance
  }

  // A group that's blamed for the margin is short of samples, and isn't required.
  claim if result is :wait(:margin_kept_wide_by(blamed)) {
    excused.has(blamed) and ledger.pair(blamed).fewest_samples() < stage.samples_needed
  }

  // It isn't merely timid: when nothing is wrong, it does advise widening.
  spec shows_no_harm = every group: Group { finding(ledger.pair(group), stage) == :no_harm_seen }
  spec is_mix_worse = any signal: Signal { is_clearly_worse(compare.same_mix(ledger, signal)) }
  claim if shows_no_harm and not is_mix_worse and compare.same_mix(ledger, :errors) is some(c) {
    (result is :widen) == (c.worst_case() <= stage.tolerance)
  }

  findings = Group.all.map(group => finding(ledger.pair(group), stage))
  prove if shows_no_harm {
    every found in findings { found == :no_harm_seen }
  }

  worse = Signal.all.first_where(signal => findings.has(:worse(signal)))
  if worse is some(signal) {
    return :revert(:worse_in(signal, groups_with(:worse(signal), findings)))
  }

  prove every group: Group { finding(ledger.pair(group), stage) is not :worse(_) }
  prove every group: Group {
    every signal: Signal {
      not is_clearly_worse(compare.in_group(ledger.pair(group), signal))
    }
  }

  worse_in_mix =
    Signal.all.first_where(signal => is_clearly_worse(compare.same_mix(ledger, signal)))
  if worse_in_mix is some(signal) { return :revert(:at_same_mix(signal)) }

  too_few = groups_with(:too_few, findings).filter(group => not excused.has(group))
  if not too_few.is_empty() { return :wait(:too_few_in(too_few)) }
  prove every group: Group {
    excused.has(group) or finding(ledger.pair(group), stage) is :suspect(_) | :no_harm_seen
  }

  suspect = Signal.all.first_where(signal => findings.has(:suspect(signal)))
  if suspect is some(signal) {
    return :wait(:suspect_in(signal, groups_with(:suspect(signal), findings)))
  }

  same_mix = compare.same_mix(ledger, :errors)
  if same_mix is some(found) and found.worst_case() <= stage.tolerance { return :widen }
  if thin_holdup(ledger, stage, excused) is some(group) {
    return :wait(:margin_kept_wide_by(group))
  }

  :wait(:could_be_worse)
}

// The group that adds most to the same-mix margin, if it's short of samples and isn't required.
fn thin_holdup(ledger: Ledger, stage: Stage, excused: [Group]) -> Group? {
  group = try compare.noisiest_in_mix(ledger)
  is_short = ledger.pair(group).fewest_samples() < stage.samples_needed
  if excused.has(group) and is_short { group } else { none }
}

fn groups_with(wanted: Finding, findings: [Finding]) -> List<Group> {
  proved require findings.size == group_count
  claim every group: Group { result.has(group) == (findings[Int(group)] == wanted) }

  Group.all.filter(group => findings[Int(group)] == wanted)
}
