// What the measurements haven't ruled out. It's shown with advice to widen, and never changes it.
import ./compare { Signal }
import ./counts { Ledger, Pair }
import ./groups { Group }
import ./stages { Stage }

// The most harm that a group could be hiding, in tenths of a percent.
pub data WorstCase { group: Group, tenths: Int }

// The unchecked groups are unticked and short of samples, and the largest comes first.
pub data Unknowns { rise: WorstCase?, crash: WorstCase?, unchecked: List<Group> }

// A figure of 100% covers anything.
spec fn covers(figure: WorstCase?, harm: F64) -> Bool {
  figure is some(worst) and (worst.tenths == 1000 or harm * 1000.0 <= F64(worst.tenths))
}

pub spec fn is_within_both(found: Unknowns, pair: Pair) -> Bool {
  reported = F64(pair.baseline.samples()) / F64(pair.baseline.requests())
  compare.errors(pair) is some(errors)
    and compare.missing_reports(pair) is some(missing)
    and covers(found.rise, errors.canary - errors.baseline + errors.margin)
    and covers(found.crash, (missing.canary - missing.baseline + missing.margin) / reported)
}

// Without this, always saying 100% would do.
spec fn is_its_groups_own(figure: WorstCase?, ledger: Ledger, signal: Signal) -> Bool {
  worst = figure else return true
  pair = ledger.pair(worst.group)
  pair.fewest_samples() > 0 and worst.tenths == rounded_up(possible_harm(pair, signal))
}

pub fn Unknowns.new(ledger: Ledger, stage: Stage, unticked: [Group]) -> Unknowns {
  claim is_its_groups_own(result.rise, ledger, :errors)
  claim is_its_groups_own(result.crash, ledger, :missing_reports)
  claim every group: Group {
    if ledger.pair(group).fewest_samples() >= stage.samples_needed {
      is_within_both(result, ledger.pair(group))
    }
  }

  claim every group: Group {
    result.unchecked.has(group)
      == (unticked.has(group) and ledger.pair(group).fewest_samples() < stage.samples_needed)
  }

  checked = Group.all.filter(group => ledger.pair(group).fewest_samples() >= stage.samples_needed)
  unchecked = Group.all.filter(group => unticked.has(group) and not checked.has(group))
  prove every group: Group {
    checked.has(group) == (ledger.pair(group).fewest_samples() >= stage.samples_needed)
  }

  prove every group: Group {
    unchecked.has(group) == (unticked.has(group) and not checked.has(group))
  }

  found = Unknowns {
    rise: worst_among(checked, ledger, :errors),
    crash: worst_among(checked, ledger, :missing_reports),
    unchecked: unchecked.sorted_by(group => -ledger.pair(group).requests()),
  }

  prove every group in checked { is_within_both(found, ledger.pair(group)) } by {
    both_harms_are_as_defined(found, ledger.pair(group))
  }

  found
}

// Groups are compared before rounding, and a tie goes to the earlier one.
fn worst_among(checked: [Group], ledger: Ledger, signal: Signal) -> WorstCase? {
  proved require every group in checked { ledger.pair(group).fewest_samples() > 0 }
  claim (result is none) == checked.is_empty()
  claim every group in checked { covers(result, possible_harm(ledger.pair(group), signal)) }
  claim is_its_groups_own(result, ledger, signal)

  worst = try checked.max_by(group => possible_harm(ledger.pair(group), signal))
  prove every group in checked {
    possible_harm(ledger.pair(group), signal) * 1000.0
      <= possible_harm(ledger.pair(worst), signal) * 1000.0
  } by {
    scaling_keeps_order(
      possible_harm(ledger.pair(group), signal),
      possible_harm(ledger.pair(worst), signal),
    )
  }

  WorstCase { group: worst, tenths: rounded_up(possible_harm(ledger.pair(worst), signal)) }
}

fn possible_harm(pair: Pair, signal: Signal) -> F64 {
  require pair.fewest_samples() > 0
  claim not result.is_nan()

  found = compare.in_group(pair, signal) else panic("a checked group has samples")
  match signal {
    :errors => found.worst_case()
    // A crash only adds a missing report where that report would have arrived.
    :missing_reports =>
      found.worst_case() / (F64(pair.baseline.samples()) / F64(pair.baseline.requests()))
  }
}

fn rounded_up(rate: F64) -> Int {
  claim 0 <= result <= 1000
  claim rate.is_nan() or result == 1000 or rate * 1000.0 <= F64(result)

  (rate * 1000.0).ceil().to_int_clamped(0, 1000)
}

proof fn scaling_keeps_order(low: F64, high: F64) {
  require low <= high
  claim low * 1000.0 <= high * 1000.0
}

proof fn both_harms_are_as_defined(found: Unknowns, pair: Pair) {
  require pair.fewest_samples() > 0
  require covers(found.rise, possible_harm(pair, :errors))
  require covers(found.crash, possible_harm(pair, :missing_reports))
  claim is_within_both(found, pair)
}
