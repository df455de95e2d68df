// What the measurements haven't ruled out. It's shown with advice to widen, and never changes it.
import ./compare { Signal }
import ./counts { Ledger, Pair }
import ./groups { Group }
import ./stages { Stage }

// The most harm that a group could be hiding, in tenths of a percent.
pub data WorstCase { group: Group, tenths: Int }

// The unchecked groups are waived and short of samples, and the largest comes first.
pub data Unknowns {
  rise: WorstCase?,
  crash: WorstCase?,
  unchecked: List<Group>,
  unchecked_share: F64,
}

pub fn Unknowns.new(ledger: Ledger, stage: Stage, waived: [Group]) -> Unknowns {
  checked = Group.all.filter(group => ledger.pair(group).fewest_samples() >= stage.samples_needed)
  unchecked = Group.all.filter(group => waived.has(group) and not checked.has(group))
  unchecked_users = unchecked.sum(group => ledger.pair(group).requests())
  Unknowns {
    rise: worst_among(checked, ledger, :errors),
    crash: worst_among(checked, ledger, :silence),
    unchecked: unchecked.sorted_by(group => -ledger.pair(group).requests()),
    unchecked_share: F64(unchecked_users) / F64(ledger.total.requests()),
  }
}

// Groups are compared before rounding, and a tie goes to the earlier one.
fn worst_among(checked: [Group], ledger: Ledger, signal: Signal) -> WorstCase? {
  worst = try checked.max_by(group => possible_harm(ledger.pair(group), signal))
  WorstCase { group: worst, tenths: rounded_up(possible_harm(ledger.pair(worst), signal)) }
}

fn possible_harm(pair: Pair, signal: Signal) -> F64 {
  found = compare.in_group(pair, signal) else panic("a checked group has samples")
  match signal {
    :errors => found.worst_case()
    // A crash only adds a missing report where that report would have arrived.
    :silence => found.worst_case() / (F64(pair.baseline.samples()) / F64(pair.baseline.requests()))
  }
}

fn rounded_up(rate: F64) -> Int { (rate * 1000.0).ceil().to_int_clamped(0, 1000) }
