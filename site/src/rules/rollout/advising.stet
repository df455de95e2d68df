// What the console says of a rollout: the advice, what could be hidden, the wait and the offer.
part of rollout

// The advice that the page shows. It has no parameters, so it can't be given the wrong ones.
pub fn Rollout.advice(self) -> Advice {
  claim identical(result, advice.advise(@judged(), @stage, @excused()))

  // With nobody held back, it goes by all the counts.
  claim if @steering.held.is_empty() {
    identical(result, advice.advise(@ledger, @stage, @unticked))
  }

  // Widening is never advised while a required group has too few samples.
  claim every group: Group {
    spec (baseline, canary) = (@ledger.pair(group).baseline, @ledger.pair(group).canary)
    if result is :widen and @is_required(group) {
      baseline.successes + baseline.errors >= @stage.samples_needed
        and canary.successes + canary.errors >= @stage.samples_needed
    }
  }

  // Any group that's clearly worse means reverting, unless it's held back.
  claim every group: Group {
    every signal: Signal {
      if compare.in_group(@ledger.pair(group), signal)?.reading() == :worse {
        @is_held(group) or result is :revert(_)
      }
    }
  }

  advice.advise(@judged(), @stage, @excused())
}

// The harm that the advice must never do, in numbers that don't come from the code.
pub proof fn a_harmed_group_is_never_widened(rollout: Rollout, group: Group) {
  require rollout.advice() is :widen and rollout.is_required(group)

  spec pair = rollout.ledger.pair(group)
  spec bar = match rollout.stage {
    :first => (200, 18)
    :second => (1000, 8)
    :third => (3000, 5)
    :last => (6000, 4)
  }

  spec (samples, points) = (bar.0, bar.1)
  claim pair.baseline.samples() >= samples and pair.canary.samples() >= samples
  claim not compare.errors_are_up_by(points, pair)
    and not compare.missing_reports_are_up_by(points, pair)

  prove compare.in_group(pair, :errors)?.reading() != :worse
  prove compare.in_group(pair, :missing_reports)?.reading() != :worse
  if compare.errors_are_up_by(points, pair) {
    compare.a_wide_gap_in_errors_is_clearly_worse(pair, points)
  }

  if compare.missing_reports_are_up_by(points, pair) {
    compare.a_wide_gap_in_missing_reports_is_clearly_worse(pair, points)
  }
}

pub fn Rollout.unknowns(self) -> Unknowns {
  claim identical(result, Unknowns(@judged(), @stage, @unticked))

  // Advice to widen never understates what could be hidden.
  claim every group: Group {
    if @advice() returns advised {
      if advised is :widen and not @is_held(group) {
        unknowns.is_within_both(result, @ledger.pair(group)) or result.unchecked.has(group)
      }
    }
  }

  // A group that's held back is in neither figure, and isn't called unchecked.
  claim every group: Group {
    if @is_held(group) {
      result.rise?.group != group
        and result.crash?.group != group
        and not result.unchecked.has(group)
    }
  }

  Unknowns(@judged(), @stage, @unticked)
}

// How long the advice will go on waiting for samples, if that's what it's waiting for.
pub fn Rollout.outlook(self) -> Outlook? {
  :wait(:too_few_in(short)) = @advice() else return none
  pace.outlook(short, @stage.samples_needed, @last_change, @now(), window_minutes)
}

// The groups that the advice offers to hold back, which may be none.
pub fn Rollout.way_out(self) -> List<Group> {
  // No offer would hold back every group.
  claim any group: Group { not @is_held(group) and not result.has(group) }

  culprits = if @outlook() is some(:no_reports(unheard)) {
    unheard
  } else {
    @released_to().filter(group => advice.finding(@ledger.pair(group), @stage) is :worse(_))
  }

  if @can_hold_back(culprits) { culprits } else { [] }
}
