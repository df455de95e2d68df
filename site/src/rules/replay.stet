// Plays a whole rollout by a fixed habit, to show what other decisions would have cost.
import ./compare
import ./groups { group_count }
import ./rollout { Rollout }
import ./scenario { Scenario }

pub type Habit = follow_advice | trust_overall_rate

type Move = widen | wait | revert

// A replay is shipped or reverted just when its habit called for that, even in the last minute.
spec fn ended_as_called_for(rollout: Rollout, habit: Habit) -> Bool {
  (to_widen, to_revert) = match habit {
    :follow_advice => (rollout.advice() is :widen, rollout.advice() is :revert(_))
    :trust_overall_rate =>
      (by_overall_rate(rollout) == :widen, compare.overall(rollout.ledger)?.reading() == :worse)
  }

  (rollout.ending == :shipped) == to_widen and (rollout.ending == :reverted) == to_revert
}

pub fn replay(scenario: Scenario, habit: Habit) -> Rollout {
  claim result.is_over() and ended_as_called_for(result, habit)
  claim never uses Rollout.set_schedule

  var rollout = Rollout(scenario)
  while not rollout.is_over() {
    invariant if rollout.is_over() { ended_as_called_for(rollout, habit) }

    next_move = match habit {
      :follow_advice => by_advice(rollout)
      :trust_overall_rate => by_overall_rate(rollout)
    }

    match next_move {
      :widen => rollout.widen()
      :wait if rollout.can_wait() => rollout.serve_minute()
      :wait => rollout.run_out_of_time()
      :revert => rollout.revert()
    }
  }

  rollout
}

fn by_advice(rollout: Rollout) -> Move {
  match rollout.advice() {
    :widen => :widen
    :wait(_) => :wait
    :revert(_) => :revert
  }
}

// This wants as many samples as the advice does, and has the same tolerance, but sees only totals.
fn by_overall_rate(rollout: Rollout) -> Move {
  overall = compare.overall(rollout.ledger) else return :wait
  if overall.reading() == :worse { return :revert }
  has_samples = rollout.ledger.total.fewest_samples() >= group_count * rollout.stage.samples_needed
  if has_samples and overall.worst_case() <= rollout.stage.tolerance { :widen } else { :wait }
}
