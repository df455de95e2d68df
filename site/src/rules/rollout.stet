// One rollout, from its first minutes until it's shipped or reverted. This file has its state, and
// each part has one subject's methods and claims.
import random
import ./advice { Advice }
import ./compare { Comparison, Signal }
import ./counts { Ledger }
import ./groups { Group, group_count }
import ./pace { Checkpoint, Outlook }
import ./scenario { Scenario, Skew }
import ./stages { Stage }
import ./traffic { arrivals_a_minute, skewed_chance }
import ./truth { Truth }
import ./unknowns { Unknowns }

part rollout/serving
part rollout/decisions
part rollout/ticks
part rollout/steering
part rollout/schedule
part rollout/advising
part rollout/charts
part rollout/seal

// A rollout opens with a little traffic already measured, so there's always something to look at.
pub const opening_minutes = 3

// After this, there's no more waiting.
pub const window_minutes = 180

// A rollout that's out of time has its canary withdrawn, though nobody decided against it.
pub type Ending = shipped | reverted | out_of_time

// The private fields are a mystery's secret. Other modules get them only through seal.stet.
pub type Rollout {
  pub readonly is_mystery: Bool,
  pub readonly stage: Stage = :first,
  pub readonly ledger: Ledger,
  pub readonly history: List<Snapshot> = [],
  pub readonly unticked: List<Group> = [],
  pub readonly steering: Steering = Steering {},
  pub readonly schedule: Schedule = :off,
  // This is when the stage or the steering last changed, or else the start.
  pub readonly last_change: Checkpoint = Checkpoint { minute: 0, ledger: Ledger() },
  pub readonly decisions: List<Decision> = [],
  pub readonly ending: Ending? = none,
  scenario: Scenario,
  hurt_by_group: List<Int>,
}
  claim @history.size <= window_minutes
  claim if @ending == :out_of_time { @history.size == window_minutes }
  // No minute ran at a later stage than this one.
  claim every snapshot in @history { Int(snapshot.stage) <= Int(@stage) }
  // Each user who has arrived is counted exactly once, and in their own group.
  claim @ledger.total.requests() == @history.size * traffic.users_a_minute
  claim every group: Group {
    @ledger.pair(group).requests() == @history.size * arrivals_a_minute(group)
  }
  // Some group always gets the release, and one that's held back is never unticked as well.
  claim any group: Group { not @steering.held.has(group) }
  claim every group: Group { not (@steering.held.has(group) and @unticked.has(group)) }
  // The last snapshot is never behind the counts or the steering.
  claim if @history.last() is some(latest) {
    identical(latest.overall, compare.overall(@ledger))
      and identical(latest.same_mix, compare.same_mix(@ledger.without(@steering.held), :errors))
  }
  claim @hurt_by_group.size == group_count
  // A user whom the canary hurt is never counted as a success, even if their report was lost.
  claim every group: Group {
    spec canary = @ledger.pair(group).canary
    0 <= @hurt_by_group[Int(group)] <= canary.errors + canary.missing
  }

// The proofs about the reweighting bound the counts, and that leaves no rollout out.
pub proof fn every_rollout_is_within_bounds(rollout: Rollout) {
  claim compare.is_within_bounds(rollout.ledger)
  claim compare.is_within_bounds(rollout.judged())
}

pub fn Rollout.new(scenario: Scenario, is_mystery: Bool = false) -> Rollout {
  claim result.minute() == opening_minutes and not result.is_over()
  claim result.stage == :first and result.unticked.is_empty() and result.steering == Steering {}
  claim result.schedule == :off and result.minutes_in_stage() == opening_minutes
  claim result.is_mystery == is_mystery and result.scenario == scenario

  hurt_by_group = List.filled(group_count, 0)
  var rollout = Rollout { is_mystery, ledger: Ledger(), scenario, hurt_by_group }
  for _ in 0..opening_minutes { rollout.serve_minute() }
  rollout
}

pub fn Rollout.minute(self) -> Int { @history.size }
fn Rollout.now(self) -> Checkpoint { Checkpoint { minute: @history.size, ledger: @ledger } }
pub fn Rollout.is_over(self) -> Bool { @ending is not none }
pub fn Rollout.can_wait(self) -> Bool { not @is_over() and @minute() < window_minutes }
