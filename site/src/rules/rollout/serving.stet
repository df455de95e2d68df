// Serves a minute of traffic, and counts it.
part of rollout

// This ignores the schedule, as a replay does. For the engineer's own minutes, see schedule.stet.
pub fn Rollout.serve_minute(edit self) {
  claim if old @can_wait() { @minute() == old @minute() + 1 } else { identical(self, old self) }
  claim if old @can_wait() { @minutes_in_stage() == old @minutes_in_stage() + 1 }

  // Time passing makes none of the engineer's decisions.
  claim @stage == old @stage and @unticked == old @unticked and @ending == old @ending
  claim @steering == old @steering and @decisions == old @decisions and @schedule == old @schedule
  claim @is_mystery == old @is_mystery and @scenario == old @scenario

  // A group that's held back gets no canary request, and nobody in it is hurt.
  claim every group: Group {
    if @is_held(group) {
      @ledger.pair(group).canary == old @ledger.pair(group).canary
        and @hurt_by_group[Int(group)] == old @hurt_by_group[Int(group)]
    }
  }

  if not @can_wait() { return }

  // Each minute has its own generator, so the same decisions always meet the same traffic.
  var rng = random.stream(@scenario.seed, @minute())
  for at, group in Group.all {
    invariant @ledger.total.requests()
      == old @ledger.total.requests() + Group.all[..at].sum(arrivals_a_minute)
    invariant every other: Group {
      spec arrived = if Int(other) < at { arrivals_a_minute(other) } else { 0 }
      @ledger.pair(other).requests() == old @ledger.pair(other).requests() + arrived
    }

    chance = @steering.canary_chance(@scenario.skew, group, @stage.percent)
    served = traffic.serve(edit rng, @scenario, group, chance)
    @ledger.record(group, served.measured)
    @hurt_by_group[Int(group)] += served.hurt
  }

  @history.push(Snapshot(@stage, @ledger, @steering))
}
