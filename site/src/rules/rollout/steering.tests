import ../stories { Story }

const broken = Group.phone_asia_slow

fn hidden_bug_at_minute_12() -> Rollout {
  var rollout = Rollout(Story.hidden_bug.scenario())
  for _ in 3..12 { rollout.run_minute() }
  rollout
}

test "a group that's held back keeps its counts, and gets only the old version" {
  var rollout = hidden_bug_at_minute_12()
  before = rollout.ledger.pair(broken)
  rollout.hold_back([broken])
  for _ in 0..4 {
    rollout.run_minute()
    rollout.widen()
  }

  after = rollout.ledger.pair(broken)
  expect after.canary == before.canary and rollout.hurt_by_group.sum() == 17
  expect after.baseline.requests() == before.baseline.requests() + 4 * 2700
  expect rollout.ending == :shipped and rollout.hurt_each_hour_after() == 0
}

test "holding back changes the same mix at once, and leaves its earlier minutes" {
  var rollout = hidden_bug_at_minute_12()
  (overall, same_mix) = (rollout.series(:overall), rollout.series(:same_mix))
  rollout.hold_back([broken])
  expect rollout.advice() is :wait(_) and rollout.series(:overall) == overall
  expect rollout.series(:same_mix)[..11] == same_mix[..11]
  expect rollout.series(:same_mix)[11] != same_mix[11]
  rollout.let_back_in(broken)
  expect rollout.advice() == :revert(:errors_in([broken])) and rollout.series(:same_mix) == same_mix
}

test "a group that's let back in is required, whatever its tick was" {
  var rollout = Rollout(Scenario {})
  rollout.set_required(broken, each(true, false))
  rollout.hold_back([broken])
  rollout.set_required(broken, each(true, false))
  expect not rollout.is_required(broken)
  rollout.let_back_in(broken)
  expect rollout.is_required(broken)
}

test "the last group can't be held back, and nothing is steered after the end" {
  var rollout = Rollout(Scenario {})
  rollout.hold_back([broken])
  rollout.hold_back(Group.all[..11])
  expect rollout.steering.held == [broken]
  rollout.revert()
  rollout.let_back_in(broken)
  rollout.hold_back([:phone_asia_fast])
  rollout.set_balanced(true)
  expect rollout.steering == Steering { held: [broken] }
}
