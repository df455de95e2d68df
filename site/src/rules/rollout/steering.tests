import ../stories { Story }

const broken = Group.phone_asia_slow

fn hidden_bug_at_minute_12() -> Rollout {
  var rollout = Rollout(Story.hidden_bug.scenario())
  for _ in 3..12 { rollout.serve_minute() }
  rollout
}

test "a group that's held back keeps its counts, and gets only the old version" {
  var rollout = hidden_bug_at_minute_12()
  before = rollout.ledger.pair(broken)
  rollout.hold_back([broken])
  for _ in 0..4 {
    rollout.serve_minute()
    rollout.widen()
  }

  after = rollout.ledger.pair(broken)
  expect after.canary == before.canary and rollout.hurt_by_group.sum() == 17
  expect after.baseline.requests() == before.baseline.requests() + 4 * 2700
  expect rollout.ending == :shipped and rollout.hurt_each_hour_after() == 0
}

test "holding back changes the same mix at once, and leaves its earlier minutes" {
  var rollout = hidden_bug_at_minute_12()
  (overall, same_mix) = (rollout.series(:overall), rollout.series(:same_mix))
  rollout.hold_back([broken])
  expect rollout.advice() is :wait(_) and rollout.series(:overall) == overall
  expect rollout.series(:same_mix)[..11] == same_mix[..11]
  expect rollout.series(:same_mix)[11] != same_mix[11]
  rollout.let_back_in(broken)
  expect rollout.advice() == :revert(:worse_in(:errors, [broken]))
    and rollout.series(:same_mix) == same_mix
}

test "a group that's let back in is required, whatever its tick was" {
  var rollout = Rollout(Scenario {})
  rollout.set_required(broken, each(true, false))
  rollout.hold_back([broken])
  rollout.set_required(broken, each(true, false))
  expect not rollout.is_required(broken)
  rollout.let_back_in(broken)
  expect rollout.is_required(broken)
}

test "the last group can't be held back, and nothing is steered after the end" {
  var rollout = Rollout(Scenario {})
  rollout.hold_back([broken])
  rollout.hold_back(Group.all[..11])
  expect rollout.steering.held == [broken]
  rollout.revert()
  rollout.let_back_in(broken)
  rollout.hold_back([:phone_asia_fast])
  rollout.set_balanced(true)
  expect rollout.steering == Steering { held: [broken] }
}

test "holding groups back changes no other's chance" (skew: Skew, held: List<Group>, group: Group) {
  expected = if held.has(group) { 0.0 } else { skewed_chance(skew, group, 0.1) }
  expect Steering { held }.canary_chance(skew, group, 10) == expected
}

fn balanced_users(held: [Group], percent: Int, skew: Skew = Skew {}) -> List<F64> {
  steered = Steering { held, is_balanced: true }
  Group.all.map(
    group => steered.canary_chance(skew, group, percent) * F64(arrivals_a_minute(group))
  )
}

test "a balanced canary has as many users of each group as it can, under any skew" (skew: Skew) {
  expect balanced_users([], 2, skew).all(users => users.is_near(50.0, 1e-9))
  expect balanced_users([], 25, skew).map(users => users.to_fixed(2)).join(" ")
    == "666.67 666.67 666.67 666.67 666.67 666.67 450.00 450.00 600.00 666.67 666.67 666.67"
  eleven = balanced_users([:phone_asia_slow], 2, skew)
  expect eleven[..11].all(users => users.is_near(546.0 / 11.0, 1e-9)) and eleven[11] == 0.0
}

test "whoever is held back, balancing keeps the share, and only a full group has fewer" {
  percent = each(2, 10, 25, 50)
  for choice in 0..4095 {
    held = Group.all.filter(group => (choice >> Int(group)) % 2 == 1)
    sharing = Group.all.filter(group => not held.has(group))
    users = balanced_users(held, percent)
    most = users.max() else panic("there are groups")
    expect users.sum().is_near(F64(percent * sharing.sum(arrivals_a_minute)) / 100.0, 1e-6)
    expect sharing.all(
      group => users[Int(group)].is_near(min(most, F64(arrivals_a_minute(group)) / 2.0), 1e-9)
    )
  }
}
