import ./groups { Segment }
import ./scenario { Bug, Outage }

const slow_phones = Segment { device: :phone, connection: :slow }

expect Group.all.sum(arrivals_a_minute) == 30_000

test "no skew changes the canary's share, or leaves a group on one version" (skew: Skew) {
  share = each(0.02, 0.1, 0.25, 0.5)
  expect Group.all.all(group => 0.0 < skewed_chance(skew, group, share) <= 0.9)
  sent = Group.all.sum(group => part_of_users(group) * skewed_chance(skew, group, share))
  expect sent.is_near(share, 1e-9)
}

test "favored users are so many times as likely to get the canary" {
  skew = Skew { users: slow_phones, factor: 6 }
  expect skewed_chance(skew, :phone_asia_slow, 0.02).is_near(0.06, 1e-9)
  expect skewed_chance(skew, :phone_asia_fast, 0.02).is_near(0.01, 1e-9)
}

test "draws have the mean and the spread of a binomial" {
  chance = each(0.01, 0.3, 0.95)
  var rng = random.new(7)
  draws = List.filled_by(4000, _ => F64(draw(edit rng, 100, chance)))
  mean = draws.sum() / 4000.0
  variance = draws.sum(hits => (hits - mean).powi(2)) / 4000.0
  expected_variance = 100.0 * chance * (1.0 - chance)
  expect (mean - 100.0 * chance).abs() < 4.0 * (expected_variance / 4000.0).sqrt()
  expect (variance / expected_variance - 1.0).abs() < 0.1
}

test "a bug shows as errors or as silence, and only on the canary" {
  var rng = random.new(7)
  bug = Bug { users: slow_phones, percent: 100 }
  loud = serve(edit rng, Scenario { bug }, Steering {}, :phone_asia_slow, 50)
  quiet = serve(
    edit rng,
    Scenario { bug: Bug { ..bug, symptom: :crash } },
    Steering {},
    :phone_asia_slow,
    50,
  )

  // Each version gets about 1,350 users, of whom the old one would fail about 108.
  for served in [loud, quiet] {
    expect served.measured.requests() == 2700 and served.measured.canary.successes == 0
    expect 1170 < served.hurt < 1310 and 1170 < served.measured.baseline.successes < 1310
  }

  expect loud.measured.canary.missing < 20
  expect 70 < quiet.measured.canary.errors < 150
}

test "a total outage leaves no samples, and hurts nobody" {
  var rng = random.new(7)
  scenario = Scenario { outage: Outage { users: slow_phones, percent: 100 } }
  dark = serve(edit rng, scenario, Steering {}, :phone_asia_slow, 50)
  expect (dark.measured.baseline.samples(), dark.measured.canary.samples(), dark.hurt) == (0, 0, 0)
  expect serve(edit rng, scenario, Steering {}, :phone_asia_fast, 50).measured.fewest_samples()
    > 1600
}

// That's 162,000 users, of whom 92% would have succeeded.
const asia_bug = Bug { users: Segment { ..slow_phones, region: :asia }, percent: 10 }
expect hurt_an_hour(Scenario { bug: asia_bug }, Group.all) == 14_904

test "holding groups back changes no other's chance" (skew: Skew, held: List<Group>, group: Group) {
  expected = if held.has(group) { 0.0 } else { skewed_chance(skew, group, 0.1) }
  expect canary_chance(skew, Steering { held }, group, 10) == expected
}

fn balanced_users(held: [Group], percent: Int, skew: Skew = Skew {}) -> List<F64> {
  steered = Steering { held, is_balanced: true }
  Group.all.map(
    group => canary_chance(skew, steered, group, percent) * F64(arrivals_a_minute(group))
  )
}

test "a balanced canary has as many users of each group as it can, under any skew" (skew: Skew) {
  expect balanced_users([], 2, skew).all(users => users.is_near(50.0, 1e-9))
  expect balanced_users([], 25, skew).map(users => users.to_fixed(2)).join(" ")
    == "666.67 666.67 666.67 666.67 666.67 666.67 450.00 450.00 600.00 666.67 666.67 666.67"
  eleven = balanced_users([:phone_asia_slow], 2, skew)
  expect eleven[..11].all(users => users.is_near(546.0 / 11.0, 1e-9)) and eleven[11] == 0.0
}

test "whoever is held back, balancing keeps the share, and only a full group has fewer" {
  percent = each(2, 10, 25, 50)
  for choice in 0..4095 {
    held = Group.all.filter(group => (choice >> Int(group)) % 2 == 1)
    sharing = Group.all.filter(group => not held.has(group))
    users = balanced_users(held, percent)
    most = users.max() else panic("there are groups")
    expect users.sum().is_near(F64(percent * sharing.sum(arrivals_a_minute)) / 100.0, 1e-6)
    expect sharing.all(
      group => users[Int(group)].is_near(min(most, F64(arrivals_a_minute(group)) / 2.0), 1e-9)
    )
  }
}
