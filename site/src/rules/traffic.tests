import ./groups { Segment }
import ./scenario { Bug, Outage }

const slow_phones = Segment { device: :phone, connection: :slow }

expect Group.all.sum(arrivals_a_minute) == 30_000

test "no skew changes the canary's share, or leaves a group on one version" (skew: Skew) {
  share = each(0.02, 0.1, 0.25, 0.5)
  expect Group.all.all(group => 0.0 < skewed_chance(skew, group, share) <= 0.9)
  sent = Group.all.sum(group => part_of_users(group) * skewed_chance(skew, group, share))
  expect sent.is_near(share, 1e-9)
}

test "favored users are so many times as likely to get the canary" {
  skew = Skew { users: slow_phones, factor: 6 }
  expect skewed_chance(skew, :phone_asia_slow, 0.02).is_near(0.06, 1e-9)
  expect skewed_chance(skew, :phone_asia_fast, 0.02).is_near(0.01, 1e-9)
}

test "draws have the mean and the spread of a binomial" {
  chance = each(0.01, 0.3, 0.95)
  var rng = random.new(7)
  draws = List.filled_by(4000, _ => F64(draw(edit rng, 100, chance)))
  mean = draws.sum() / 4000.0
  variance = draws.sum(hits => (hits - mean).powi(2)) / 4000.0
  expected_variance = 100.0 * chance * (1.0 - chance)
  expect (mean - 100.0 * chance).abs() < 4.0 * (expected_variance / 4000.0).sqrt()
  expect (variance / expected_variance - 1.0).abs() < 0.1
}

test "a bug shows as errors or as missing reports, and only on the canary" {
  var rng = random.new(7)
  bug = Bug { users: slow_phones, percent: 100 }
  loud = serve(edit rng, Scenario { bug }, :phone_asia_slow, 0.5)
  quiet = serve(edit rng, Scenario { bug: Bug { ..bug, symptom: :crash } }, :phone_asia_slow, 0.5)

  // Each version gets about 1,350 users, of whom the old one would fail about 108.
  for served in [loud, quiet] {
    expect served.measured.requests() == 2700 and served.measured.canary.successes == 0
    expect 1170 < served.hurt < 1310 and 1170 < served.measured.baseline.successes < 1310
  }

  expect loud.measured.canary.missing < 20
  expect 70 < quiet.measured.canary.errors < 150
}

test "a total outage leaves no samples, and hurts nobody" {
  var rng = random.new(7)
  scenario = Scenario { outage: Outage { users: slow_phones, percent: 100 } }
  dark = serve(edit rng, scenario, :phone_asia_slow, 0.5)
  expect (dark.measured.baseline.samples(), dark.measured.canary.samples(), dark.hurt) == (0, 0, 0)
  expect serve(edit rng, scenario, :phone_asia_fast, 0.5).measured.fewest_samples() > 1600
}

// Each version gets about 1,350 users, and 40% of the 99.5% that would be reported are lost too.
test "a partial outage loses about its share of the reports, on both versions" {
  var rng = random.new(7)
  scenario = Scenario { outage: Outage { users: slow_phones, percent: 40 } }
  measured = serve(edit rng, scenario, :phone_asia_slow, 0.5).measured
  for tally in [measured.baseline, measured.canary] {
    expect (F64(tally.missing) / F64(tally.requests())).is_near(0.403, 0.04)
  }
}

// That's 162,000 users, of whom 92% would have succeeded.
const asia_bug = Bug { users: Segment { ..slow_phones, region: :asia }, percent: 10 }
expect hurt_an_hour(Scenario { bug: asia_bug }, Group.all) == 14_904
