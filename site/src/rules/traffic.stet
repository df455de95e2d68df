// Makes up the traffic. Each user sends one request, so a count of requests is a count of users.
import random { Rng }
import ./counts { Pair, Tally }
import ./groups { Group }
import ./scenario { Scenario, Skew }

pub const users_a_minute = 30_000

// Some reports go missing even on a good day.
const usual_loss = 0.005

// However strong the skew, every group keeps some users on the old version to compare with.
const most_on_canary = 0.9

// How many of each group's users arrive in a minute, and how often the old version fails them.
table usual(group: Group) -> (Size, F64) {
  :desktop_americas_fast => (4200, 0.004)
  :desktop_europe_fast   => (3300, 0.005)
  :desktop_asia_fast     => (2400, 0.007)
  :phone_americas_fast   => (4200, 0.009)
  :phone_europe_fast     => (3300, 0.010)
  :phone_asia_fast       => (3600, 0.014)
  :desktop_americas_slow => (900, 0.030)
  :desktop_europe_slow   => (900, 0.035)
  :desktop_asia_slow     => (1200, 0.045)
  :phone_americas_slow   => (1800, 0.055)
  :phone_europe_slow     => (1500, 0.060)
  :phone_asia_slow       => (2700, 0.080)
}

pub fn arrivals_a_minute(group: Group) -> Size { usual(group).0 }
fn part_of_users(group: Group) -> F64 { F64(arrivals_a_minute(group)) / F64(users_a_minute) }
fn usual_error_rate(group: Group) -> F64 { usual(group).1 }

pub fn share_of_users(chosen: [Group]) -> F64 { chosen.sum(part_of_users) }

// A skew changes who gets the canary, while its share of all the users stays the same.
pub fn skewed_chance(skew: Skew, group: Group, share: F64) -> F64 {
  if Group.all.all(other => skew.users.has(other)) { return share }

  favored = share_of_users(skew.users.groups())
  factor = F64(skew.factor)
  favored_chance = min(share * factor / (favored * factor + 1.0 - favored), most_on_canary)
  if skew.users.has(group) {
    favored_chance
  } else {
    (share - favored * favored_chance) / (1.0 - favored)
  }
}

// Draws how many of `tries` come up, if each has this chance.
fn draw(edit rng: Rng, tries: Size, chance: F64) -> Size {
  claim result <= tries
  claim if chance <= 0.0 { result == 0 }
  claim if chance >= 1.0 { result == tries }

  if chance <= 0.0 { return 0 }
  if chance >= 1.0 { return tries }

  // The work grows with the number of hits, so count whichever outcome is rarer.
  if chance > 0.5 { return tries - count_hits(edit rng, tries, 1.0 - chance) }
  count_hits(edit rng, tries, chance)
}

// Jumping from each hit straight to the next is exact, and far quicker than trying each one.
fn count_hits(edit rng: Rng, tries: Size, chance: F64) -> Size {
  claim result <= tries

  miss = (-chance).log1p()
  var hits = 0, left: Int = tries
  loop {
    skipped = ((1.0 - rng.float()).ln() / miss).floor().to_int_clamped(0, left)
    if skipped == left { return hits }
    left -= skipped + 1
    hits += 1
  }
}

// Turns what happened to the users into what the console hears of it.
fn report(edit rng: Rng, worked: Size, failed: Size, crashed: Size, loss: F64) -> Tally {
  claim result.requests() == worked + failed + crashed
  claim result.successes <= worked and result.missing >= crashed
  claim if loss >= 1.0 { result.successes == 0 and result.errors == 0 }

  lost_successes = draw(edit rng, worked, loss)
  lost_errors = draw(edit rng, failed, loss)
  Tally {
    successes: worked - lost_successes,
    errors: failed - lost_errors,
    missing: crashed + lost_successes + lost_errors,
  }
}

// A user is hurt if the canary fails them where the old version would have worked.
pub data Served { measured: Pair, hurt: Size }

// Serves one minute of a group's users, each of whom has this chance of getting the canary.
pub fn serve(edit rng: Rng, scenario: Scenario, group: Group, canary_chance: F64) -> Served {
  // Each user who arrives is counted once: on one version, and with one outcome.
  claim result.measured.requests() == arrivals_a_minute(group)

  // Nobody who was hurt is counted as a success.
  claim result.hurt <= result.measured.canary.errors + result.measured.canary.missing
  claim if scenario.bug.percent == 0 or not scenario.bug.users.has(group) { result.hurt == 0 }

  // Where no report gets through, nothing is counted as a success.
  claim if scenario.outage.percent == 100 and scenario.outage.users.has(group) {
    result.measured.baseline.successes == 0 and result.measured.canary.successes == 0
  }

  claim if canary_chance <= 0.0 { result.measured.canary.requests() == 0 and result.hurt == 0 }

  users = arrivals_a_minute(group)
  on_canary = draw(edit rng, users, canary_chance)
  on_baseline = users - on_canary
  loss = 1.0 - (1.0 - usual_loss) * (1.0 - scenario.outage.chance(group))

  baseline_failed = draw(edit rng, on_baseline, usual_error_rate(group))
  baseline = report(edit rng, on_baseline - baseline_failed, baseline_failed, 0, loss)

  failed_anyway = draw(edit rng, on_canary, usual_error_rate(group))
  hurt = draw(edit rng, on_canary - failed_anyway, scenario.bug.chance(group))
  worked = on_canary - failed_anyway - hurt
  canary = match scenario.bug.symptom {
    :error => report(edit rng, worked, failed_anyway + hurt, 0, loss)
    :crash => report(edit rng, worked, failed_anyway, hurt, loss)
  }

  Served { measured: Pair { baseline, canary }, hurt }
}

// How many users the bug would hurt in a typical hour, once these groups have the new version.
pub fn hurt_an_hour(scenario: Scenario, released_to: [Group]) -> Int {
  expected = released_to.sum(group => {
    F64(60 * arrivals_a_minute(group)) * (1.0 - usual_error_rate(group))
      * scenario.bug.chance(group)
  })

  expected.round().to_int() else panic("it's finite")
}
