import ./counts { Tally }
import ./fixtures { ledger_with }

test rounded_up {
  -0.02   => 0
  0.0     => 0
  0.00001 => 1
  0.05201 => 53
  0.25    => 250
  1.3     => 1000
}

// The margin is 3.5 × √(2 × 0.25 / 8,000), or 2.77 points.
test "under a 50% outage, 2.8 points could be a crash of 5.6%" {
  half = Tally { successes: 4000, missing: 4000 }
  found = Unknowns(ledger_with([:phone_asia_fast], baseline: half, canary: half), :first, [])
  expect found.crash == WorstCase { group: :phone_asia_fast, tenths: 56 }
}

// That's 2 + 2.77 points, over a half. Over the canary's 48%, it would be 10.0%.
test "a crash is scaled by the old version's reports, and not the canary's" {
  baseline = Tally { successes: 4000, missing: 4000 }
  ledger = ledger_with([:phone_asia_fast], baseline: baseline, canary: Tally {
    successes: 3840,
    missing: 4160,
  })

  expect Unknowns(ledger, :first, []).crash?.tenths == 96
}

test "a tie goes to the earlier group" {
  thin = Tally { successes: 200 }
  found = Unknowns(
    ledger_with([:phone_asia_slow, :phone_europe_fast], baseline: thin, canary: thin),
    :first,
    [],
  )
  expect found.rise?.group == :phone_europe_fast and found.crash?.group == :phone_europe_fast
}

test "an unticked group is in the figures once it has this stage's samples, and unchecked until then" {
  (samples, stage, is_checked) =
    each((200, Stage.first, true), (199, Stage.first, false), (200, Stage.second, false))
  odd = Group.phone_asia_slow
  found = Unknowns(ledger_with([odd], canary: Tally { successes: Size(samples) }), stage, [odd])
  expect (found.rise?.group == odd) == is_checked and (found.crash?.group == odd) == is_checked
  expect found.unchecked.is_empty() == is_checked
}

test "there are no figures if no group has its samples" {
  thin = Tally { successes: 199 }
  expect Unknowns(
    ledger_with(Group.all, baseline: thin, canary: thin),
    :first,
    Group.all.reversed(),
  ) == Unknowns { rise: none, crash: none, unchecked: Group.all }
}
