import ./counts { Tally }
import ./fixtures { ledger_with }

const odd_one = Group.phone_asia_slow

test "the first stage needs exactly 200 samples of each version" {
  short = Advice.wait(:too_few_in([odd_one]))
  expect advise(ledger_with([odd_one], canary: Tally { successes: 199 }), :first, []) == short
  expect advise(ledger_with([odd_one], baseline: Tally { successes: 199 }), :first, []) == short
  expect advise(ledger_with([odd_one], canary: Tally { successes: 199, errors: 1 }), :first, [])
    == :widen
  expect advise(ledger_with([odd_one], canary: Tally { successes: 199, errors: 1 }), :second, [])
    == short
}

test "missing reports never make up the samples" {
  blackout = Tally { successes: 199, missing: 50_000 }
  expect advise(ledger_with([odd_one], baseline: blackout, canary: blackout), :first, [])
    == :wait(:too_few_in([odd_one]))
}

test "unticking a group excuses its samples, but not its errors" {
  expect advise(ledger_with([odd_one], canary: Tally {}), :first, [odd_one]) == :widen
  expect advise(ledger_with([odd_one], canary: Tally {}), :first, [:phone_asia_fast]) is :wait(_)
  broken = ledger_with([odd_one], canary: Tally { successes: 20, errors: 20 })
  expect advise(broken, :first, [odd_one]) == :revert(:worse_in(:errors, [odd_one]))
}

test "a canary whose reports go missing is reverted, though it reports no errors" {
  ledger = ledger_with([odd_one], canary: Tally { successes: 900, missing: 100 })
  expect advise(ledger, :first, []) == :revert(:worse_in(:missing_reports, [odd_one]))
}

// One run in 135 loses all 22, and the page looks at 12 groups every minute.
test "a short run of lost reports, under an outage, isn't taken for a crash" {
  ledger = ledger_with(
    [odd_one],
    baseline: Tally { successes: 1000, missing: 4000 },
    canary: Tally { missing: 22 },
  )
  expect advise(ledger, :first, []) == :wait(:too_few_in([odd_one]))
}

test "a small rise in every group adds up to a revert" {
  ledger = ledger_with(Group.all, canary: Tally { successes: 9870, errors: 130 })
  expect advise(ledger, :first, []) == :revert(:at_same_mix(:errors))
}

test "advice to revert names single groups before the same mix, and errors before missing reports" {
  crashing = Tally { successes: 900, missing: 100 }
  failing = Tally { successes: 900, errors: 100 }
  earlier = Group.desktop_americas_fast

  // Every group is a little worse in both ways, which is clear only at the same mix.
  var ledger = ledger_with(Group.all, canary: Tally { successes: 9862, errors: 130, missing: 8 })
  expect compare.same_mix(ledger, :missing_reports)?.reading() == :worse
  expect advise(ledger, :first, []) == :revert(:at_same_mix(:errors))
  ledger.record(earlier, Pair { canary: crashing })
  expect advise(ledger, :first, []) == :revert(:worse_in(:missing_reports, [earlier]))
  ledger.record(odd_one, Pair { canary: failing })
  expect advise(ledger, :first, []) == :revert(:worse_in(:errors, [odd_one]))
}

// This states the harm in whole numbers, without the statistics that the advice rests on.
test "a canary that fails a fifth more of a group's users is never widened" (
  stage: Stage,
  successes: u16,
  errors: u8,
  canary_samples: u16,
  missing: u16,
) {
  samples = Int(successes) + errors + 1
  canary_errors = (Int(canary_samples) * (5 * Int(errors) + samples)).ceil_div(5 * samples)
  if canary_errors > canary_samples { return }
  baseline = Tally { successes: samples - errors, errors, missing }
  canary = Tally { successes: canary_samples - canary_errors, errors: canary_errors }
  expect advise(ledger_with([odd_one], baseline: baseline, canary: canary), stage, []) is not :widen
}

test "a group that's nearly clearly worse is waited on" {
  ledger = ledger_with([odd_one], canary: Tally { successes: 974, errors: 26 })
  expect advise(ledger, :first, []) == :wait(:suspect_in(:errors, [odd_one]))
}

// The gap is 3 points, and its margin 3.2.
test "a group that's nearly clearly losing reports is waited on" {
  canary = Tally { successes: 2820, missing: 3180 }
  ledger =
    ledger_with([odd_one], baseline: Tally { successes: 3000, missing: 3000 }, canary: canary)
  expect advise(ledger, :first, []) == :wait(:suspect_in(:missing_reports, [odd_one]))
}

type Small = Int where 0 <= it <= 40

table severity(advised: Advice) -> Int {
  :widen     => 0
  :wait(_)   => 1
  :revert(_) => 2
}

// The same requests go wrong in both ledgers, as errors in one and as missing reports in the other.
// They have so many samples that neither has to wait for more.
test "a rise in missing reports gets the same advice as that rise in errors" (
  usual_percent: Small,
  rise_everywhere: Small,
  rise_in_one: Small,
  unlucky: Group,
  stage: Stage,
) {
  var loud = Ledger(), quiet = Ledger()
  for group in Group.all {
    usual = 10_000 * usual_percent
    raised = usual + 20 * rise_everywhere + if group == unlucky { 60 * rise_in_one } else { 0 }
    loud.record(group, Pair {
      baseline: Tally { successes: 1_000_000 - usual, errors: usual },
      canary: Tally { successes: 1_000_000 - raised, errors: raised },
    })

    quiet.record(group, Pair {
      baseline: Tally { successes: 1_000_000 - usual, missing: usual },
      canary: Tally { successes: 1_000_000 - raised, missing: raised },
    })
  }

  expect severity(advise(quiet, stage, [])) == severity(advise(loud, stage, []))
}

test "equal rates aren't enough while a large rise can't be ruled out" {
  noisy = Tally { successes: 160, errors: 40 }
  expect advise(ledger_with(Group.all, baseline: noisy, canary: noisy), :first, [])
    == :wait(:could_be_worse)
}

test "with nothing measured, even unticking every group doesn't widen" {
  expect advise(Ledger(), :first, Group.all) == :wait(:could_be_worse)
}

test "an unticked group is named as the holdup only while it's short of samples" {
  thin = Tally { successes: 100, errors: 99, missing: 9801 }
  enough = Tally { successes: 100, errors: 100, missing: 9800 }
  expect advise(ledger_with([odd_one], baseline: thin, canary: thin), :first, [odd_one])
    == :wait(:margin_kept_wide_by(odd_one))
  expect advise(ledger_with([odd_one], baseline: thin, canary: thin), :first, [])
    == :wait(:too_few_in([odd_one]))
  expect advise(ledger_with([odd_one], baseline: enough, canary: enough), :first, [odd_one])
    == :wait(:could_be_worse)
}

// With 10 samples it has the widest margin, but a twentieth of the weight. With none it's left out.
test "an unticked group isn't named if another adds more to the margin" {
  thin = each(Tally { successes: 8, errors: 2 }, Tally { missing: 5000 })
  var ledger = Ledger()
  for group in Group.all {
    tally = if group == odd_one { thin } else { Tally { successes: 160, errors: 40 } }
    ledger.record(group, Pair { baseline: tally, canary: tally })
  }

  expect advise(ledger, :first, [odd_one]) == :wait(:could_be_worse)
}
