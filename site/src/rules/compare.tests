fn failing(failed: Size, out_of: Size) -> Tally {
  Tally { successes: out_of - failed, errors: failed }
}

// Desktops are three quarters of all the traffic, and nine tenths of the canary's.
fn skewed_ledger() -> Ledger {
  var ledger = Ledger()
  ledger.record(:desktop_europe_fast, Pair {
    baseline: failing(210, 21_000),
    canary: failing(180, 9000),
  })

  ledger.record(:phone_asia_slow, Pair {
    baseline: failing(1800, 9000),
    canary: failing(300, 1000),
  })

  ledger
}

test "a canary that's worse in every group can look better overall" {
  found = overall(skewed_ledger()) else panic("both were measured")
  expect found.baseline.is_near(0.067, 1e-9) and found.canary.is_near(0.048, 1e-9)
  expect found.reading() == :better
}

test "at the same mix, that canary is clearly worse" {
  found = same_mix(skewed_ledger(), :errors) else panic("both were measured")
  expect found.baseline.is_near(0.75 * 0.01 + 0.25 * 0.2, 1e-9)
  expect found.canary.is_near(0.75 * 0.02 + 0.25 * 0.3, 1e-9)
  expect found.margin.to_fixed(4) == "0.0139"
  expect found.reading() == :worse
}

// The proof allows for rounding, but there's none here.
test "equal rates give no gap at all, under any skew or loss" (
  groups: [(u8, u8, u8, u8, u16); 12],
) {
  var ledger = Ledger()
  for at, (failed, worked, on_baseline, on_canary, missing) in groups {
    ledger.record(Group.all[at], Pair {
      baseline: Tally { successes: Int(worked) * on_baseline, errors: Int(failed) * on_baseline },
      canary: Tally {
        successes: Int(worked) * on_canary,
        errors: Int(failed) * on_canary,
        missing,
      },
    })
  }

  if same_mix(ledger, :errors) is some(found) {
    expect found.gap() == 0.0 and found.reading() == :unclear
  }
}

test "a group with no canary samples is left out of the mix for both versions" {
  var ledger = skewed_ledger()
  ledger.record(:phone_asia_fast, Pair {
    baseline: failing(0, 9000),
    canary: Tally { missing: 500 },
  })

  expect weight(ledger, :phone_asia_fast) == 0.0
  expect same_mix(ledger, :errors) == same_mix(skewed_ledger(), :errors)
}

test "missing reports have a rate of their own, and stay out of the error rate" {
  pair = Pair { baseline: failing(1, 100), canary: Tally { successes: 15, errors: 5, missing: 80 } }
  expect errors(pair)?.canary == 0.25
  expect missing_reports(pair)?.canary == 0.8
}

// Rates near a half have the widest margins, so the proved gaps can't be a point smaller.
test "at worst, each stage's samples need a gap of 18, 8, 5 and 4 points" {
  (count, points) = each((200, 18), (1000, 8), (3000, 5), (6000, 4))
  gap = each(points - 1, points)
  (low, high) = (count * (100 - gap) / 200, count * (100 + gap) / 200)
  expected = if gap == points { Reading.worse } else { :unclear }
  loud = Pair { baseline: failing(low, count), canary: failing(high, count) }
  quiet = Pair {
    baseline: Tally { successes: count - low, missing: low },
    canary: Tally { successes: count - high, missing: high },
  }

  expect errors(loud)?.reading() == expected and missing_reports(quiet)?.reading() == expected
}

test "a handful of samples is clear neither way" {
  canary = each(failing(1, 1), failing(2, 2), failing(0, 20))
  expect errors(Pair { baseline: failing(500, 10_000), canary })?.reading() == :unclear
}

expect overall(Ledger()) is none and same_mix(Ledger(), :errors) is none

// The exact chance of each number of hits, from 0 to `count`.
fn binomial(count: Size, rate: F64) -> List<F64> {
  var chances: List<F64> = [(1.0 - rate).powi(count)]
  for hits in 0..count {
    chances.push(chances[hits] * F64(count - hits) / F64(hits + 1) * rate / (1.0 - rate))
  }

  chances
}

fn losing(lost: Size, out_of: Size) -> Tally { Tally { successes: out_of - lost, missing: lost } }

// Both versions have the same true rate, and one of them has a small sample. A count below 20
// moves in steps too coarse for a margin to fit closely.
test "at any rate, luck alone seldom makes either version look clearly worse" {
  count = each(1, 2, 3, 4, 5, 8, 12, 20, 35, 60, 100, 150)
  for percent in 1..100 {
    var worse = [0.0; 4]
    for hits, chance in binomial(count, F64(percent) / 100.0) {
      (small, large) = (failing(hits, count), failing(percent * 1000, 100_000))
      (quiet_small, quiet_large) = (losing(hits, count), losing(percent * 1000, 100_000))
      comparisons = [
        errors(Pair { baseline: large, canary: small }),
        errors(Pair { baseline: small, canary: large }),
        missing_reports(Pair { baseline: quiet_large, canary: quiet_small }),
        missing_reports(Pair { baseline: quiet_small, canary: quiet_large }),
      ]
      for at, found in comparisons {
        if found?.reading() == :worse { worse[at] += chance }
      }
    }

    one_in = if count < 20 { 300.0 } else { 1000.0 }
    expect worse.all(chance => chance < 1.0 / one_in)
  }
}
