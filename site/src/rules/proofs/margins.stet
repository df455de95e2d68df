// What "clearly worse" is proved to mean. It's stated in whole numbers, so that no slip in the
// statistics can excuse a broken canary or frame a healthy one.
part of compare

// With this many of each version, a gap of this many percentage points is always clear.
pub spec fn is_beyond_luck(count: Int, points: Int) -> Bool {
  (count >= 200 and points == 18)
    or (count >= 1000 and points == 8)
    or (count >= 3000 and points == 5)
    or (count >= 6000 and points == 4)
}

// As exact fractions, the first is at least so many percentage points above the second.
spec fn is_ahead_by(points: Int, high: Int, high_of: Int, low: Int, low_of: Int) -> Bool {
  100 * high * low_of >= (100 * low + points * low_of) * high_of
}

pub spec fn errors_are_up_by(points: Int, pair: Pair) -> Bool {
  (canary, baseline) = (pair.canary, pair.baseline)
  is_ahead_by(points, canary.errors, canary.samples(), baseline.errors, baseline.samples())
}

pub spec fn missing_reports_are_up_by(points: Int, pair: Pair) -> Bool {
  (canary, baseline) = (pair.canary, pair.baseline)
  is_ahead_by(points, canary.missing, canary.requests(), baseline.missing, baseline.requests())
}

pub proof fn a_wide_gap_in_errors_is_clearly_worse(pair: Pair, points: Int) {
  require pair.requests() <= most_requests
  require is_beyond_luck(pair.fewest_samples(), points) and errors_are_up_by(points, pair)
  claim errors(pair)?.reading() == :worse

  spec (canary, baseline) = (pair.canary, pair.baseline)
  a_wide_gap_is_clear(points, canary.errors, canary.samples(), baseline.errors, baseline.samples())
}

// This counts requests and not samples, so it covers a canary that never reports at all.
pub proof fn a_wide_gap_in_missing_reports_is_clearly_worse(pair: Pair, points: Int) {
  require pair.requests() <= most_requests
  require is_beyond_luck(min(pair.baseline.requests(), pair.canary.requests()), points)
  require missing_reports_are_up_by(points, pair)
  claim missing_reports(pair)?.reading() == :worse

  spec (canary, baseline) = (pair.canary, pair.baseline)
  a_wide_gap_is_clear(
    points,
    canary.missing,
    canary.requests(),
    baseline.missing,
    baseline.requests(),
  )
}

// Where the old version loses at most 1% of its reports, a canary that loses 2% stands out.
pub proof fn a_small_crash_is_clear_without_an_outage(pair: Pair) {
  require pair.baseline.requests() >= 6000 and pair.canary.requests() >= 6000
  require pair.requests() <= most_requests
  require 100 * pair.baseline.missing <= pair.baseline.requests()
  require 50 * pair.canary.missing >= pair.canary.requests()
  claim missing_reports(pair)?.reading() == :worse

  spec (canary, baseline) = (pair.canary, pair.baseline)
  fractions_keep_their_order(baseline.missing, baseline.requests(), 1, 100)
  fractions_keep_their_order(1, 50, canary.missing, canary.requests())
  if missing_rate(baseline) is some(low) and missing_rate(canary) is some(high) {
    // A small rate has a small variance, which is just what an outage takes away.
    a_doubled_small_rate_is_clear(low, high)
  }
}

proof fn a_doubled_small_rate_is_clear(low: Estimate, high: Estimate) {
  require 0.0 <= low.rate <= 0.01001 and 0.01999 <= high.rate <= 1.0
  require low.count >= 6000 and 0.0 <= low.spread <= low.rate + 0.0004
  require high.count >= 6000 and 0.0 <= high.spread <= high.rate + 0.0004
  claim Comparison(low, high).reading() == :worse

  // As the canary's rate rises, the margin grows more slowly than the gap.
  spec margin = Comparison(low, high).margin
  prove if high.rate <= 0.023 { margin <= 0.0099 }
  prove if high.rate <= 0.04 { margin <= 0.0129 }
  prove if high.rate <= 0.1 { margin <= 0.021 }
  prove margin <= 0.07
}

// A canary that's no worse shows no gap beyond rounding, so it isn't even suspected.
pub proof fn a_canary_that_is_no_worse_is_never_blamed(pair: Pair) {
  require pair.requests() <= most_requests

  spec (canary, baseline) = (pair.canary, pair.baseline)
  claim if errors(pair) is some(found) and fails_no_more_often(canary, baseline) {
    is_well_inside_margin(found)
  }

  claim if missing_reports(pair) is some(found) and loses_no_more_often(canary, baseline) {
    is_well_inside_margin(found)
  }

  no_gap_is_never_clear(canary.errors, canary.samples(), baseline.errors, baseline.samples())
  no_gap_is_never_clear(canary.missing, canary.requests(), baseline.missing, baseline.requests())
}

pub spec fn loses_no_more_often(one: Tally, other: Tally) -> Bool {
  one.missing * other.requests() <= other.missing * one.requests()
}

pub spec fn is_well_inside_margin(found: Comparison) -> Bool {
  1e-13 <= found.margin <= 10.0 and -1.0 <= found.gap() <= 1e-14
}

proof fn no_gap_is_never_clear(low: Int, low_of: Int, high: Int, high_of: Int) {
  require 0 <= low <= low_of <= most_requests and 0 <= high <= high_of <= most_requests
  claim if estimate(low, low_of) is some(canary) and estimate(high, high_of) is some(baseline) {
    if low * high_of <= high * low_of { is_well_inside_margin(Comparison(baseline, canary)) }
  }

  if estimate(low, low_of) is some(canary) and estimate(high, high_of) is some(baseline) {
    if low * high_of <= high * low_of { fractions_keep_their_order(low, low_of, high, high_of) }
  }
}

proof fn a_wide_gap_is_clear(points: Int, high: Int, high_of: Int, low: Int, low_of: Int) {
  require 0 <= low <= low_of <= most_requests and 0 <= high <= high_of <= most_requests
  require is_beyond_luck(min(low_of, high_of), points)
  require is_ahead_by(points, high, high_of, low, low_of)
  claim estimate(low, low_of) is some(baseline)
    and estimate(high, high_of) is some(canary)
    and Comparison(baseline, canary).reading() == :worse

  // The gap survives rounding, and the margin is below it.
  rates_keep_their_gap(points, high, high_of, low, low_of)
  if estimate(low, low_of) is some(baseline) and estimate(high, high_of) is some(canary) {
    the_margin_is_below_a_wide_gap(points, baseline, canary)
  }
}

// A spread is widest at a rate of one half, where it's a quarter.
proof fn the_margin_is_below_a_wide_gap(points: Int, baseline: Estimate, canary: Estimate) {
  require 0.0 <= baseline.spread <= 0.25001 and 0.0 <= canary.spread <= 0.25001
  require is_beyond_luck(min(baseline.count, canary.count), points)
  require 0.0 <= baseline.rate <= 1.001 and 0.0 <= canary.rate <= 1.001
  require canary.rate - baseline.rate >= F64(points) / 100.0 - 1e-9
  claim Comparison(baseline, canary).reading() == :worse

  spec (count, margin) = (min(baseline.count, canary.count), Comparison(baseline, canary).margin)
  prove 0.0 <= margin <= 0.176
  prove if count >= 1000 { margin <= 0.079 }
  prove if count >= 3000 { margin <= 0.046 }
  prove if count >= 6000 { margin <= 0.033 }
}

proof fn rates_keep_their_gap(points: Int, high: Int, high_of: Int, low: Int, low_of: Int) {
  require 0 <= low <= low_of <= most_requests and 0 <= high <= high_of <= most_requests
  require low_of > 0 and high_of > 0 and 0 <= points <= 100
  require is_ahead_by(points, high, high_of, low, low_of)
  claim F64(high) / F64(high_of) - F64(low) / F64(low_of) >= F64(points) / 100.0 - 1e-9

  // This is the lower rate plus the points, as one fraction.
  spec (raised, raised_of) = (100 * low + points * low_of, 100 * low_of)
  fractions_keep_their_order(raised, raised_of, high, high_of)
}
