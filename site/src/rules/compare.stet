// Compares the two versions: within one group, over all traffic, and at the same mix of users.
import ./counts { Ledger, Pair, Tally, Version }
import ./groups { Group, group_count }

part proofs/margins
part proofs/reweighting

// A margin is this many standard errors. The usual two would raise a false alarm in most rollouts,
// since 26 comparisons are looked at every minute.
pub const standard_errors = 3.5

// A rate from 0 to 1, out of so many requests. The spread is the variance of one of them.
pub data Estimate { rate: F64, spread: F64, count: Int }

fn estimate(hits: Int, out_of: Int) -> Estimate? {
  require 0 <= hits <= out_of

  // The proofs of what's clearly worse rest on these bounds.
  claim if result is some(found) { 0.0 <= found.spread <= 0.25001 }
  claim if result is some(found) and out_of <= most_requests { found.spread >= 1e-15 }
  claim if result is some(found) and out_of >= 6000 { found.spread <= found.rate + 0.00036 }

  if out_of == 0 { return none }

  // Without two imagined hits and two misses, a few clean samples would look like certainty.
  smoothed = (F64(hits) + 2.0) / (F64(out_of) + 4.0)
  prove 0.0 <= F64(hits) <= F64(out_of)
  prove F64(hits) + 2.0 <= F64(out_of) + 4.0
  prove 0.0 <= smoothed <= 1.0
  prove (smoothed - 0.5) * (smoothed - 0.5) >= 0.0
  prove smoothed * (1.0 - smoothed) + (smoothed - 0.5) * (smoothed - 0.5) <= 0.250001
  prove if out_of <= most_requests { 1e-7 <= smoothed <= 1.0 - 1e-7 }
  prove if out_of >= 6000 { smoothed <= F64(hits) / F64(out_of) + 0.00035 }
  Estimate { rate: F64(hits) / F64(out_of), spread: smoothed * (1.0 - smoothed), count: out_of }
}

// The luck that takes a small sample's rate toward 0 or 1 shrinks its spread too. So the smaller
// of two samples is never taken to be steadier than the larger.
fn Estimate.variance_beside(self, other: Estimate) -> F64 {
  spread = if @count < other.count { max(@spread, other.spread) } else { @spread }
  spread / F64(@count)
}

pub fn error_rate(tally: Tally) -> Estimate? {
  // With nothing measured there's no rate, and not a rate of zero.
  claim (result is none) == (tally.successes == 0 and tally.errors == 0)
  claim if result is some(found) {
    identical(found.rate, F64(tally.errors) / F64(tally.successes + tally.errors))
  }

  estimate(tally.errors, tally.samples())
}

pub proof fn missing_reports_never_dilute_errors(tally: Tally, missing: Size) {
  claim identical(error_rate(Tally { ..tally, missing }), error_rate(tally))
}

fn missing_rate(tally: Tally) -> Estimate? { estimate(tally.missing, tally.requests()) }

// Each version's rate. Luck alone could put them as far apart as the margin.
pub data Comparison { baseline: F64, canary: F64, margin: F64 }

fn Comparison.new(baseline: Estimate, canary: Estimate) -> Comparison {
  variance = baseline.variance_beside(canary) + canary.variance_beside(baseline)
  margin = standard_errors * variance.sqrt()
  Comparison { baseline: baseline.rate, canary: canary.rate, margin }
}

// The gap is positive when the canary is worse.
pub fn Comparison.gap(self) -> F64 { @canary - @baseline }
pub fn Comparison.best_case(self) -> F64 { @gap() - @margin }
pub fn Comparison.worst_case(self) -> F64 { @gap() + @margin }

pub type Reading = better | unclear | worse

pub fn Comparison.reading(self) -> Reading {
  if @gap() > @margin { :worse } else if @gap() < -@margin { :better } else { :unclear }
}

pub fn errors(pair: Pair) -> Comparison? {
  claim (result is none) == (pair.baseline.samples() == 0 or pair.canary.samples() == 0)
  claim if result is some(found) {
    identical(found.baseline, plain_rate(pair.baseline, :errors))
      and identical(found.canary, plain_rate(pair.canary, :errors))
  }

  Comparison(try error_rate(pair.baseline), try error_rate(pair.canary))
}

pub fn missing_reports(pair: Pair) -> Comparison? {
  claim (result is none) == (pair.baseline.requests() == 0 or pair.canary.requests() == 0)
  claim if result is some(found) {
    identical(found.baseline, F64(pair.baseline.missing) / F64(pair.baseline.requests()))
      and identical(found.canary, F64(pair.canary.missing) / F64(pair.canary.requests()))
  }

  Comparison(try missing_rate(pair.baseline), try missing_rate(pair.canary))
}

// The two ways in which harm shows. A canary that crashes before it can report shows no errors,
// only missing reports. Where both show, the advice names the one that comes first here.
pub type Signal = errors | missing_reports

pub fn in_group(pair: Pair, signal: Signal) -> Comparison? {
  claim if signal == :errors { identical(result, errors(pair)) }
  claim if signal == :missing_reports { identical(result, missing_reports(pair)) }

  match signal {
    :errors => errors(pair)
    :missing_reports => missing_reports(pair)
  }
}

// What an ordinary dashboard shows: each version's errors, whoever its users were.
pub fn overall(ledger: Ledger) -> Comparison? { errors(ledger.total) }

fn comparable_requests(pair: Pair) -> Int {
  // Users whose reports went missing count too, so an outage doesn't shrink a group's weight.
  spec has_both = pair.baseline.samples() > 0 and pair.canary.samples() > 0
  claim result == if has_both { pair.baseline.requests() + pair.canary.requests() } else { 0 }

  if pair.fewest_samples() > 0 { pair.requests() } else { 0 }
}

// A group's share of the traffic, among the groups in which both versions have been measured.
pub fn weight(ledger: Ledger, group: Group) -> F64 {
  whole = Group.all.sum(other => comparable_requests(ledger.pair(other)))
  if whole == 0 { 0.0 } else { F64(comparable_requests(ledger.pair(group))) / F64(whole) }
}

spec fn is_compared(ledger: Ledger, group: Group) -> Bool {
  ledger.pair(group).baseline.samples() > 0 and ledger.pair(group).canary.samples() > 0
}

spec fn hit_count(tally: Tally, signal: Signal) -> Int {
  if signal == :errors { tally.errors } else { tally.missing }
}

spec fn whole_count(tally: Tally, signal: Signal) -> Int {
  if signal == :errors { tally.samples() } else { tally.requests() }
}

spec fn plain_rate(tally: Tally, signal: Signal) -> F64 {
  F64(hit_count(tally, signal)) / F64(whole_count(tally, signal))
}

// Adds up weight times rate, over the first `count` groups.
spec fn weighted_rate(ledger: Ledger, signal: Signal, version: Version, count: Int) -> F64 {
  opaque

  require 0 <= count <= group_count

  if count == 0 { return 0.0 }
  group = Group.all[count - 1]
  earlier = weighted_rate(ledger, signal, version, count - 1)
  if not is_compared(ledger, group) { return earlier }
  earlier + weight(ledger, group) * plain_rate(ledger.pair(group).side(version), signal)
}

// The rate that each version would have if both served the same mix of users.
pub fn same_mix(ledger: Ledger, signal: Signal) -> Comparison? {
  claim (result is none) == every group: Group { not is_compared(ledger, group) }

  // Both versions get the same weights.
  claim if result is some(found) {
    identical(found.baseline, weighted_rate(ledger, signal, :baseline, group_count))
      and identical(found.canary, weighted_rate(ledger, signal, :canary, group_count))
  }

  if Group.all.all(group => ledger.pair(group).fewest_samples() == 0) { return none }

  var baseline = 0.0, canary = 0.0, margin_squared = 0.0
  for at, group in Group.all {
    invariant identical(baseline, weighted_rate(ledger, signal, :baseline, at))
    invariant identical(canary, weighted_rate(ledger, signal, :canary, at))

    if ledger.pair(group).fewest_samples() == 0 { continue }
    share = weight(ledger, group)
    found = try in_group(ledger.pair(group), signal)
    baseline += share * found.baseline
    canary += share * found.canary
    margin_squared += share * share * found.margin * found.margin
  }

  Comparison { baseline, canary, margin: margin_squared.sqrt() }
}

// The group with the largest weight times margin in errors, of those that are in the same mix.
pub fn noisiest_in_mix(ledger: Ledger) -> Group? {
  compared = Group.all.filter(group => ledger.pair(group).fewest_samples() > 0)
  compared.max_by(group => {
    found = errors(ledger.pair(group)) else panic("it has samples of both versions")
    weight(ledger, group) * found.margin
  })
}
