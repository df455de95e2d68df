// What the reweighting is proved to do. The public lemmas are the rules, and the rest are steps.
part of compare

// The users of those of the first `count` groups that are compared.
spec fn compared_users(ledger: Ledger, count: Int) -> Int {
  require 0 <= count <= group_count

  Group.all[..count].sum(group => comparable_requests(ledger.pair(group)))
}

// A weight counts a group's users on both versions together, so it doesn't matter which they got.
pub proof fn a_weight_is_a_share_of_the_users(ledger: Ledger, group: Group) {
  spec (users, whole) =
    (comparable_requests(ledger.pair(group)), compared_users(ledger, group_count))
  claim identical(weight(ledger, group), if whole == 0 { 0.0 } else { F64(users) / F64(whole) })
  claim 0.0 <= weight(ledger, group) <= 1.0

  prove 0 <= users <= whole
  if whole > 0 { a_share_is_at_most_one(users, whole) }
}

proof fn a_share_is_at_most_one(part: Int, whole: Int) {
  require 0 <= part <= whole and 0 < whole <= Int.max_value()
  claim 0.0 <= F64(part) / F64(whole) <= 1.0
}

// Adds up the weights of the first `count` groups.
spec fn total_weight(ledger: Ledger, count: Int) -> F64 {
  require 0 <= count <= group_count

  if count == 0 { return 0.0 }
  total_weight(ledger, count - 1) + weight(ledger, Group.all[count - 1])
}

pub proof fn the_weights_make_up_the_whole(ledger: Ledger) {
  require any group: Group { is_compared(ledger, group) }
  claim (total_weight(ledger, group_count) - 1.0).abs() <= 1e-12

  spec whole = compared_users(ledger, group_count)
  weights_so_far(ledger, group_count, whole, whole)
}

proof fn weights_so_far(ledger: Ledger, count: Int, users: Int, whole: Int) {
  require 0 <= count <= group_count
  require users == compared_users(ledger, count) and whole == compared_users(ledger, group_count)
  require 0 <= users <= whole and 0 < whole <= Int.max_value()
  claim (total_weight(ledger, count) - F64(users) / F64(whole)).abs() <= F64(count) * 1e-14
  claim 0.0 <= total_weight(ledger, count) <= 2.0

  if count > 0 {
    spec own = comparable_requests(ledger.pair(Group.all[count - 1]))
    weights_so_far(ledger, count - 1, users - own, whole)
    prove identical(weight(ledger, Group.all[count - 1]), F64(own) / F64(whole))
    shares_add(total_weight(ledger, count - 1), count, users - own, own, whole)
  }
}

proof fn shares_add(so_far: F64, count: Int, earlier: Int, own: Int, whole: Int) {
  require 1 <= count <= group_count and 0.0 <= so_far <= 2.0
  require 0 <= earlier and 0 <= own and earlier + own <= whole and 0 < whole <= Int.max_value()
  require (so_far - F64(earlier) / F64(whole)).abs() <= F64(count - 1) * 1e-14

  spec sum = so_far + F64(own) / F64(whole)
  claim (sum - F64(earlier + own) / F64(whole)).abs() <= F64(count) * 1e-14
  claim 0.0 <= sum <= 2.0

  a_share_is_at_most_one(earlier, whole)
  a_share_is_at_most_one(own, whole)
  a_share_is_at_most_one(earlier + own, whole)
  prove (F64(earlier) / F64(whole) + F64(own) / F64(whole) - F64(earlier + own) / F64(whole)).abs()
    <= 3e-15
}

// The proofs below multiply two counts, so they need a bound. No rollout comes near it.
pub const most_requests = 10_000_000
const largest_factor = 1_000_000_000

pub spec fn is_within_bounds(ledger: Ledger) -> Bool {
  every group: Group { ledger.pair(group).requests() <= most_requests }
}

// This compares two error rates as exact fractions, however many samples each has.
pub spec fn fails_no_more_often(one: Tally, other: Tally) -> Bool {
  one.errors * other.samples() <= other.errors * one.samples()
}

spec fn is_nowhere_worse(ledger: Ledger, signal: Signal, one: Version, other: Version) -> Bool {
  every group: Group {
    spec (low, high) = (ledger.pair(group).side(one), ledger.pair(group).side(other))
    if signal == :errors { fails_no_more_often(low, high) } else { loses_no_more_often(low, high) }
  }
}

// No skew can make a version look worse at the same mix, if it isn't worse in any group.
pub proof fn no_skew_invents_a_gap(ledger: Ledger, signal: Signal) {
  require is_within_bounds(ledger)
  claim if same_mix(ledger, signal) is some(found)
      and is_nowhere_worse(ledger, signal, :canary, :baseline) {
    found.gap() <= 1e-12
  }

  claim if same_mix(ledger, signal) is some(found)
      and is_nowhere_worse(ledger, signal, :baseline, :canary) {
    found.gap() >= -1e-12
  }

  if is_nowhere_worse(ledger, signal, :canary, :baseline) {
    no_worse_so_far(ledger, signal, :canary, :baseline, group_count)
  }

  if is_nowhere_worse(ledger, signal, :baseline, :canary) {
    no_worse_so_far(ledger, signal, :baseline, :canary, group_count)
  }
}

pub proof fn equal_rates_give_no_gap(ledger: Ledger) {
  require is_within_bounds(ledger)
  require every group: Group {
    spec (baseline, canary) = (ledger.pair(group).baseline, ledger.pair(group).canary)
    canary.errors * baseline.samples() == baseline.errors * canary.samples()
  }

  claim if same_mix(ledger, :errors) is some(found) { found.gap().abs() <= 1e-12 }

  no_skew_invents_a_gap(ledger, :errors)
}

proof fn no_worse_so_far(ledger: Ledger, signal: Signal, one: Version, other: Version, count: Int) {
  require 0 <= count <= group_count and is_within_bounds(ledger)
  require is_nowhere_worse(ledger, signal, one, other)
  claim is_no_higher(
    weighted_rate(ledger, signal, one, count),
    weighted_rate(ledger, signal, other, count),
    count,
  )

  if count > 0 {
    spec group = Group.all[count - 1]
    spec (low, high) = (ledger.pair(group).side(one), ledger.pair(group).side(other))
    no_worse_so_far(ledger, signal, one, other, count - 1)
    if is_compared(ledger, group) {
      a_weight_is_a_share_of_the_users(ledger, group)
      fractions_keep_their_order(
        hit_count(low, signal),
        whole_count(low, signal),
        hit_count(high, signal),
        whole_count(high, signal),
      )
      terms_keep_their_order(
        weighted_rate(ledger, signal, one, count - 1),
        weighted_rate(ledger, signal, other, count - 1),
        count,
        weight(ledger, group),
        plain_rate(low, signal),
        plain_rate(high, signal),
      )
    }
  }
}

// One sum of `count` terms is no higher than the other, apart from rounding.
spec fn is_no_higher(low: F64, high: F64, count: Int) -> Bool {
  require 0 <= count <= group_count

  0.0 <= low <= 2.0 * F64(count)
    and 0.0 <= high <= 2.0 * F64(count)
    and low - high <= F64(count) * 5e-14
}

proof fn terms_keep_their_order(
  low: F64,
  high: F64,
  count: Int,
  share: F64,
  low_rate: F64,
  high_rate: F64,
) {
  require 1 <= count <= group_count and is_no_higher(low, high, count - 1)
  require 0.0 <= share <= 1.0 and 0.0 <= low_rate <= 1.0 and 0.0 <= high_rate <= 1.0
  require low_rate - high_rate <= 1e-14
  claim is_no_higher(low + share * low_rate, high + share * high_rate, count)
}

// This carries a comparison of whole numbers over to the floats that the page works with.
proof fn fractions_keep_their_order(low: Int, low_of: Int, high: Int, high_of: Int) {
  require 0 <= low <= low_of and 0 < low_of <= largest_factor
  require 0 <= high <= high_of and 0 < high_of <= largest_factor
  require low * high_of <= high * low_of

  spec (low_rate, high_rate) = (F64(low) / F64(low_of), F64(high) / F64(high_of))
  claim 0.0 <= low_rate <= 1.0 and 0.0 <= high_rate <= 1.0
  claim low_rate - high_rate <= 1e-14

  products_keep_their_order(low, high_of, high, low_of)
}

spec fn is_roughly_at_most(low: F64, high: F64) -> Bool { low <= high * 1.000000000000004 + 1e-20 }

proof fn products_keep_their_order(a: Int, b: Int, c: Int, d: Int) {
  require 0 <= a <= largest_factor and 0 <= b <= largest_factor
  require 0 <= c <= largest_factor and 0 <= d <= largest_factor
  require a * b <= c * d
  claim is_roughly_at_most(F64(a) * F64(b), F64(c) * F64(d))

  floats_keep_their_order(a * b, c * d)
}

proof fn floats_keep_their_order(low: Int, high: Int) {
  require 0 <= low <= high <= Int.max_value()
  claim 0.0 <= F64(low) <= F64(high)
}
