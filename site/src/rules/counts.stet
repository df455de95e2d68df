// What the console has measured. The advice is worked out from this alone.
import ./groups { Group, group_count }

// Each request ends in one of three ways. It's missing if no report of it ever arrived.
pub data Tally { successes: Size = 0, errors: Size = 0, missing: Size = 0 }

pub fn Tally.requests(self) -> Int { @successes + @errors + @missing }

// A sample is a request whose outcome is known.
pub fn Tally.samples(self) -> Int { @successes + @errors }

fn Tally.plus(self, other: Tally) -> Tally {
  Tally {
    successes: @successes + other.successes,
    errors: @errors + other.errors,
    missing: @missing + other.missing,
  }
}

fn Tally.minus(self, other: Tally) -> Tally {
  Tally {
    successes: @successes - other.successes,
    errors: @errors - other.errors,
    missing: @missing - other.missing,
  }
}

// The baseline is the old version.
pub type Version = baseline | canary

pub data Pair { baseline: Tally = Tally {}, canary: Tally = Tally {} }

pub fn Pair.side(self, version: Version) -> Tally {
  match version {
    :baseline => @baseline
    :canary => @canary
  }
}

pub fn Pair.requests(self) -> Int { @baseline.requests() + @canary.requests() }

// A comparison is only as good as its thinner side.
pub fn Pair.fewest_samples(self) -> Int { min(@baseline.samples(), @canary.samples()) }

fn Pair.plus(self, other: Pair) -> Pair {
  Pair { baseline: @baseline.plus(other.baseline), canary: @canary.plus(other.canary) }
}

fn Pair.minus(self, other: Pair) -> Pair {
  Pair { baseline: @baseline.minus(other.baseline), canary: @canary.minus(other.canary) }
}

pub type Ledger { pairs: List<Pair>, pub readonly total: Pair }
  claim @pairs.size == group_count
  // The groups' counts add up exactly to the totals.
  claim @total.baseline.requests() == @pairs.sum(pair => pair.baseline.requests())
  claim @total.baseline.successes == @pairs.sum(pair => pair.baseline.successes)
  claim @total.baseline.errors == @pairs.sum(pair => pair.baseline.errors)
  claim @total.baseline.missing == @pairs.sum(pair => pair.baseline.missing)
  claim @total.canary.requests() == @pairs.sum(pair => pair.canary.requests())
  claim @total.canary.successes == @pairs.sum(pair => pair.canary.successes)
  claim @total.canary.errors == @pairs.sum(pair => pair.canary.errors)
  claim @total.canary.missing == @pairs.sum(pair => pair.canary.missing)

pub fn Ledger.new() -> Ledger {
  claim every group: Group { result.pair(group) == Pair {} }

  Ledger { pairs: List.filled(group_count, Pair {}), total: Pair {} }
}

pub fn Ledger.pair(self, group: Group) -> Pair { @pairs[Int(group)] }

// The tables read their rows through `pair`, so this says that those rows add up too.
pub proof fn rows_add_up_to_totals(ledger: Ledger, version: Version) {
  spec total = ledger.total.side(version)
  claim total.requests() == Group.all.sum(group => ledger.pair(group).side(version).requests())
  claim total.errors == Group.all.sum(group => ledger.pair(group).side(version).errors)
  claim total.missing == Group.all.sum(group => ledger.pair(group).side(version).missing)
}

pub fn Ledger.record(edit self, group: Group, batch: Pair) {
  // Each outcome is counted as what it was, so a missing one adds nothing to the successes.
  claim every version: Version {
    spec before = old @pair(group).side(version)
    spec after = @pair(group).side(version)
    spec added = batch.side(version)
    after.successes == before.successes + added.successes
      and after.errors == before.errors + added.errors
      and after.missing == before.missing + added.missing
  }

  claim every other: Group { other == group or @pair(other) == old @pair(other) }
  claim @total.requests() == old @total.requests() + batch.requests()

  @pairs[Int(group)] = @pair(group).plus(batch)
  @total = @total.plus(batch)
}

// The counts as they'd be if these groups had sent no requests.
pub fn Ledger.without(self, left_out: [Group]) -> Ledger {
  claim every group: Group {
    result.pair(group) == if left_out.has(group) { Pair {} } else { @pair(group) }
  }

  claim if left_out.is_empty() { identical(result, self) }
  claim never panics

  var rest = self
  for at, group in left_out {
    invariant at > 0 or identical(rest, self)
    invariant every other: Group {
      rest.pair(other) == if left_out[..at].has(other) { Pair {} } else { @pair(other) }
    }

    rest.total = rest.total.minus(rest.pair(group))
    rest.pairs[Int(group)] = Pair {}
  }

  rest
}
