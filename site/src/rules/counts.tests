test "a missing measurement is a request, but neither a success nor a sample" {
  var ledger = Ledger()
  ledger.record(:phone_asia_slow, Pair { canary: Tally { successes: 7, errors: 2 } })
  ledger.record(:phone_asia_slow, Pair { canary: Tally { missing: 40 } })
  tally = ledger.total.canary
  expect (tally.requests(), tally.samples(), tally.successes) == (49, 9, 7)
}

test "the groups add up to the totals" (batches: List<(Group, u8, u8, u8)>, version: Version) {
  var ledger = Ledger()
  for (group, a, b, c) in batches {
    baseline = Tally { successes: a, errors: b, missing: c }
    canary = Tally { successes: b, errors: c, missing: a }
    ledger.record(group, Pair { baseline, canary })
  }

  tallies = Group.all.map(group => ledger.pair(group).side(version))
  expect ledger.total.side(version).requests() == tallies.sum(tally => tally.requests())
  expect ledger.total.side(version).errors == tallies.sum(tally => tally.errors)
}
