import ./counts { Pair, Tally }

const first = Group.desktop_americas_fast
const second = Group.desktop_europe_fast

// Gives the first groups these samples, of the old version and of the canary.
fn at(minute: Size, samples: [(Size, Size)]) -> Checkpoint {
  var ledger = Ledger()
  for index, (baseline, canary) in samples {
    ledger.record(Group.all[index], Pair {
      baseline: Tally { successes: baseline, missing: 100 * minute },
      canary: Tally { successes: canary, missing: 100 * minute },
    })
  }

  Checkpoint { minute, ledger }
}

fn for_both(since: Checkpoint, now: Checkpoint) -> Outlook? {
  outlook([first, second], 200, since, now, 180)
}

test minutes_to_reach {
  200, 0, 51, 3    => 9
  200, 0, 50, 3    => 9
  200, 0, 49, 3    => 10
  200, 100, 110, 2 => 18
  200, 199, 199, 2 => forever
  200, 200, 200, 2 => 0
}

test "the longest wait may be for the group, and the version, that has more samples" {
  expect for_both(at(4, [(0, 0), (150, 0)]), at(6, [(900, 20), (152, 40)])) == :ready_in(second, 48)
}

test "waits that round up to the same minute tie, and the earlier group is named" {
  expect for_both(at(0, []), at(3, [(900, 52), (900, 50)])) == :ready_in(first, 9)
}

test "a wait may end at minute 180, and no later" {
  expect for_both(at(79, [(900, 99), (900, 99)]), at(80, [(900, 100), (900, 150)]))
    == :ready_in(first, 100)
  expect for_both(at(80, [(900, 99), (900, 99)]), at(81, [(900, 100), (900, 150)]))
    == :too_slow(first)
}

test "no pace is slower than any pace, and two of them tie" {
  expect for_both(at(0, []), at(3, [(900, 1), (900, 0)])) == :too_slow(second)
  expect for_both(at(0, []), at(3, [(900, 0), (900, 0)])) == :too_slow(first)
}

test "there's no estimate until a minute has passed" {
  now = at(3, [(900, 50), (900, 50)])
  expect for_both(now, now) is none
}

test "no reports arrive only if neither version has any, and that's said even just after a change" {
  now = at(3, [(1, 0), (0, 0)])
  expect for_both(each(at(0, []), now), now) == :no_reports([second])
  expect for_both(at(0, []), at(3, [(1, 0), (0, 1)])) == :too_slow(first)
}
