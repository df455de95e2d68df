// What the tests of the rules share: made-up counts, and the engineer's moves.
import ./counts { Ledger, Pair, Tally }
import ./groups { Group, Segment }
import ./rollout { Rollout, Schedule }

const healthy = Tally { successes: 9900, errors: 100 }

// The odd groups have these counts, and whatever isn't given is healthy.
pub fn ledger_with(odd: [Group], baseline: Tally = healthy, canary: Tally = healthy) -> Ledger {
  var ledger = Ledger()
  for group in Group.all {
    usual = Pair { baseline: healthy, canary: healthy }
    ledger.record(group, if odd.has(group) { Pair { baseline, canary } } else { usual })
  }

  ledger
}

// What she can do between two minutes. Reverting isn't here, since it would cut most runs short.
pub type Move =
  | widen
  | hold_back(Group)
  | hold_back_all(Segment)
  | let_back_in(Group)
  | balance(Bool)
  | tick(Group, Bool)
  | pick(Schedule)

pub fn make_move(edit rollout: Rollout, move: Move) {
  match move {
    :widen => rollout.widen()
    :hold_back(group) => rollout.hold_back([group])
    :hold_back_all(users) => rollout.hold_back(users.groups())
    :let_back_in(group) => rollout.let_back_in(group)
    :balance(is_balanced) => rollout.set_balanced(is_balanced)
    :tick(group, is_required) => rollout.set_required(group, is_required)
    :pick(schedule) => rollout.set_schedule(schedule)
  }
}
