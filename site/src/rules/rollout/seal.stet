// The only ways for other modules to learn what was planted, or who was hurt.
part of rollout

pub fn Rollout.unsealed_truth(self) -> Truth? {
  claim (result is none) == (@is_mystery and @ending is none)

  // What it reveals is what was planted, which no method changes.
  claim if result is some(revealed) {
    revealed.scenario == @scenario and revealed.hurt_by_group == @hurt_by_group
  }

  if @is_mystery and not @is_over() { return none }
  Truth { scenario: @scenario, hurt_by_group: @hurt_by_group }
}

pub fn Rollout.hurt_each_hour_after(self) -> Int {
  // This gives nothing away while a mystery is sealed.
  claim if not @is_over() { result == 0 }

  if @ending == :shipped { traffic.hurt_an_hour(@scenario, @released_to()) } else { 0 }
}

// Whatever a sealed mystery is asked, another secret would give the same answer. A new public
// method that reads a Rollout needs a line here.
pub proof fn a_sealed_mystery_gives_nothing_away(one: Rollout, other: Rollout) {
  require one.is_mystery and other.is_mystery and one.ending is none and other.ending is none
  require identical(one.ledger, other.ledger) and identical(one.history, other.history)
  require one.stage == other.stage
    and one.unticked == other.unticked
    and one.steering == other.steering
  require identical(one.last_change, other.last_change) and one.schedule == other.schedule
  claim identical(one.unsealed_truth(), other.unsealed_truth())
  claim identical(one.advice(), other.advice())
  claim identical(one.outlook(), other.outlook()) and one.way_out() == other.way_out()
  claim identical(one.unknowns(), other.unknowns())
  claim every measure: Measure { identical(one.series(measure), other.series(measure)) }
  claim every group: Group { one.is_required(group) == other.is_required(group) }
  claim every group: Group { one.is_held(group) == other.is_held(group) }
  claim every chosen: List<Group> { one.can_hold_back(chosen) == other.can_hold_back(chosen) }
  claim identical(one.judged(), other.judged()) and one.released_to() == other.released_to()
  claim one.minute() == other.minute() and one.can_wait() == other.can_wait()
  claim one.is_over() == other.is_over()
  claim one.due_at() == other.due_at()
}
