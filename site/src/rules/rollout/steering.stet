// The engineer's say in who gets the canary.
part of rollout

// A group that's held back gets only the old version, even after shipping. A balanced canary goes
// to as many users of each other group, whatever the skew.
pub data Steering { held: List<Group> = [], is_balanced: Bool = false }

pub fn Rollout.is_held(self, group: Group) -> Bool { @steering.held.has(group) }

// The groups that get the release if it ships.
pub fn Rollout.released_to(self) -> List<Group> { Group.all.filter(group => not @is_held(group)) }

// The counts that the advice and the same mix go by.
pub fn Rollout.judged(self) -> Ledger { @ledger.without(@steering.held) }

pub fn Rollout.can_hold_back(self, chosen: [Group]) -> Bool {
  claim result
    == (not @is_over() and any group: Group { not @is_held(group) and not chosen.has(group) })

  not @is_over() and @released_to().any(group => not chosen.has(group))
}

// Steering never erases a count or a hurt user, redraws an earlier minute, or restarts the stage's
// time. Once the rollout is over, it changes nothing at all.
spec fn is_only_steered(before: Rollout, after: Rollout) -> Bool {
  identical(after.ledger, before.ledger)
    and after.hurt_by_group == before.hurt_by_group
    and after.stage == before.stage
    and after.minutes_in_stage() == before.minutes_in_stage()
    and after.schedule == before.schedule
    and after.ending == before.ending
    and after.scenario == before.scenario
    and after.is_mystery == before.is_mystery
    and after.minute() == before.minute()
    and (every at in 0..before.minute() - 1 { identical(after.history[at], before.history[at]) })
    and (not before.is_over() or identical(after, before))
}

pub fn Rollout.hold_back(edit self, chosen: [Group]) {
  claim is_only_steered(old self, self) and @steering.is_balanced == old @steering.is_balanced
  claim every group: Group {
    spec is_taken = chosen.has(group) and old @can_hold_back(chosen)
    @is_held(group) == (old @is_held(group) or is_taken)
      and @is_required(group) == (old @is_required(group) and not is_taken)
  }

  if not @can_hold_back(chosen) { return }
  @waived.retain(group => not chosen.has(group))
  held = Group.all.filter(group => @is_held(group) or chosen.has(group))
  @steer(Steering { ..@steering, held }, :hold_back(chosen))
}

pub fn Rollout.let_back_in(edit self, group: Group) {
  claim is_only_steered(old self, self) and @steering.is_balanced == old @steering.is_balanced
  claim if old @is_held(group) and not @is_over() { @is_required(group) }
  claim every other: Group { other == group or @is_held(other) == old @is_held(other) }
  claim @waived == old @waived

  held = @steering.held.filter(other => other != group)
  @steer(Steering { ..@steering, held }, :let_back_in(group))
}

pub fn Rollout.set_balanced(edit self, is_balanced: Bool) {
  claim is_only_steered(old self, self) and (@is_over() or @steering.is_balanced == is_balanced)
  claim @steering.held == old @steering.held and @waived == old @waived

  @steer(Steering { ..@steering, is_balanced }, :set_balanced(is_balanced))
}

fn Rollout.steer(edit self, take next: Steering, take choice: Choice) {
  proved require any group: Group { not next.held.has(group) }
  proved require every group: Group { not (next.held.has(group) and @waived.has(group)) }
  claim is_only_steered(old self, self) and @waived == old @waived
  claim @is_over() or @steering == next

  if @is_over() or next == @steering { return }
  @note(choice)
  @last_change = @now()
  @steering = next
  @history[@history.size - 1].same_mix = compare.same_mix(@ledger.without(@steering.held), :errors)
}
