// The engineer's say in who gets the canary.
part of rollout

// A group that's held back gets only the old version, even after shipping. A balanced canary goes
// to as many users of each other group, whatever the skew.
pub data Steering { held: List<Group> = [], is_balanced: Bool = false }

// The counts that the advice and the same mix go by. It's on Steering so that a method can use it
// partway through changing a Rollout, when that can't be passed on.
fn Steering.judged(self, ledger: Ledger) -> Ledger { ledger.without(@held) }

// The chance that one of a group's users gets the canary.
fn Steering.canary_chance(self, skew: Skew, group: Group, percent: Int) -> F64 {
  // Unless the canary is balanced, holding one group back changes no other's chance.
  claim if not @is_balanced and not @held.has(group) {
    identical(result, skewed_chance(skew, group, F64(percent) / 100.0))
  }

  if @held.has(group) { return 0.0 }
  if @is_balanced { return balanced_chance(@held, group, percent) }
  skewed_chance(skew, group, F64(percent) / 100.0)
}

// The groups share the canary's users equally. One whose part would be half its users or more
// takes just half, and the others share what's left. It's counted in hundredths of a user, so that
// rounding never decides which groups are full.
fn balanced_chance(held: [Group], group: Group, percent: Int) -> F64 {
  sharing = Group.all.filter(other => not held.has(other))
  var left = percent * sharing.sum(arrivals_a_minute), parts: Int = sharing.size
  for users in sharing.map(arrivals_a_minute).sorted() {
    if left < parts * 50 * users { break }
    if users == arrivals_a_minute(group) { return 0.5 }
    left -= 50 * users
    parts -= 1
  }

  F64(left) / F64(parts * 100 * arrivals_a_minute(group))
}

pub fn Rollout.is_held(self, group: Group) -> Bool { @steering.held.has(group) }

// The groups that get the release if it ships.
pub fn Rollout.released_to(self) -> List<Group> { Group.all.filter(group => not @is_held(group)) }

pub fn Rollout.judged(self) -> Ledger { @steering.judged(@ledger) }

pub fn Rollout.can_hold_back(self, chosen: [Group]) -> Bool {
  claim result
    == (not @is_over() and any group: Group { not @is_held(group) and not chosen.has(group) })

  not @is_over() and @released_to().any(group => not chosen.has(group))
}

// Steering never erases a count or a hurt user, redraws an earlier minute, or restarts the stage's
// time. Once the rollout is over, it changes nothing at all.
spec fn is_only_steered(before: Rollout, after: Rollout) -> Bool {
  identical(after.ledger, before.ledger)
    and after.hurt_by_group == before.hurt_by_group
    and after.stage == before.stage
    and after.minutes_in_stage() == before.minutes_in_stage()
    and after.schedule == before.schedule
    and after.ending == before.ending
    and after.scenario == before.scenario
    and after.is_mystery == before.is_mystery
    and after.minute() == before.minute()
    and (every at in 0..before.minute() - 1 { identical(after.history[at], before.history[at]) })
    and (not before.is_over() or identical(after, before))
}

pub fn Rollout.hold_back(edit self, chosen: [Group]) {
  claim is_only_steered(old self, self) and @steering.is_balanced == old @steering.is_balanced
  claim every group: Group {
    spec is_taken = chosen.has(group) and old @can_hold_back(chosen)
    @is_held(group) == (old @is_held(group) or is_taken)
      and @is_required(group) == (old @is_required(group) and not is_taken)
  }

  if not @can_hold_back(chosen) { return }
  @unticked.retain(group => not chosen.has(group))
  held = Group.all.filter(group => @is_held(group) or chosen.has(group))
  @steer(Steering { ..@steering, held }, :hold_back(chosen))
}

pub fn Rollout.let_back_in(edit self, group: Group) {
  claim is_only_steered(old self, self) and @steering.is_balanced == old @steering.is_balanced
  claim if old @is_held(group) and not @is_over() { @is_required(group) }
  claim every other: Group { other == group or @is_held(other) == old @is_held(other) }
  claim @unticked == old @unticked

  held = @steering.held.filter(other => other != group)
  @steer(Steering { ..@steering, held }, :let_back_in(group))
}

pub fn Rollout.set_balanced(edit self, is_balanced: Bool) {
  claim is_only_steered(old self, self) and (@is_over() or @steering.is_balanced == is_balanced)
  claim @steering.held == old @steering.held and @unticked == old @unticked

  @steer(Steering { ..@steering, is_balanced }, :set_balanced(is_balanced))
}

fn Rollout.steer(edit self, take next: Steering, take choice: Choice) {
  proved require any group: Group { not next.held.has(group) }
  proved require every group: Group { not (next.held.has(group) and @unticked.has(group)) }
  claim is_only_steered(old self, self) and @unticked == old @unticked
  claim @is_over() or @steering == next

  if @is_over() or next == @steering { return }
  @note(choice)
  @last_change = @now()
  @steering = next
  edit latest = @history[@history.size - 1]
  latest = Snapshot(latest.stage, @ledger, @steering)
}
