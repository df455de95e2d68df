// Widening and reverting, and the list of all that the engineer did, for the debrief.
part of rollout

pub type Choice =
  | hold_back(List<Group>)
  | let_back_in(Group)
  | set_balanced(Bool)
  | set_required(Group, Bool)
  | set_schedule(Schedule)
  | widen_to(percent: Int)
  | revert

// Only a widening or a revert can go against the advice, and only a widening can be on schedule.
pub data Decision {
  minute: Int,
  choice: Choice,
  is_against_advice: Bool = false,
  is_on_schedule: Bool = false,
}

pub fn Decision.is_steering(self) -> Bool {
  @choice is :hold_back(_) | :let_back_in(_) | :set_balanced(_)
}

fn Rollout.note(
  edit self,
  take choice: Choice,
  is_against_advice: Bool = false,
  is_on_schedule: Bool = false,
) {
  @decisions.push(Decision { minute: @minute(), choice, is_against_advice, is_on_schedule })
}

// The engineer has the last word, so the advice is only noted.
pub fn Rollout.widen(edit self, is_on_schedule: Bool = false) {
  claim if old @is_over() { identical(self, old self) }

  // Widening never wipes out the evidence against a canary, or unticks a group.
  claim identical(self, Rollout {
    ..old self,
    stage: @stage,
    last_change: @last_change,
    decisions: @decisions,
    ending: @ending,
  })

  // It goes one stage at a time, and ships only from the last.
  claim if not old @is_over() {
    if old @stage == :last {
      @ending == :shipped
    } else {
      Int(@stage) == Int(old @stage) + 1 and not @is_over() and @minutes_in_stage() == 0
    }
  }

  claim if not old @is_over() {
    @decisions.last()?.is_against_advice == (old @advice() is not :widen)
      and @decisions.last()?.is_on_schedule == is_on_schedule
  }

  if @is_over() { return }
  @note(
    :widen_to(@stage.next_percent()),
    is_against_advice: @advice() is not :widen,
    is_on_schedule: is_on_schedule,
  )
  @last_change = @now()
  if @stage.next() is some(next) { @stage = next } else { @ending = :shipped }
}

pub fn Rollout.revert(edit self) {
  claim if old @is_over() { identical(self, old self) } else { @ending == :reverted }
  claim identical(self, Rollout { ..old self, decisions: @decisions, ending: @ending })

  // Once time is up she can't wait, so reverting doesn't go against advice to wait.
  claim if not old @is_over() {
    @decisions.last()?.is_against_advice
      == (old @advice() is :widen or (old @advice() is :wait(_) and @minute() < window_minutes))
  }

  if @is_over() { return }
  is_against_advice = match @advice() {
    :widen => true
    :wait(_) => @can_wait()
    :revert(_) => false
  }

  @note(:revert, is_against_advice: is_against_advice)
  @ending = :reverted
}

// Only a replay ends this way. The engineer is asked to decide.
pub fn Rollout.run_out_of_time(edit self) {
  proved require not @is_over() and not @can_wait()
  claim identical(self, Rollout { ..old self, ending: :out_of_time })

  @ending = :out_of_time
}
