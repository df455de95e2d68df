// What the engineer did during a rollout, for the debrief.
import ./groups { Group }
import ./schedule { Schedule }

pub type Choice =
  | hold_back(List<Group>)
  | let_back_in(Group)
  | set_balanced(Bool)
  | set_required(Group, Bool)
  | set_schedule(Schedule)
  | widen_to(percent: Int)
  | revert

// Only a widening or a revert can go against the advice, and only a widening can be on schedule.
pub data Decision {
  minute: Int,
  choice: Choice,
  is_against_advice: Bool = false,
  is_on_schedule: Bool = false,
}

pub fn Decision.is_steering(self) -> Bool {
  @choice is :hold_back(_) | :let_back_in(_) | :set_balanced(_)
}
