// What the engineer did during a rollout, for the debrief.
import ./groups { Group }

pub type Choice =
  | hold_back(List<Group>)
  | let_back_in(Group)
  | set_balanced(Bool)
  | set_required(Group, Bool)
  | widen_to(percent: Int)
  | revert

// Only a widening or a revert can go against the advice.
pub data Decision { minute: Int, choice: Choice, is_against_advice: Bool = false }

pub fn Decision.is_steering(self) -> Bool {
  @choice is :hold_back(_) | :let_back_in(_) | :set_balanced(_)
}
