// What really happened in a rollout, which a mystery keeps secret until it's over.
import ./groups { Group }
import ./scenario { Scenario }

pub data Truth { scenario: Scenario, hurt_by_group: List<Int> }

pub fn Truth.hurt_in(self, group: Group) -> Int { @hurt_by_group[Int(group)] }
pub fn Truth.hurt(self) -> Int { @hurt_by_group.sum() }

pub type Call =
  | shipped_bug
  | shipped_bug_to_some
  | contained_bug
  | shipped_healthy
  | shipped_healthy_to_some
  | stopped_bug
  | stopped_healthy

// Judges a rollout by the groups that its release reached, which are none unless it shipped.
pub fn Truth.judge(self, reached: [Group]) -> Call {
  // It's called a shipped bug just when the bug reached someone, so never contained or stopped.
  claim (result is :shipped_bug | :shipped_bug_to_some)
    == (@scenario.bug.percent > 0 and any group in reached { @scenario.bug.users.has(group) })

  has_bug = @scenario.bug.percent > 0
  if reached.is_empty() {
    return if has_bug { :stopped_bug } else { :stopped_healthy }
  }

  if Group.all.all(group => reached.has(group)) {
    return if has_bug { :shipped_bug } else { :shipped_healthy }
  }

  if not has_bug { return :shipped_healthy_to_some }
  is_exposed = reached.any(group => @scenario.bug.users.has(group))
  if is_exposed { :shipped_bug_to_some } else { :contained_bug }
}
