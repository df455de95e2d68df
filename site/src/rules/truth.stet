// What really happened in a rollout, which a mystery keeps secret until it's over.
import ./groups { Group }
import ./scenario { Scenario }

pub data Truth { scenario: Scenario, hurt_by_group: List<Int> }

pub fn Truth.hurt_in(self, group: Group) -> Int { @hurt_by_group[Int(group)] }
pub fn Truth.hurt(self) -> Int { @hurt_by_group.sum() }
