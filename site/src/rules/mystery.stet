// Makes up a scenario for the engineer to solve.
import random { Rng }
import ./groups { Group, Segment }
import ./scenario { Bug, Outage, Scenario, Seed, Skew }

pub fn invent(seed: Seed) -> Scenario {
  var rng = random.new(seed)
  bug = if rng.chance(0.6) { invent_bug(edit rng) } else { Bug {} }
  var skew = if rng.chance(0.8) { invent_skew(edit rng) } else { Skew {} }
  outage = if rng.chance(0.25) { invent_outage(edit rng) } else { Outage {} }

  // The slow groups are the smallest. With both an outage and a strong skew against them, their
  // samples wouldn't come in before the window closes.
  if outage.users.connection == :slow and skew.users.connection == :fast {
    skew.factor = min(skew.factor, 2)
  }

  Scenario { bug, skew, outage, seed }
}

fn invent_bug(edit rng: Rng) -> Bug {
  Bug {
    users: one_group(edit rng),
    percent: rng.between(2, 12),
    symptom: if rng.chance(0.3) { :crash } else { :error },
  }
}

// The connection is the trait that moves error rates most, so its skews mislead the most.
fn invent_skew(edit rng: Rng) -> Skew {
  users = Segment { connection: if rng.chance(0.5) { :fast } else { :slow } }
  Skew { users, factor: rng.between(2, 6) }
}

fn invent_outage(edit rng: Rng) -> Outage {
  Outage { users: one_group(edit rng), percent: rng.between(20, 50) }
}

fn one_group(edit rng: Rng) -> Segment {
  group = Group.all[rng.below(Group.all.size)]
  Segment { device: group.device, region: group.region, connection: group.connection }
}
