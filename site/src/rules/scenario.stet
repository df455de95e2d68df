// The truth that the engineer plants, which the advice never sees.
import json { Json }
import ./groups { Group, Segment }

pub const seed_count = 10_000

pub type Percent = Int where 0 <= it <= 100
pub type Factor = Int where 1 <= it <= 20
pub type Seed = Int where 0 <= it < seed_count

// A crash fails the user too, but takes the report of it along.
pub type Symptom = error | crash

// Breaks this percent of the requests that would have worked, on the canary only.
pub data Bug { users: Segment = Segment {}, percent: Percent = 0, symptom: Symptom = :error }

// Makes these users so many times as likely as the others to get the canary.
pub data Skew { users: Segment = Segment { connection: :fast }, factor: Factor = 1 }

// Loses this percent of these users' reports, on both versions. The users notice nothing.
pub data Outage { users: Segment = Segment {}, percent: Percent = 0 }

pub data Scenario {
  bug: Bug = Bug {},
  skew: Skew = Skew {},
  outage: Outage = Outage {},
  seed: Seed = 1,
}

Bug is Json
Skew is Json
Outage is Json
Scenario is Json

pub fn Scenario.with_next_seed(self) -> Scenario {
  Scenario { ..self, seed: (@seed + 1) % seed_count }
}

pub fn Bug.chance(self, group: Group) -> F64 {
  if @users.has(group) { F64(@percent) / 100.0 } else { 0.0 }
}

pub fn Outage.chance(self, group: Group) -> F64 {
  if @users.has(group) { F64(@percent) / 100.0 } else { 0.0 }
}
