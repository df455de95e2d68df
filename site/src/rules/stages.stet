// The steps of a rollout. The more users the next step would expose, the more samples each group
// needs from both versions, and the smaller the rise in errors that has to be ruled out.
pub table Stage | percent: Int | samples_needed: Int | tolerance: F64 {
  first         | 2            | 200                 | 0.01
  second        | 10           | 1000                | 0.005
  third         | 25           | 3000                | 0.003
  last          | 50           | 6000                | 0.002
}

// After the last stage, everyone gets the new version.
pub fn Stage.next(self) -> Stage? { Stage.all.get(Int(self) + 1) }

pub fn Stage.next_percent(self) -> Int { @next()?.percent else 100 }

expect Stage.all.map(stage => stage.next_percent()) == [10, 25, 50, 100]
