import ./groups { Segment }
import ./scenario { Bug, Outage, Percent }

// Both are planted in one of the smallest groups, and tried on the seeds 0 to 29.
fn times_shipped(crash: Percent, outage: Percent) -> Int {
  users = Segment { device: :desktop, region: :europe, connection: :slow }
  scenarios = List.filled_by(30, seed => Scenario {
    bug: Bug { users, percent: crash, symptom: :crash },
    outage: Outage { users, percent: outage },
    seed,
  })

  scenarios.count(planted => replay(planted, :follow_advice).ending == :shipped)
}

test "a small crash is caught without an outage, and a larger one even with it" {
  set_time_limit(120s)
  expect times_shipped(2, 0) == 0
  expect times_shipped(8, 50) == 0
}

// This is a limit and not a goal. If the figure changes, change it in README.md too.
test "an outage hides a small crash as often as the README says" {
  set_time_limit(120s)
  expect times_shipped(2, 50) == 21
}

test "a thin crash in every group isn't shipped under an outage" {
  planted = Scenario {
    bug: Bug { percent: 1, symptom: :crash },
    outage: Outage { percent: 30 },
    seed: 89,
  }

  expect replay(planted, :follow_advice).ending == :reverted
}
