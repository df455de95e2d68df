import ./groups { Segment }
import ./scenario { Bug }

type Step = wait | widen | revert

test "every user who arrives is counted once, whatever is planted or decided" (
  scenario: Scenario,
  steps: [Step; 4],
) {
  var rollout = Rollout(scenario)
  for step in steps {
    match step {
      :wait => rollout.run_minute()
      :widen => rollout.widen()
      :revert => rollout.revert()
    }
  }

  expect rollout.ledger.total.requests() == 30_000 * rollout.minute()
}

test "a whole window, through every stage, counts 5,400,000 users" {
  var rollout = Rollout(Scenario { bug: Bug { percent: 3, symptom: :crash } })
  for minute in 1..200 {
    rollout.run_minute()
    if minute % 50 == 0 { rollout.widen() }
  }

  // Slow phones in Asia are 9% of them.
  expect rollout.stage == :last and rollout.ledger.total.requests() == 5_400_000
  expect rollout.ledger.pair(:phone_asia_slow).requests() == 486_000
}

test "the fourth widening ships it, and that's final" {
  var rollout = Rollout(Scenario {})
  for _ in 0..3 { rollout.widen() }
  expect rollout.stage.percent == 50 and not rollout.is_over()
  rollout.widen()
  rollout.revert()
  rollout.run_minute()
  expect rollout.ending == :shipped and rollout.minute() == 3
}

test "the clock stops when the window closes" {
  var rollout = Rollout(Scenario {})
  for _ in 0..200 { rollout.run_minute() }
  expect rollout.minute() == 180 and not rollout.is_over()
}

test "the seed decides the traffic" {
  expect Rollout(Scenario { seed: 5 }).ledger == Rollout(Scenario { seed: 5 }).ledger
  expect Rollout(Scenario { seed: 5 }).ledger != Rollout(Scenario { seed: 6 }).ledger
}

test "users whose canary crashed are hurt, and none of them is a success" {
  users = Segment { device: :phone, region: :europe, connection: :fast }
  rollout = Rollout(Scenario { bug: Bug { users, percent: 100, symptom: :crash } })
  canary = rollout.ledger.pair(:phone_europe_fast).canary
  expect canary.successes == 0 and canary.missing > 150
  revealed = rollout.unsealed_truth() else panic("it isn't a mystery")
  expect revealed.hurt_in(:phone_europe_fast) == canary.missing
    and revealed.hurt() == canary.missing
}
