import ./fixtures { Move, make_move }
import ./groups { Segment }
import ./mystery
import ./scenario { Bug }
import ./stories { Story }

type Position = Int where 0 <= it <= 8

// She may wait a minute after each move, and reverts before one of them, or not at all.
test "every user who arrives is counted once, whatever is planted or decided" (
  scenario: Scenario,
  steps: [(Move, Bool); 6],
  revert_at: Position,
) {
  var rollout = Rollout(scenario)
  for at, (move, waits) in steps {
    if at == revert_at { rollout.revert() }
    make_move(edit rollout, move)
    if waits { rollout.serve_minute() }
  }

  expect rollout.ledger.total.requests() == 30_000 * rollout.minute()
}

test "a whole window, through every stage, counts 5,400,000 users" {
  var rollout = Rollout(Scenario { bug: Bug { percent: 3, symptom: :crash } })
  for minute in 1..200 {
    rollout.serve_minute()
    if minute % 50 == 0 { rollout.widen() }
  }

  // Slow phones in Asia are 9% of them.
  expect rollout.stage == :last and rollout.ledger.total.requests() == 5_400_000
  expect rollout.ledger.pair(:phone_asia_slow).requests() == 486_000
}

test "the fourth widening ships it, and that's final" {
  var rollout = Rollout(Scenario {})
  for _ in 0..3 { rollout.widen() }
  expect rollout.stage.percent == 50 and not rollout.is_over()
  rollout.widen()
  rollout.revert()
  rollout.serve_minute()
  expect rollout.ending == :shipped and rollout.minute() == 3
}

test "the clock stops when the window closes" {
  var rollout = Rollout(Scenario {})
  for _ in 0..200 { rollout.serve_minute() }
  expect rollout.minute() == 180 and not rollout.is_over()
}

test "the seed decides the traffic" {
  expect Rollout(Scenario { seed: 5 }).ledger == Rollout(Scenario { seed: 5 }).ledger
  expect Rollout(Scenario { seed: 5 }).ledger != Rollout(Scenario { seed: 6 }).ledger
}

test "users whose canary crashed are hurt, and none of them is a success" {
  users = Segment { device: :phone, region: :europe, connection: :fast }
  rollout = Rollout(Scenario { bug: Bug { users, percent: 100, symptom: :crash } })
  canary = rollout.ledger.pair(:phone_europe_fast).canary
  expect canary.successes == 0 and canary.missing > 150
  revealed = rollout.unsealed_truth() else panic("it isn't a mystery")
  expect revealed.hurt_in(:phone_europe_fast) == canary.missing
    and revealed.hurt() == canary.missing
}

// Folds each minute's advice, counts and users hurt into one number. It unticks a group and widens
// every ten minutes, whatever the advice.
fn fingerprint(scenario: Scenario) -> Int {
  var rollout = Rollout(scenario), folded = 0
  while not rollout.is_over() {
    rollout.serve_minute_and_widen_if_due()
    var figures: List<Int> = [
      match rollout.advice() {
        :widen => 0
        :wait(_) => 1
        :revert(_) => 2
      },
    ]
    for group in Group.all {
      for tally in [rollout.ledger.pair(group).baseline, rollout.ledger.pair(group).canary] {
        figures.extend([tally.successes, tally.errors, tally.missing])
      }
    }

    for figure in figures + rollout.hurt_by_group { folded = (31 * folded + figure) % 999_999_937 }
    if rollout.minute() % 10 == 0 {
      rollout.set_required(Group.all[(scenario.seed + rollout.minute()) % group_count], false)
      rollout.widen()
    }
  }

  folded + rollout.hurt_each_hour_after()
}

// A link is only a setup and a seed, so this pins what old links show. Change the figure only when
// the traffic or the advice is meant to change, and then check the figures in README.md too.
test "without steering or a schedule, 65 setups give fixed counts, users hurt and advice" {
  scenarios =
    Story.all.map(story => story.scenario()) + List.filled_by(60, seed => mystery.invent(seed))
  expect scenarios.sum(fingerprint) == 33_408_462_505
}
