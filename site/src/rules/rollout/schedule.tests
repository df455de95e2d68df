import ../fixtures { Move, make_move }
import ../stories { Story }

fn widenings(rollout: Rollout) -> List<Int> {
  rollout.decisions.filter(made => made.choice is :widen_to(_)).map(made => made.minute)
}

fn run_to_the_end(scenario: Scenario, schedule: Schedule) -> Rollout {
  var rollout = Rollout(scenario)
  rollout.set_schedule(schedule)
  while rollout.can_wait() { rollout.serve_minute_and_widen_if_due() }
  rollout
}

test "a healthy release is widened at each multiple of the chosen time, and the last ships it" {
  (schedule, minutes) = each(
    (Schedule.every_15, [15, 30, 45, 60]),
    (Schedule.every_30, [30, 60, 90, 120]),
    (Schedule.every_45, [45, 90, 135, 180]),
  )

  rollout = run_to_the_end(Scenario {}, schedule)
  expect widenings(rollout) == minutes and rollout.ending == :shipped
}

test "left alone, a schedule never widens a story's bug" {
  story = each(Story.hidden_bug, Story.silent_crash, Story.blind_spot)
  rollout = run_to_the_end(story.scenario(), each(Schedule.all))
  expect widenings(rollout).is_empty() and rollout.minute() == 180
}

test "a stage that's due waits for advice to widen, and the next one's time counts from then" {
  var rollout = Rollout(Story.blind_spot.scenario())
  rollout.set_schedule(:every_15)
  for _ in 3..20 { rollout.serve_minute_and_widen_if_due() }
  rollout.hold_back([:desktop_asia_fast])
  expect rollout.stage == :first and rollout.due_at() == 21
  rollout.serve_minute_and_widen_if_due()
  expect widenings(rollout) == [21] and rollout.due_at() == 36
}

test "once time is up, a schedule widens nothing" {
  var rollout = run_to_the_end(Scenario {}, :off)
  rollout.set_schedule(:every_15)
  rollout.serve_minute_and_widen_if_due()
  expect rollout.advice() is :widen and rollout.stage == :first and rollout.due_at() == 181
}

test "picking the same schedule is no decision, and none is picked after the end" {
  var rollout = Rollout(Scenario {})
  for schedule in [Schedule.off, :every_30, :every_30] { rollout.set_schedule(schedule) }
  rollout.revert()
  rollout.set_schedule(:off)
  expect rollout.decisions.map(made => made.choice) == [:set_schedule(:every_30), :revert]
}

const forever = Int.max_value()

type Minutes = Int where 0 <= it <= 45

// The model is an engineer who has no schedule, but watches the clock and presses Widen herself.
test "a schedule does what she would do by hand, with a stopwatch" (
  story: Story,
  first: Schedule,
  steps: [(Move, Minutes); 7],
) {
  set_time_limit(120s)
  var rollout = Rollout(story.scenario()), by_hand = Rollout(story.scenario())
  var chosen = first
  rollout.set_schedule(first)
  for (move, minutes) in steps {
    make_move(edit rollout, move)
    if move is :pick(schedule) { chosen = schedule } else { make_move(edit by_hand, move) }
    for _ in 0..minutes {
      if not by_hand.can_wait() { break }
      time = [forever, 15, 30, 45][Int(chosen)]
      began = widenings(by_hand).last() else 0
      if chosen != :off {
        expect rollout.due_at() == max(began + time, by_hand.minute() + 1)
      }

      rollout.serve_minute_and_widen_if_due()
      by_hand.serve_minute()
      if by_hand.minute() - began >= time and by_hand.advice() is :widen { by_hand.widen() }
    }
  }

  expect widenings(rollout) == widenings(by_hand) and rollout.ending == by_hand.ending
  expect rollout.ledger == by_hand.ledger and rollout.outlook() == by_hand.outlook()
}
