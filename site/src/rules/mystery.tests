import ./replay { Habit, replay }
import ./rollout { Rollout }

fn is_solved(planted: Scenario, habit: Habit) -> Bool {
  ending = replay(planted, habit).ending
  if planted.bug.percent > 0 { ending == :reverted } else { ending == :shipped }
}

test "the advice solves nearly every mystery, and the overall rate gets many wrong" {
  set_time_limit(120s)
  mysteries = List.filled_by(100, seed => invent(seed))
  buggy = mysteries.filter(planted => planted.bug.percent > 0)
  expect 45 < buggy.size < 75
  expect buggy.all(planted => is_solved(planted, :follow_advice))
  expect mysteries.count(planted => is_solved(planted, :follow_advice)) >= 97
  expect mysteries.count(planted => is_solved(planted, :trust_overall_rate)) < 70
}

test "a healthy mystery with an outage in a small, slow group can be shipped on advice" {
  planted = invent(889)
  expect planted.bug.percent == 0 and planted.outage.users.connection == :slow
  expect is_solved(planted, :follow_advice)
}

// The bug is taken out, so that only a lack of samples can hold the rollout up.
test "a mystery's outage leaves time for every stage's samples" {
  set_time_limit(120s)
  planted = invent(each(0..1000))
  if planted.outage.percent == 0 { return }

  var rollout = Rollout(Scenario { ..planted, bug: Bug {} })
  while rollout.can_wait() {
    needed = rollout.stage.samples_needed
    has_samples = Group.all.all(group => rollout.ledger.pair(group).fewest_samples() >= needed)
    if has_samples { rollout.widen() } else { rollout.serve_minute() }
  }

  expect rollout.ending == :shipped
}
