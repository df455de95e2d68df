import ./replay { Habit, replay }

fn is_solved(planted: Scenario, habit: Habit) -> Bool {
  (replay(planted, habit).ending == :reverted) == (planted.bug.percent > 0)
}

test "the advice solves nearly every mystery, and the overall rate gets many wrong" {
  set_time_limit(120s)
  mysteries = List.filled_by(100, seed => invent(seed))
  buggy = mysteries.filter(planted => planted.bug.percent > 0)
  expect 45 < buggy.size < 75
  expect buggy.all(planted => is_solved(planted, :follow_advice))
  expect mysteries.count(planted => is_solved(planted, :follow_advice)) >= 97
  expect mysteries.count(planted => is_solved(planted, :trust_overall_rate)) < 70
}

test "a healthy mystery with an outage in a small, slow group can be shipped on advice" {
  planted = invent(889)
  expect planted.bug.percent == 0 and planted.outage.users.connection == :slow
  expect is_solved(planted, :follow_advice)
}
