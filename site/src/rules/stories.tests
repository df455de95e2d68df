import ./replay { replay }
import ./rollout { Ending }

test "each story ends as its title says, by the advice and by the overall rate" {
  story = each(Story.all)
  expected: (Ending?, Ending?) = match story {
    :hidden_bug | :silent_crash => (:reverted, :shipped)
    :blind_spot => (:out_of_time, :shipped)
    :false_alarm => (:shipped, :reverted)
    :clean_release => (:shipped, :shipped)
  }

  expect replay(story.scenario(), :follow_advice).ending == expected.0
  expect replay(story.scenario(), :trust_overall_rate).ending == expected.1
}

test "the advice doesn't rest on a lucky seed" {
  set_time_limit(120s)
  story = each(Story.all)
  scenarios = List.filled_by(40, seed => Scenario { ..story.scenario(), seed })
  shipped = scenarios.count(scenario => replay(scenario, :follow_advice).ending == :shipped)

  // A healthy release is sometimes reverted by bad luck, but no planted bug may get through.
  if story.scenario().bug.percent > 0 { expect shipped == 0 } else { expect shipped >= 37 }
}
