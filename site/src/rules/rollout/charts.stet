// What the rate cards show and draw, minute by minute.
part of rollout

// How things stood at the end of a minute, after any steering in it.
pub data Snapshot { stage: Stage, overall: Comparison?, same_mix: Comparison? }

fn Snapshot.new(stage: Stage, ledger: Ledger, steering: Steering) -> Snapshot {
  same_mix = compare.same_mix(steering.judged(ledger), :errors)
  Snapshot { stage, overall: compare.overall(ledger), same_mix }
}

// The two ways to compare the versions over all the groups.
pub type Measure = overall | same_mix

// What a rate card shows: a comparison for each minute so far.
pub fn Rollout.series(self, measure: Measure) -> List<Comparison?> {
  claim result.size == @minute()

  // It ends with what the counts give now.
  claim if result.last() is some(latest) {
    match measure {
      :overall => identical(latest, compare.errors(@ledger.total))
      :same_mix => identical(latest, compare.same_mix(@judged(), :errors))
    }
  }

  match measure {
    :overall => @history.map(snapshot => snapshot.overall)
    :same_mix => @history.map(snapshot => snapshot.same_mix)
  }
}
