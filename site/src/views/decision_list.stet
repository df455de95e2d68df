import ../rules/rollout { Choice, Decision }
import ./group_words { name_all }

fn describe(choice: Choice) -> Text {
  match choice {
    :hold_back(held) => "Held back {name_all(held)}"
    :let_back_in(group) => "Let {group.label()} back in"
    :set_balanced(true) => "Balanced the canary"
    :set_balanced(false) => "Stopped balancing the canary"
    :set_required(group, true) => "Ticked {group.label()}"
    :set_required(group, false) => "Unticked {group.label()}"
    :set_schedule(chosen) => match chosen.minutes {
      some(minutes) => "Scheduled a widening every {minutes} minutes"
      none => "Turned the schedule off"
    }
    :widen_to(percent) => "Widened to {percent}%"
    :revert => "Reverted"
  }
}

pub view DecisionList(made: List<Decision>) {
  <div>
    <h3>"What you did"</h3>
    <ol id="decisions">
      for at, decision in made key at {
        <li>
          <span class="minute">"Minute {decision.minute} "</span>
          <span>
            {describe(decision.choice)}
            if decision.is_on_schedule { " on schedule" }
            if decision.is_against_advice {
              " " <span class="verdict tone-doubt">"against the advice"</span>
            }
          </span>
        </li>
      }
    </ol>
  </div>
}
