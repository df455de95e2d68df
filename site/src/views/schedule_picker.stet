// Where the engineer picks a schedule, and sees when it's due.
import ../rules/rollout { Rollout, Schedule, window_minutes }
import ../session

fn describe_due(current: Rollout) -> Text? {
  // The advice can turn in any minute, so no widening is promised outright.
  claim if result is some(sentence) {
    sentence == "Not due before time is up" or sentence.ends_with(", if that's advised by then")
  }

  minute = try current.due_at()
  if minute > window_minutes { return "Not due before time is up" }
  "Due to widen to {current.stage.next_percent()}% at minute {minute}, if that's advised by then"
}

pub view SchedulePicker() {
  <div class="schedule">
    <label>
      "Widen every"
      <select value={session.current.schedule} on.change={session.set_schedule(value)}>
        for choice in Schedule.all {
          <option value={choice.name}>
            if choice.minutes is some(minutes) { "{minutes} minutes" } else { "Off" }
          </option>
        }
      </select>
    </label>
    if describe_due(session.current) is some(sentence) { <p id="due">{sentence}</p> }
  </div>
}
