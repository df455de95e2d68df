// The part of the console that shows how the canary is being steered, and its schedule.
import icons { Icon }
import ../session
import ./group_words { describe_share, name_all }
import ./schedule_picker { SchedulePicker }

pub view SteeringBar() {
  held = session.current.steering.held

  <div class="steering">
    <label>
      <input
        type="checkbox"
        role="switch"
        checked={session.current.steering.is_balanced}
        on.change={session.set_balanced(checked)}
      />
      "Balance the canary"
    </label>
    <SchedulePicker/>
    <div role="status">
      if not held.is_empty() {
        <p id="held" class="held">
          <Icon name={icons.hand}/><strong>"Held back on the old version:"</strong>
          " {name_all(held)}, {describe_share(held)}."
        </p>
      }
    </div>
  </div>
}
