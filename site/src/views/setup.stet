// Where the engineer plants a bug, a skew or an outage.
import icons { Icon }
import ../challenge
import ../rules/groups { Connection, Device, Region, Segment }
import ../rules/scenario { Bug, Outage, Scenario, Skew }
import ../session

pub view Setup(planted: Scenario) {
  <aside class="panel setup" aria-label="Set the trap">
    <div class="intro">
      <h2>"Set the trap"</h2>
      <p class="note">"The advice can't see any of this. Any change restarts the rollout."</p>
    </div>
    <BugFields bug={planted.bug} on.change={session.start(Scenario { ..planted, bug: value })}/>
    <SkewFields skew={planted.skew} on.change={session.start(Scenario { ..planted, skew: value })}/>
    <OutageFields
      outage={planted.outage}
      on.change={session.start(Scenario { ..planted, outage: value })}
    />
    <footer>
      <span id="seed" class="note">"Traffic seed {planted.seed}"</span>
      <button class="small" on.click={session.start(planted.with_next_seed())}>
        <Icon name={icons.dices}/>"Reroll"
      </button>
      <button class="small share" on.click={challenge.copy_link(planted)}>
        <Icon name={icons.link}/>"Copy a link to challenge a friend"
      </button>
    </footer>
  </aside>
}

view BugFields(bug: Bug, on.change: Bug) {
  <fieldset>
    <legend><Icon name={icons.bug}/>"Plant a bug"</legend>
    <p class="amount">
      if bug.percent == 0 { "No bug" } else { "Breaks {bug.percent}% of their requests" }
    </p>
    <input
      type="range"
      aria-label="Bug size"
      min="0"
      max="100"
      value={bug.percent}
      on.input={on.change(Bug { ..bug, percent: value })}
    />
    <SegmentFields
      subject="Bug"
      users={bug.users}
      on.change={on.change(Bug { ..bug, users: value })}
    />
    <label class="symptom">
      <input
        type="checkbox"
        role="switch"
        checked={bug.symptom == :crash}
        on.change={on.change(Bug { ..bug, symptom: if checked { :crash } else { :error } })}
      />
      "Crashes without a report"
    </label>
  </fieldset>
}

view SkewFields(skew: Skew, on.change: Skew) {
  <fieldset>
    <legend><Icon name={icons.scale}/>"Skew who gets the canary"</legend>
    <p class="amount">
      if skew.factor == 1 {
        "No skew"
      } else if skew.users == Segment {} {
        "No skew until you pick who's favored"
      } else {
        "Up to {skew.factor} times as likely to get it"
      }
    </p>
    <input
      type="range"
      aria-label="Skew size"
      min="1"
      max="20"
      value={skew.factor}
      on.input={on.change(Skew { ..skew, factor: value })}
    />
    <SegmentFields
      subject="Skew"
      users={skew.users}
      on.change={on.change(Skew { ..skew, users: value })}
    />
  </fieldset>
}

view OutageFields(outage: Outage, on.change: Outage) {
  <fieldset>
    <legend><Icon name={icons.eye_off}/>"Lose measurements"</legend>
    <p class="amount">
      if outage.percent == 0 { "No outage" } else { "Loses {outage.percent}%, on both versions" }
    </p>
    <input
      type="range"
      aria-label="Outage size"
      min="0"
      max="100"
      value={outage.percent}
      on.input={on.change(Outage { ..outage, percent: value })}
    />
    <SegmentFields
      subject="Outage"
      users={outage.users}
      on.change={on.change(Outage { ..outage, users: value })}
    />
  </fieldset>
}

view SegmentFields(subject: Str, users: Segment, on.change: Segment) {
  <div class="segment">
    <label>
      "Device"
      <select
        aria-label="{subject} device"
        value={users.device}
        on.change={on.change(Segment { ..users, device: value })}
      >
        <option value="">"Any"</option>
        for device in Device.all { <option value={device.name}>{device.label}</option> }
      </select>
    </label>
    <label>
      "Region"
      <select
        aria-label="{subject} region"
        value={users.region}
        on.change={on.change(Segment { ..users, region: value })}
      >
        <option value="">"Any"</option>
        for region in Region.all { <option value={region.name}>{region.label}</option> }
      </select>
    </label>
    <label>
      "Connection"
      <select
        aria-label="{subject} connection"
        value={users.connection}
        on.change={on.change(Segment { ..users, connection: value })}
      >
        <option value="">"Any"</option>
        for connection in Connection.all {
          <option value={connection.name}>{connection.label}</option>
        }
      </select>
    </label>
  </div>
}
