import icons { Icon }
import widgets/dialog
import ../rules/compare { standard_errors }
import ../rules/groups { group_count }
import ../rules/stages { Stage }
import ../rules/traffic { users_a_minute }
import ./figures { points }

pub view Help(on.close) {
  <dialog.Dialog class="help" aria-label="How it works" on.close={on.close()}>
    <header>
      <h2>"How it works"</h2>
      <button class="ghost icon" aria-label="Close" on.click={on.close()}>
        <Icon name={icons.x}/>
      </button>
    </header>
    <p>
      "A canary is a new version that gets a small share of the traffic. Here, "
      "{users_a_minute.with_commas()} made-up users arrive each minute, and each sends one request."
    </p>
    <h3>"Why the overall rate misleads"</h3>
    <p>
      "Slow connections fail more often on any version. A canary that gets fewer of them looks good "
      "even if it's broken, and one that gets more looks bad even if it's fine. So the console compares "
      "the versions within {group_count} groups, and then weights each group by its share of all traffic."
    </p>
    <h3>"When it says revert"</h3>
    <p>
      "Errors or missing reports are clearly higher on the canary, in one group or at the same mix. "
      "A gap is clear once it's past its margin, which is {standard_errors} standard errors."
    </p>
    <h3>"When it says widen"</h3>
    <p>
      "Nothing is clearly worse, no group is marked “Maybe worse” or “Maybe crashing”, every required "
      "group has enough samples of both versions, and the same-mix gap in errors plus its margin is "
      "small enough. Until then, it says wait."
    </p>
    <ul>
      for stage in Stage.all {
        <li>
          "{stage.percent}% → {stage.next_percent()}%: {stage.samples_needed.with_commas()} samples, "
          "and at worst {points(stage.tolerance)} points"
        </li>
      }
    </ul>
    <p>
      "That doesn't rule out harm in each group. So the advice gives the largest rise in errors and the "
      "largest crash that could still be hidden, and calls a group unchecked if it's unticked and short "
      "of samples."
    </p>
    <h3>"Holding a group back"</h3>
    <p>
      "From the next minute its users all get the old version, even after you ship. Its counts stay in "
      "the table and the overall rate, but it leaves the advice and the same mix at once. Let it back in, "
      "and it's required, and judged on all its counts. The last group can't be held back. Unticking is "
      "different: that only excuses a group's samples, and its users still get the canary."
    </p>
    <h3>"Balancing the canary"</h3>
    <p>
      "This overrides any skew, from the next minute. The stage's share of the users who aren't held back "
      "is split equally among their groups, so small ones get their samples sooner. No group has more "
      "than half its users on the canary, and the others share the excess."
    </p>
    <h3>"Widening on a schedule"</h3>
    <p>
      "Pick a time under “Widen every”, and once a stage has run that long, the page widens it for you. "
      "From 50%, that ships the release. A stage's time counts from the last widening, or else from "
      "minute 0, and nothing else restarts it. The schedule never overrules the advice: while that's to "
      "wait or revert, a stage that's due stays as it is. Advice to widen no longer stops the clock, but "
      "advice to revert does. You can still widen by hand, revert, or change the schedule. Any "
      "change of the schedule stops the clock."
    </p>
    <h3>"How long a wait is"</h3>
    <p>
      "That's a rough estimate, from the slowest required group's pace since the stage or the steering "
      "last changed."
    </p>
    <h3>"Silence isn't success"</h3>
    <p>
      "A request whose report never arrives doesn't count as a success, or as a sample. A few go "
      "missing even on a good day. But where both versions lose many reports, a small crash can hide "
      "among them, and the advice may still be to widen."
    </p>
  </dialog.Dialog>
}
