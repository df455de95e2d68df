// Once the rollout is over: what was planted, who was hurt, and how other habits would have fared.
import icons { Icon }
import ../rules/advice { Advice, Doubt }
import ../rules/groups { Group }
import ../rules/replay { replay }
import ../rules/rollout { Rollout }
import ../rules/truth { Truth }
import ../session
import ./advice_words { intolerable_rise, worst_shortage }
import ./decision_list { DecisionList }
import ./group_words { count_others, describe_share }
import ./truth_words { describe_bug, describe_outage, describe_skew }

fn judge(run: Rollout) -> (Text, Literal) {
  reached: List<Group> = if run.ending == :shipped { run.released_to() } else { [] }
  share = describe_share(reached)
  match truth_of(run).judge(reached) {
    :shipped_bug => ("You shipped a bug to everyone.", "tone-bad")
    :shipped_bug_to_some => ("You shipped a bug to {share}.", "tone-bad")
    :contained_bug => ("You contained the bug, and shipped to {share}.", "tone-good")
    :shipped_healthy => ("You shipped a healthy release.", "tone-good")
    :shipped_healthy_to_some =>
      ("You kept a healthy release from some: only {share} got it.", "tone-doubt")
    :stopped_bug => ("You stopped a real bug.", "tone-good")
    :stopped_healthy => ("You reverted a healthy release.", "tone-doubt")
  }
}

fn truth_of(run: Rollout) -> Truth {
  run.unsealed_truth() else panic("a rollout that's over is unsealed")
}

pub view Debrief() {
  live planted = truth_of(session.current).scenario
  live advised = replay(@planted, :follow_advice)
  live trusting = replay(@planted, :trust_overall_rate)

  own = session.current
  (headline, tone) = judge(own)
  most_hurt = max(toll(own), max(toll(@advised), toll(@trusting)))

  <section id="debrief" class="panel debrief {tone}" aria-label="The truth">
    <h2 id="judgment" tabindex="-1" autofocus>{headline}</h2>
    <WhatHappened
      revealed={truth_of(own)}
      was_steered={own.decisions.any(made => made.is_steering())}
    />
    <div class="outcomes">
      <Outcome title="Your rollout" run={own} most_hurt={most_hurt}/>
      <Outcome
        title="Following the advice"
        run={@advised}
        most_hurt={most_hurt}
        last_advice={@advised.advice()}
      />
      <Outcome title="Trusting the overall rate" run={@trusting} most_hurt={most_hurt}/>
    </div>
    <p class="note">
      "A user is hurt if the canary failed them where the old version would have worked. The other two "
      "rollouts replay the same scenario and seed. They never steer or use a schedule, and the advice "
      "there requires every group."
    </p>
    // The console's buttons were at the top, and a late press there mustn't wipe the debrief.
    <button class="primary again" on.click={session.start(@planted)}>
      <Icon name={icons.rotate_ccw}/>"Run it again"
    </button>
    <DecisionList made={own.decisions}/>
  </section>
}

view WhatHappened(revealed: Truth, was_steered: Bool) {
  planted = revealed.scenario
  victims = Group.all.filter(group => revealed.hurt_in(group) > 0)

  <dl class="truth">
    <dt>"Bug"</dt><dd>{describe_bug(planted.bug)}</dd>
    <dt>"Skew"</dt><dd>{describe_skew(planted.skew, was_steered)}</dd>
    <dt>"Outage"</dt><dd>{describe_outage(planted.outage)}</dd>
    <dt>"Hurt"</dt>
    <dd class="victims">
      if victims.is_empty() { "Nobody, during the rollout." }
      for group in victims {
        <span class="verdict tone-bad">
          "{group.label()}: {revealed.hurt_in(group).with_commas()}"
        </span>
      }
    </dd>
  </dl>
}

// The users hurt during a rollout and in the hour after it.
fn toll(run: Rollout) -> Int { truth_of(run).hurt() + run.hurt_each_hour_after() }

// Running out of time is neither a good call nor a bad one.
fn describe_ending(run: Rollout) -> (Str, Literal) {
  if run.ending == :out_of_time { return ("Ran out of time", "tone-neutral") }
  (_, tone) = judge(run)
  (if run.ending == :shipped { "Shipped" } else { "Reverted" }, tone)
}

view Outcome(title: Str, run: Rollout, most_hurt: Int, last_advice: Advice? = none) {
  (ending, tone) = describe_ending(run)
  hurt = truth_of(run).hurt()
  hourly = run.hurt_each_hour_after()
  percent_for_a_user = 100.0 / F64(max(most_hurt, 1))

  <div class="outcome {tone}">
    <h3>{title}</h3>
    <p class="ending">"{ending} at minute {run.minute()}"</p>
    <p>
      <strong>{hurt.with_commas()}</strong>
      if hurt == 1 { " user hurt" } else { " users hurt" }
    </p>
    <div class="toll">
      <span class="during" style.width="{(F64(hurt) * percent_for_a_user).round_to(2)}%"></span>
      <span class="after" style.width="{(F64(hourly) * percent_for_a_user).round_to(2)}%"></span>
    </div>
    <p class="note" class.ongoing={hourly > 0}>
      if hourly > 0 {
        "and about {hourly.with_commas()} more each hour"
      } else {
        "and none after that"
      }
    </p>
    if run.ending == :out_of_time {
      <p class="withdrawn">
        "The canary was withdrawn."
        if last_advice is some(:wait(doubt)) { " {last_doubt(doubt, run)}" }
      </p>
    }
  </div>
}

// What the advice was still waiting for when time ran out.
fn last_doubt(doubt: Doubt, run: Rollout) -> Text {
  awaited = match doubt {
    :too_few_in(found) => {
      worst = worst_shortage(found, run)
      for_groups(found, worst.label, "had {worst.samples} of its {worst.needed} samples")
    }
    :suspect_in(:errors, found) =>
      for_groups(found, found[0].label(), "looked worse but not clearly so")
    :suspect_in(:missing_reports, found) =>
      for_groups(found, found[0].label(), "may have been crashing")
    :could_be_worse | :margin_kept_wide_by(_) => "to rule out {intolerable_rise(run)}"
  }

  "The advice was waiting {awaited}."
}

fn for_groups(found: [Group], named: Str, state: Str) -> Text {
  "for {named}, which {state}" + count_others(found, ", and for ")
}
