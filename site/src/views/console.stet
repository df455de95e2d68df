// The rollout's progress, the engineer's four buttons, and the advice.
import icons { Icon }
import widgets/dialog
import ../rules/advice { Advice }
import ../rules/rollout { window_minutes }
import ../rules/stages { Stage }
import ../session
import ./advice_words { describe_outlook, headline, reason }
import ./group_words { name_some }
import ./steering_bar { SteeringBar }
import ./unknown_words { describe_unknowns }

table tone(advised: Advice) -> Literal {
  :widen     => "tone-good"
  :wait(_)   => "tone-doubt"
  :revert(_) => "tone-bad"
}

// Holds the console and all that's below it. Its height helps to keep the buttons still.
pub view ConsoleColumn(children: view(), ...div) {<div class="console-column" ...>children()</div>}

pub view RolloutConsole() {
  advised = session.current.advice()
  outlook = session.current.outlook()

  <section class="panel console {tone(advised)}" aria-label="Rollout">
    // Whatever changes height goes below the buttons, so that they hold still under her finger.
    <div class="controls">
      <Progress/>
      <Choices advised={advised}/>
    </div>
    // This takes the focus when an offer is taken, and its button goes.
    <div class="advice" tabindex="-1">
      <h2 aria-live="polite">
        <small>"Advice"</small><strong id="advice">{headline(advised)}</strong>
      </h2>
      <div class.compact={advised is :widen | :wait(:too_few_in(_))}>
        <p id="reason">{reason(session.current)}</p>
        if outlook is some(found) { <p id="outlook">{describe_outlook(found)}</p> }
        if advised is :widen {
          <ul id="unknowns" aria-label="What could still be hidden">
            for sentence in describe_unknowns(session.current.unknowns()) { <li>{sentence}</li> }
          </ul>
        }
        <Offer/>
      </div>
    </div>
    <SteeringBar/>
  </section>
}

view Offer() {
  offered = session.current.way_out()

  if not offered.is_empty() {
    // The second half of a double click could land on a second offer.
    <button
      id="offer"
      class="small"
      on.click={if event.click_count <= 1 { session.hold_back(offered) }}
    >
      <Icon name={icons.hand}/>"Or hold back {name_some(offered)}"
    </button>
  }
}

view Progress() {
  current = session.current

  <div class="progress">
    <p id="share" class="note">"The canary's share of traffic"</p>
    <ol class="stages" aria-labelledby="share">
      for stage in Stage.all {
        <li
          class.done={Int(stage) < Int(current.stage)}
          aria-current={if stage == current.stage { "step" }}
        >
          "{stage.percent}%"
        </li>
      }
      <li>"100%"</li>
    </ol>
  </div>
  <p id="clock">
    if current.can_wait() {
      "Minute {current.minute()} of {window_minutes}"
    } else {
      "Time is up. Decide now."
    }
  </p>
}

view Choices(advised: Advice) {
  can_wait = session.current.can_wait()

  <div class="choices">
    <button
      id="run-or-pause"
      class.primary={advised is :wait(_)}
      disabled={not can_wait}
      on.click={if session.is_running { session.pause() } else { session.resume() }}
    >
      if session.is_running {
        <Icon name={icons.pause}/>"Pause"
      } else {
        <Icon name={icons.play}/>"Run traffic"
      }
    </button>
    <button
      disabled={not can_wait}
      data-tip="Jumps up to {session.minutes_in_a_skip} minutes, and stops early if there's something to decide"
      data-tip-side="top"
      on.click={session.skip_ahead()}
    >
      <Icon name={icons.fast_forward}/>"Skip ahead"
    </button>
    // The second half of a double click would land on the next stage's offer.
    <button class.primary={advised is :widen} on.click={if event.click_count <= 1 { widen() }}>
      <Icon name={icons.trending_up}/>"Widen to {session.current.stage.next_percent()}%"
    </button>
    <button class.primary={advised is :revert(_)} on.click={session.revert()}>
      <Icon name={icons.undo_2}/>"Revert now"
    </button>
  </div>
}

action widen() {
  skip if running

  if session.current.advice() is not :widen {
    session.pause()
    is_sure = await dialog.confirm(
      "Widen against the advice?",
      detail: reason(session.current),
      accept: "Widen anyway",
      is_destructive: true,
    )
    if not is_sure { return }
  }

  session.widen()
}
