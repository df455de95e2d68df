// The rollout that's on the screen, and its clock.
import ./challenge
import ./rules/advice { Advice }
import ./rules/groups { Group }
import ./rules/mystery
import ./rules/rollout { Rollout, Schedule }
import ./rules/scenario { Scenario, seed_count }
import ./rules/stories { Story }

const time_for_a_minute = 250ms
pub const minutes_in_a_skip = 30

pub var current = Rollout(Story.hidden_bug.scenario())
pub var is_running = false

live is_scheduled = @current.schedule != :off

// What was planted, or none while that's sealed.
pub live setup = @current.unsealed_truth()?.scenario

task clock {
  run while @is_running

  loop {
    await sleep(time_for_a_minute)
    @is_running = advance_clock()
  }
}

// Returns false once there's something new to decide, so that the clock doesn't run past it.
fn advance_clock() -> Bool {
  before = @current.advice()
  @current.serve_minute_and_widen_if_due()
  @current.can_wait() and not is_news(before, @current.advice(), @is_scheduled)
}

// A schedule acts on advice to widen by itself, so that leaves her nothing to decide.
table is_news(before: Advice, after: Advice, is_scheduled: Bool) -> Bool {
  _          | :wait(_)   | _    => false
  _          | :widen     | true => false
  :widen     | :widen     | _    => false
  :revert(_) | :revert(_) | _    => false
  _          | _          | _    => true
}

pub fn start(planted: Scenario, as_mystery: Bool = false) {
  @current = Rollout(planted, is_mystery: as_mystery)
  pause()
  challenge.forget_link()
}

// This is the one rollout that the address goes on naming, so that a reload opens it again.
pub fn start_from_link(planted: Scenario) { @current = Rollout(planted, is_mystery: true) }

pub fn start_mystery() {
  start(mystery.invent(Random.below(seed_count)), as_mystery: true)
}

pub fn set_required(group: Group, is_required: Bool) {
  pause_on_news(() => @current.set_required(group, is_required))
}

pub fn hold_back(chosen: [Group]) { pause_on_news(() => @current.hold_back(chosen)) }
pub fn let_back_in(group: Group) { pause_on_news(() => @current.let_back_in(group)) }
pub fn set_balanced(is_balanced: Bool) { pause_on_news(() => @current.set_balanced(is_balanced)) }

// The arrow keys pick each choice that they pass through, and none of those may be acted on.
pub fn set_schedule(chosen: Schedule) {
  claim not @is_running

  @current.set_schedule(chosen)
  pause()
}

fn pause_on_news(change: fn()) {
  before = @current.advice()
  change()
  if is_news(before, @current.advice(), @is_scheduled) { pause() }
}

pub fn resume() { @is_running = @current.can_wait() }
pub fn pause() { @is_running = false }

pub fn skip_ahead() {
  pause()
  for _ in 0..minutes_in_a_skip {
    if not advance_clock() { break }
  }
}

pub fn widen() {
  @current.widen()

  // After a long wait, the samples may already be enough for the next stage too.
  if @current.advice() is :widen and not @is_scheduled { pause() } else { resume() }
}

pub fn revert() {
  @current.revert()
  pause()
}
