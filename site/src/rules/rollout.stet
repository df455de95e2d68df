// One rollout, from its first minutes until it's shipped or reverted.
import random
import ./advice { Advice }
import ./compare { Comparison }
import ./counts { Ledger }
import ./decisions { Choice, Decision }
import ./groups { Group, group_count }
import ./pace { Checkpoint, Outlook }
import ./scenario { Scenario }
import ./schedule { Schedule }
import ./stages { Stage }
import ./steering { Steering }
import ./traffic
import ./truth { Truth }
import ./unknowns { Unknowns }

// A rollout opens with a little traffic already measured, so there's always something to look at.
pub const opening_minutes = 3

// After this, there's no more waiting.
pub const window_minutes = 180

// A rollout that's out of time has its canary withdrawn, though nobody decided against it.
pub type Ending = shipped | reverted | out_of_time

// How things stood at the end of a minute, after any steering in it.
pub data Snapshot { stage: Stage, overall: Comparison?, same_mix: Comparison? }

// The two ways to compare the versions over all the groups.
pub type Measure = overall | same_mix

// The private fields are a mystery's secret. Other files get them only from `unsealed_truth`.
pub type Rollout {
  pub readonly is_mystery: Bool,
  pub readonly stage: Stage = :first,
  pub readonly ledger: Ledger,
  pub readonly history: List<Snapshot> = [],
  pub readonly waived: List<Group> = [],
  pub readonly steering: Steering = Steering {},
  pub readonly schedule: Schedule = :off,
  // This is when the stage or the steering last changed, or else the start.
  pub readonly last_change: Checkpoint = Checkpoint { minute: 0, ledger: Ledger() },
  pub readonly decisions: List<Decision> = [],
  pub readonly ending: Ending? = none,
  scenario: Scenario,
  hurt_by_group: List<Int>,
}
  claim @history.size <= window_minutes
  claim if @ending == :out_of_time { @history.size == window_minutes }
  // No minute ran at a later stage than this one.
  claim every snapshot in @history { Int(snapshot.stage) <= Int(@stage) }
  // Each user who has arrived is counted exactly once, and in their own group.
  claim @ledger.total.requests() == @history.size * traffic.users_a_minute
  claim every group: Group {
    @ledger.pair(group).requests() == @history.size * traffic.arrivals_a_minute(group)
  }
  // Some group always gets the release, and one that's held back is never waived as well.
  claim any group: Group { not @steering.held.has(group) }
  claim every group: Group { not (@steering.held.has(group) and @waived.has(group)) }
  // The last snapshot is never behind the counts or the steering.
  claim if @history.last() is some(latest) {
    identical(latest.overall, compare.overall(@ledger))
      and identical(latest.same_mix, compare.same_mix(@ledger.without(@steering.held), :errors))
  }
  claim @hurt_by_group.size == group_count
  // A user whom the canary hurt is never counted as a success, even if their report was lost.
  claim every group: Group {
    spec canary = @ledger.pair(group).canary
    0 <= @hurt_by_group[Int(group)] <= canary.errors + canary.missing
  }

// The proofs about the reweighting bound the counts, and that leaves no rollout out.
pub proof fn every_rollout_is_within_bounds(rollout: Rollout) {
  claim compare.is_within_bounds(rollout.ledger)
  claim compare.is_within_bounds(rollout.judged())
}

pub fn Rollout.new(scenario: Scenario, is_mystery: Bool = false) -> Rollout {
  claim result.minute() == opening_minutes and not result.is_over()
  claim result.stage == :first and result.waived.is_empty() and result.steering == Steering {}
  claim result.schedule == :off and result.minutes_in_stage() == opening_minutes
  claim result.is_mystery == is_mystery and result.scenario == scenario

  hurt_by_group = List.filled(group_count, 0)
  var rollout = Rollout { is_mystery, ledger: Ledger(), scenario, hurt_by_group }
  for _ in 0..opening_minutes { rollout.run_minute() }
  rollout
}

pub fn Rollout.minute(self) -> Int { @history.size }
fn Rollout.now(self) -> Checkpoint { Checkpoint { minute: @history.size, ledger: @ledger } }
pub fn Rollout.is_over(self) -> Bool { @ending is not none }
pub fn Rollout.can_wait(self) -> Bool { not @is_over() and @minute() < window_minutes }

// The minutes since the last widening, or else since the start.
fn Rollout.minutes_in_stage(self) -> Int { @history.count(snapshot => snapshot.stage == @stage) }

pub fn Rollout.unsealed_truth(self) -> Truth? {
  claim (result is none) == (@is_mystery and @ending is none)

  // What it reveals is what was planted, which no method changes.
  claim if result is some(revealed) {
    revealed.scenario == @scenario and revealed.hurt_by_group == @hurt_by_group
  }

  if @is_mystery and not @is_over() { return none }
  Truth { scenario: @scenario, hurt_by_group: @hurt_by_group }
}

// Whatever a sealed mystery is asked, another secret would give the same answer. A new public
// method that reads a Rollout needs a line here.
pub proof fn a_sealed_mystery_gives_nothing_away(one: Rollout, other: Rollout) {
  require one.is_mystery and other.is_mystery and one.ending is none and other.ending is none
  require identical(one.ledger, other.ledger) and identical(one.history, other.history)
  require one.stage == other.stage and one.waived == other.waived and one.steering == other.steering
  require identical(one.last_change, other.last_change) and one.schedule == other.schedule
  claim identical(one.unsealed_truth(), other.unsealed_truth())
  claim identical(one.advice(), other.advice())
  claim identical(one.outlook(), other.outlook()) and one.way_out() == other.way_out()
  claim identical(one.unknowns(), other.unknowns())
  claim every measure: Measure { identical(one.series(measure), other.series(measure)) }
  claim every group: Group { one.is_required(group) == other.is_required(group) }
  claim every group: Group { one.is_held(group) == other.is_held(group) }
  claim every chosen: List<Group> { one.can_hold_back(chosen) == other.can_hold_back(chosen) }
  claim identical(one.judged(), other.judged()) and one.released_to() == other.released_to()
  claim one.minute() == other.minute() and one.can_wait() == other.can_wait()
  claim one.is_over() == other.is_over()
  claim one.due_at() == other.due_at()
}

pub fn Rollout.hurt_each_hour_after(self) -> Int {
  // This gives nothing away while a mystery is sealed.
  claim if not @is_over() { result == 0 }

  if @ending == :shipped { traffic.hurt_an_hour(@scenario, @released_to()) } else { 0 }
}

pub fn Rollout.is_held(self, group: Group) -> Bool { @steering.held.has(group) }

// The groups that get the release if it ships.
pub fn Rollout.released_to(self) -> List<Group> { Group.all.filter(group => not @is_held(group)) }

// The counts that the advice and the same mix go by.
pub fn Rollout.judged(self) -> Ledger { @ledger.without(@steering.held) }

pub fn Rollout.can_hold_back(self, chosen: [Group]) -> Bool {
  claim result
    == (not @is_over() and any group: Group { not @is_held(group) and not chosen.has(group) })

  not @is_over() and @released_to().any(group => not chosen.has(group))
}

// Steering never erases a count or a hurt user, redraws an earlier minute, or restarts the stage's
// time. Once the rollout is over, it changes nothing at all.
spec fn is_only_steered(before: Rollout, after: Rollout) -> Bool {
  identical(after.ledger, before.ledger)
    and after.hurt_by_group == before.hurt_by_group
    and after.stage == before.stage
    and after.minutes_in_stage() == before.minutes_in_stage()
    and after.schedule == before.schedule
    and after.ending == before.ending
    and after.scenario == before.scenario
    and after.is_mystery == before.is_mystery
    and after.minute() == before.minute()
    and (every at in 0..before.minute() - 1 { identical(after.history[at], before.history[at]) })
    and (not before.is_over() or identical(after, before))
}

pub fn Rollout.hold_back(edit self, chosen: [Group]) {
  claim is_only_steered(old self, self) and @steering.is_balanced == old @steering.is_balanced
  claim every group: Group {
    spec is_taken = chosen.has(group) and old @can_hold_back(chosen)
    @is_held(group) == (old @is_held(group) or is_taken)
      and @is_required(group) == (old @is_required(group) and not is_taken)
  }

  if not @can_hold_back(chosen) { return }
  @waived.retain(group => not chosen.has(group))
  held = Group.all.filter(group => @is_held(group) or chosen.has(group))
  @steer(Steering { ..@steering, held }, :hold_back(chosen))
}

pub fn Rollout.let_back_in(edit self, group: Group) {
  claim is_only_steered(old self, self) and @steering.is_balanced == old @steering.is_balanced
  claim if old @is_held(group) and not @is_over() { @is_required(group) }
  claim every other: Group { other == group or @is_held(other) == old @is_held(other) }
  claim @waived == old @waived

  held = @steering.held.filter(other => other != group)
  @steer(Steering { ..@steering, held }, :let_back_in(group))
}

pub fn Rollout.set_balanced(edit self, is_balanced: Bool) {
  claim is_only_steered(old self, self) and (@is_over() or @steering.is_balanced == is_balanced)
  claim @steering.held == old @steering.held and @waived == old @waived

  @steer(Steering { ..@steering, is_balanced }, :set_balanced(is_balanced))
}

fn Rollout.steer(edit self, take next: Steering, take choice: Choice) {
  proved require any group: Group { not next.held.has(group) }
  proved require every group: Group { not (next.held.has(group) and @waived.has(group)) }
  claim is_only_steered(old self, self) and @waived == old @waived
  claim @is_over() or @steering == next

  if @is_over() or next == @steering { return }
  @note(choice)
  @last_change = @now()
  @steering = next
  @history[@history.size - 1].same_mix = compare.same_mix(@ledger.without(@steering.held), :errors)
}

fn Rollout.note(
  edit self,
  take choice: Choice,
  is_against_advice: Bool = false,
  is_on_schedule: Bool = false,
) {
  @decisions.push(Decision { minute: @minute(), choice, is_against_advice, is_on_schedule })
}

pub fn Rollout.is_required(self, group: Group) -> Bool {
  not @waived.has(group) and not @is_held(group)
}

fn Rollout.not_required(self) -> List<Group> { @waived + @steering.held }

pub fn Rollout.set_required(edit self, group: Group, is_required: Bool) {
  claim @is_required(group) == (is_required and not @is_held(group))
  claim every other: Group {
    other == group or @is_required(other) == old @is_required(other)
  }

  claim identical(self, Rollout { ..old self, waived: @waived, decisions: @decisions })

  if @is_held(group) { return }
  @note(:set_required(group, is_required))
  @waived.retain(other => other != group)
  if not is_required { @waived.push(group) }
}

// The advice that the page shows. It has no parameters, so it can't be given the wrong ones.
pub fn Rollout.advice(self) -> Advice {
  claim identical(result, advice.advise(@judged(), @stage, @not_required()))

  // With nobody held back, it goes by all the counts.
  claim if @steering.held.is_empty() { identical(result, advice.advise(@ledger, @stage, @waived)) }

  // Widening is never advised while a required group has too few samples.
  claim every group: Group {
    spec (baseline, canary) = (@ledger.pair(group).baseline, @ledger.pair(group).canary)
    if result is :widen and @is_required(group) {
      baseline.successes + baseline.errors >= @stage.samples_needed
        and canary.successes + canary.errors >= @stage.samples_needed
    }
  }

  // Any group that's clearly worse means reverting, unless it's held back.
  claim every group: Group {
    spec errors = compare.errors(@ledger.pair(group))
    spec missing = compare.missing_reports(@ledger.pair(group))
    if errors?.reading() == :worse or missing?.reading() == :worse {
      @is_held(group) or result is :revert(_)
    }
  }

  advice.advise(@judged(), @stage, @not_required())
}

// The harm that the advice must never do, in numbers that don't come from the code.
pub proof fn a_harmed_group_is_never_widened(rollout: Rollout, group: Group) {
  require rollout.advice() is :widen and rollout.is_required(group)

  spec pair = rollout.ledger.pair(group)
  spec bar = match rollout.stage {
    :first => (200, 18)
    :second => (1000, 8)
    :third => (3000, 5)
    :last => (6000, 4)
  }

  spec (samples, points) = (bar.0, bar.1)
  claim pair.baseline.samples() >= samples and pair.canary.samples() >= samples
  claim not compare.errors_are_up_by(points, pair) and not compare.silence_is_up_by(points, pair)

  if compare.errors_are_up_by(points, pair) {
    compare.a_wide_gap_in_errors_is_clearly_worse(pair, points)
  }

  if compare.silence_is_up_by(points, pair) {
    compare.a_wide_gap_in_silence_is_clearly_worse(pair, points)
  }
}

pub fn Rollout.unknowns(self) -> Unknowns {
  claim identical(result, Unknowns(@judged(), @stage, @waived))

  // Advice to widen never understates what could be hidden.
  claim every group: Group {
    if @advice() returns advised {
      if advised is :widen and not @is_held(group) {
        unknowns.is_within_both(result, @ledger.pair(group)) or result.unchecked.has(group)
      }
    }
  }

  // A group that's held back is in neither figure, and isn't called unchecked.
  claim every group: Group {
    if @is_held(group) {
      result.rise?.group != group
        and result.crash?.group != group
        and not result.unchecked.has(group)
    }
  }

  Unknowns(@judged(), @stage, @waived)
}

// How long the advice will go on waiting for samples, if that's what it's waiting for.
pub fn Rollout.outlook(self) -> Outlook? {
  :wait(:too_few_in(short)) = @advice() else return none
  pace.outlook(short, @stage.samples_needed, @last_change, @now(), window_minutes)
}

// The groups that the advice offers to hold back, which may be none.
pub fn Rollout.way_out(self) -> List<Group> {
  // No offer would hold back every group.
  claim any group: Group { not @is_held(group) and not result.has(group) }

  culprits = if @outlook() is some(:no_reports(unheard)) {
    unheard
  } else {
    @released_to().filter(group => advice.finding(@ledger.pair(group), @stage) is :worse | :silent)
  }

  if @can_hold_back(culprits) { culprits } else { [] }
}

// What a rate card shows: a comparison for each minute so far.
pub fn Rollout.series(self, measure: Measure) -> List<Comparison?> {
  claim result.size == @minute()

  // It ends with what the counts give now.
  claim if result.last() is some(latest) {
    match measure {
      :overall => identical(latest, compare.errors(@ledger.total))
      :same_mix => identical(latest, compare.same_mix(@judged(), :errors))
    }
  }

  match measure {
    :overall => @history.map(snapshot => snapshot.overall)
    :same_mix => @history.map(snapshot => snapshot.same_mix)
  }
}

pub fn Rollout.run_minute(edit self) {
  claim if old @can_wait() { @minute() == old @minute() + 1 } else { identical(self, old self) }
  claim if old @can_wait() { @minutes_in_stage() == old @minutes_in_stage() + 1 }

  // Time passing makes none of the engineer's decisions.
  claim @stage == old @stage and @waived == old @waived and @ending == old @ending
  claim @steering == old @steering and @decisions == old @decisions and @schedule == old @schedule
  claim @is_mystery == old @is_mystery and @scenario == old @scenario

  // A group that's held back gets no canary request, and nobody in it is hurt.
  claim every group: Group {
    if @is_held(group) {
      @ledger.pair(group).canary == old @ledger.pair(group).canary
        and @hurt_by_group[Int(group)] == old @hurt_by_group[Int(group)]
    }
  }

  if not @can_wait() { return }

  // Each minute has its own generator, so the same decisions always meet the same traffic.
  var rng = random.stream(@scenario.seed, @minute())
  for at, group in Group.all {
    invariant @ledger.total.requests()
      == old @ledger.total.requests() + Group.all[..at].sum(traffic.arrivals_a_minute)
    invariant every other: Group {
      spec arrived = if Int(other) < at { traffic.arrivals_a_minute(other) } else { 0 }
      @ledger.pair(other).requests() == old @ledger.pair(other).requests() + arrived
    }

    served = traffic.serve(edit rng, @scenario, @steering, group, @stage.percent)
    @ledger.record(group, served.measured)
    @hurt_by_group[Int(group)] += served.hurt
  }

  @history.push(Snapshot {
    stage: @stage,
    overall: compare.overall(@ledger),
    same_mix: compare.same_mix(@ledger.without(@steering.held), :errors),
  })
}

pub fn Rollout.set_schedule(edit self, schedule: Schedule) {
  claim if @is_over() { identical(self, old self) } else { @schedule == schedule }
  claim identical(self, Rollout { ..old self, schedule: @schedule, decisions: @decisions })

  if @is_over() or schedule == @schedule { return }
  @note(:set_schedule(schedule))
  @schedule = schedule
}

// The minute after whose traffic the schedule is due to widen, which may be past the window.
pub fn Rollout.due_at(self) -> Int? {
  claim (result is none) == (@schedule == :off)

  minutes_left = (try @schedule.minutes) - @minutes_in_stage()
  @minute() + max(minutes_left, 1)
}

// A minute of the engineer's own rollout: its traffic, and then any widening that's due. The canary
// is never widened against the advice without asking her, so a stage that's due waits for advice.
pub fn Rollout.pass_minute(edit self) {
  spec served = after_traffic(old self)
  spec has_had_its_time = match old @schedule {
    :off => false
    :every_15 => served.minutes_in_stage() >= 15
    :every_30 => served.minutes_in_stage() >= 30
    :every_45 => served.minutes_in_stage() >= 45
  }

  // It widens just when the stage has had its time and that's advised, and does nothing else.
  claim if old @can_wait() and has_had_its_time and served.advice() is :widen {
    identical(self, widened_on_schedule(served))
  } else {
    identical(self, served)
  }

  // The harm that it must never do is to give more users a canary that's clearly worse for them.
  claim every group: Group {
    spec errors = compare.errors(@ledger.pair(group))
    spec missing = compare.missing_reports(@ledger.pair(group))
    if not @is_held(group) and (errors?.reading() == :worse or missing?.reading() == :worse) {
      @stage == old @stage and @ending == old @ending
    }
  }

  // Nor does it widen sooner than the console said.
  claim if @stage != old @stage or @ending != old @ending { old @due_at() == @minute() }

  is_due = @can_wait() and @due_at() == @minute() + 1
  @run_minute()
  if is_due and @advice() is :widen { @widen(is_on_schedule: true) }
}

spec fn after_traffic(before: Rollout) -> Rollout {
  var after = before
  after.run_minute()
  after
}

spec fn widened_on_schedule(before: Rollout) -> Rollout {
  var after = before
  after.widen(is_on_schedule: true)
  after
}

// The engineer has the last word, so the advice is only noted.
pub fn Rollout.widen(edit self, is_on_schedule: Bool = false) {
  claim if old @is_over() { identical(self, old self) }

  // Widening never wipes out the evidence against a canary, or waives a group.
  claim identical(self, Rollout {
    ..old self,
    stage: @stage,
    last_change: @last_change,
    decisions: @decisions,
    ending: @ending,
  })

  // It goes one stage at a time, and ships only from the last.
  claim if not old @is_over() {
    if old @stage == :last {
      @ending == :shipped
    } else {
      Int(@stage) == Int(old @stage) + 1 and not @is_over() and @minutes_in_stage() == 0
    }
  }

  claim if not old @is_over() {
    @decisions.last()?.is_against_advice == (old @advice() is not :widen)
      and @decisions.last()?.is_on_schedule == is_on_schedule
  }

  if @is_over() { return }
  @note(
    :widen_to(@stage.next_percent()),
    is_against_advice: @advice() is not :widen,
    is_on_schedule: is_on_schedule,
  )
  @last_change = @now()
  if @stage.next() is some(next) { @stage = next } else { @ending = :shipped }
}

pub fn Rollout.revert(edit self) {
  claim if old @is_over() { identical(self, old self) } else { @ending == :reverted }
  claim identical(self, Rollout { ..old self, decisions: @decisions, ending: @ending })

  // Once time is up she can't wait, so reverting doesn't go against advice to wait.
  claim if not old @is_over() {
    @decisions.last()?.is_against_advice
      == (old @advice() is :widen or (old @advice() is :wait(_) and @minute() < window_minutes))
  }

  if @is_over() { return }
  is_against_advice = match @advice() {
    :widen => true
    :wait(_) => @can_wait()
    :revert(_) => false
  }

  @note(:revert, is_against_advice: is_against_advice)
  @ending = :reverted
}

// Only a replay ends this way. The engineer is asked to decide.
pub fn Rollout.run_out_of_time(edit self) {
  proved require not @is_over() and not @can_wait()
  claim identical(self, Rollout { ..old self, ending: :out_of_time })

  @ending = :out_of_time
}
