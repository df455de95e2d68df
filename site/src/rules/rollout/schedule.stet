// The schedule, which widens a stage by itself once that has had its time.
part of rollout

// How long each stage runs before it's due to widen.
pub table Schedule | minutes: Int? {
  off              | none
  every_15         | 15
  every_30         | 30
  every_45         | 45
}

pub fn Rollout.set_schedule(edit self, schedule: Schedule) {
  claim if @is_over() { identical(self, old self) } else { @schedule == schedule }
  claim identical(self, Rollout { ..old self, schedule: @schedule, decisions: @decisions })

  if @is_over() or schedule == @schedule { return }
  @note(:set_schedule(schedule))
  @schedule = schedule
}

// The minutes since the last widening, or else since the start.
fn Rollout.minutes_in_stage(self) -> Int { @history.count(snapshot => snapshot.stage == @stage) }

// The minute after whose traffic the schedule is due to widen, which may be past the window.
pub fn Rollout.due_at(self) -> Int? {
  claim (result is none) == (@schedule == :off)

  minutes_left = (try @schedule.minutes) - @minutes_in_stage()
  @minute() + max(minutes_left, 1)
}

// A minute of the engineer's own rollout: its traffic, and then any widening that's due. The canary
// is never widened against the advice without asking her, so a stage that's due waits for advice.
pub fn Rollout.serve_minute_and_widen_if_due(edit self) {
  spec served = after_traffic(old self)
  spec has_had_its_time = match old @schedule {
    :off => false
    :every_15 => served.minutes_in_stage() >= 15
    :every_30 => served.minutes_in_stage() >= 30
    :every_45 => served.minutes_in_stage() >= 45
  }

  // It widens just when the stage has had its time and that's advised, and does nothing else.
  claim if old @can_wait() and has_had_its_time and served.advice() is :widen {
    identical(self, widened_on_schedule(served))
  } else {
    identical(self, served)
  }

  // The harm that it must never do is to give more users a canary that's clearly worse for them.
  claim every group: Group {
    spec errors = compare.errors(@ledger.pair(group))
    spec missing = compare.missing_reports(@ledger.pair(group))
    if not @is_held(group) and (errors?.reading() == :worse or missing?.reading() == :worse) {
      @stage == old @stage and @ending == old @ending
    }
  }

  // Nor does it widen sooner than the console said.
  claim if @stage != old @stage or @ending != old @ending { old @due_at() == @minute() }

  is_due = @can_wait() and @due_at() == @minute() + 1
  @serve_minute()
  if is_due and @advice() is :widen { @widen(is_on_schedule: true) }
}

spec fn after_traffic(before: Rollout) -> Rollout {
  var after = before
  after.serve_minute()
  after
}

spec fn widened_on_schedule(before: Rollout) -> Rollout {
  var after = before
  after.widen(is_on_schedule: true)
  after
}
