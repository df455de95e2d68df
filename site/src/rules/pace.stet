// Estimates how long a wait for samples will last.
import ./counts { Ledger }
import ./groups { Group }

// The counts at some minute. A pace is measured from one checkpoint to a later one.
pub data Checkpoint { minute: Size, ledger: Ledger }

pub type Outlook = ready_in(Group, Int) | too_slow(Group) | no_reports(List<Group>)

const forever = Int.max_value()

// Gives the longest of these groups' waits, and a tie goes to the earlier group. Groups that have
// never reported take the place of any estimate.
pub fn outlook(
  short: [Group],
  needed: Int,
  since: Checkpoint,
  now: Checkpoint,
  last_minute: Int,
) -> Outlook? {
  unheard = short.filter(group => {
    pair = now.ledger.pair(group)
    pair.baseline.samples() == 0 and pair.canary.samples() == 0
  })

  if not unheard.is_empty() { return :no_reports(unheard) }
  if now.minute <= since.minute { return none }
  slowest = try short.max_by(group => wait_for(group, needed, since, now))
  minutes = wait_for(slowest, needed, since, now)
  if minutes > last_minute - now.minute { :too_slow(slowest) } else { :ready_in(slowest, minutes) }
}

fn wait_for(group: Group, needed: Int, since: Checkpoint, now: Checkpoint) -> Int {
  (before, after) = (since.ledger.pair(group), now.ledger.pair(group))
  elapsed = now.minute - since.minute
  max(
    minutes_to_reach(needed, before.baseline.samples(), after.baseline.samples(), elapsed),
    minutes_to_reach(needed, before.canary.samples(), after.canary.samples(), elapsed),
  )
}

// The samples went from `before` to `after` in `elapsed` minutes.
fn minutes_to_reach(needed: Int, before: Int, after: Int, elapsed: Int) -> Int {
  // At that pace, this many minutes are enough, and one fewer isn't.
  claim if 0 <= before < after < needed and elapsed > 0 {
    (result - 1) * (after - before) < (needed - after) * elapsed <= result * (after - before)
  }

  if after >= needed { return 0 }
  if after == before { return forever }
  ((needed - after) * elapsed).ceil_div(after - before)
}
