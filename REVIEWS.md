# Reviews

## 2027-01-08, of 78ee9fd

### Bug: with a group held back, the reason for a same-mix revert gives the wrong rates

**Input.** Open Hidden bug. Set the bug to 1%, with device Any, region Any and connection Fast, and set the skew to 20. Hold back the six slow groups, and press Skip ahead. It stops at minute 6 with advice to revert.

**The right answer** is 1.88% on the canary against 0.84% on the old version, as the card "At the same mix" shows. README.md says that a group that's held back "leaves the advice at once" and "is left out of the same mix".

**What it did.** The advice says "at the same mix errors are clearly up: 1.92% on the canary, against 2.27% on the old version". So it shows the broken canary as the better one, and contradicts both itself and the card. "Widen against the advice?" repeats that sentence, just as she decides whether to overrule it. The advice to revert is itself right.

One group is enough, and missing reports are wrong too. Both of these start from Hidden bug, with the bug at 1% for all users and no skew, and end with Skip ahead:

| Also | Minute | The advice says | It should say |
|-|-:|-|-|
| Hold back Phone · Asia · Slow | 14 | 3.35% against 2.27% | 2.45% against 1.72%, as on the card |
| Make the bug a crash, plant a 50% outage in Phone · Asia · Fast, and hold that group back | 6 | 7.86% against 6.48% | 1.42% against 0.48%, by the raw counts |

### For the owner to decide

1. **Should the console promise a minute that the advice may not allow?** The schedule waits for advice to widen, which is README.md's open question. But the console mentions that only once the stage is overdue. In Hidden bug with the bug at 0%, every 15 minutes, it says "Due to widen to 10% at minute 15" just below "The wait is about 64 more minutes". It widens at minute 53 and ships at 174, where the ticket would ship at 60. With the bug left in, it makes the same promise at minute 12, beside advice to revert.
2. **Should a schedule ship without a pause while a group is unchecked?** In Blind spot, untick Desktop · Asia · Fast, pick every 15 minutes, and press Run traffic once. It ships the bug at minute 60, with 1,563 users hurt and about 7,150 more each hour. The clock never stops at the warning of what could be hidden, as the ticket asks.
3. **Should a schedule stay on after advice to revert?** From Clean release, plant a 2% crash and a 50% outage, both in Desktop · Europe · Slow, reroll to seed 25, and pick every 15 minutes. The clock stops on Revert at minutes 89 and 99. If she runs on to see more, the advice turns, and the schedule ships the crash at minute 107 with no question and no mark in the debrief. "Following the advice" reverted at minute 89.
4. **Is it still fine that an outage can hide a crash, now that nobody need be watching?** README.md names this gap. With that same setup and a 15-minute schedule, the crash shipped with no advice to revert on 21 of the seeds 0 to 29.

### What else was tried, with no bug found

- The proved rules on counts, holding back, advice to widen and the schedule's time, checked each minute of 300 random rollouts. They had random ticks, steering and schedules, bugs and outages of up to 100%, and skews of up to 20.
- The schedule when it's overdue, at minute 180, in a Mystery, and while the question about overruling the advice is open. Letting a broken group back in long after it was held back.
- Every group unticked under a 99% or 100% outage, and sorting the table with blank and held-back rows.
- Eleven odd links, such as an empty one, a repeated one and ones with numbers out of range.
- In Chromium: a double click on Revert now at six window sizes, 600 random steps from a scheduled rollout, and screenshots of a laptop and a phone.
