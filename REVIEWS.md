# Reviews

The bugs in both reviews below have since been fixed, and README.md has the owner's answers to their questions.

## 2027-01-08, of 78ee9fd

### Bug: with a group held back, the reason for a same-mix revert gives the wrong rates

**Input.** Open Hidden bug. Set the bug to 1%, with device Any, region Any and connection Fast, and set the skew to 20. Hold back the six slow groups, and press Skip ahead. It stops at minute 6 with advice to revert.

**The right answer** is 1.88% on the canary against 0.84% on the old version, as the card "At the same mix" shows. README.md says that a group that's held back "leaves the advice at once" and "is left out of the same mix".

**What it did.** The advice says "at the same mix errors are clearly up: 1.92% on the canary, against 2.27% on the old version". So it shows the broken canary as the better one, and contradicts both itself and the card. "Widen against the advice?" repeats that sentence, just as she decides whether to overrule it. The advice to revert is itself right.

One group is enough, and missing reports are wrong too. Both of these start from Hidden bug, with the bug at 1% for all users and no skew, and end with Skip ahead:

| Also | Minute | The advice says | It should say |
|-|-:|-|-|
| Hold back Phone · Asia · Slow | 14 | 3.35% against 2.27% | 2.45% against 1.72%, as on the card |
| Make the bug a crash, plant a 50% outage in Phone · Asia · Fast, and hold that group back | 6 | 7.86% against 6.48% | 1.42% against 0.48%, by the raw counts |

### For the owner to decide

1. **Should the console promise a minute that the advice may not allow?** The schedule waits for advice to widen, which is README.md's open question. But the console mentions that only once the stage is overdue. In Hidden bug with the bug at 0%, every 15 minutes, it says "Due to widen to 10% at minute 15" just below "The wait is about 64 more minutes". It widens at minute 53 and ships at 174, where the ticket would ship at 60. With the bug left in, it makes the same promise at minute 12, beside advice to revert.
2. **Should a schedule ship without a pause while a group is unchecked?** In Blind spot, untick Desktop · Asia · Fast, pick every 15 minutes, and press Run traffic once. It ships the bug at minute 60, with 1,563 users hurt and about 7,150 more each hour. The clock never stops at the warning of what could be hidden, as the ticket asks.
3. **Should a schedule stay on after advice to revert?** From Clean release, plant a 2% crash and a 50% outage, both in Desktop · Europe · Slow, reroll to seed 25, and pick every 15 minutes. The clock stops on Revert at minutes 89 and 99. If she runs on to see more, the advice turns, and the schedule ships the crash at minute 107 with no question and no mark in the debrief. "Following the advice" reverted at minute 89.
4. **Is it still fine that an outage can hide a crash, now that nobody need be watching?** README.md names this gap. With that same setup and a 15-minute schedule, the crash shipped with no advice to revert on 21 of the seeds 0 to 29.

### What else was tried, with no bug found

- The proved rules on counts, holding back, advice to widen and the schedule's time, checked each minute of 300 random rollouts. They had random ticks, steering and schedules, bugs and outages of up to 100%, and skews of up to 20.
- The schedule when it's overdue, at minute 180, in a Mystery, and while the question about overruling the advice is open. Letting a broken group back in long after it was held back.
- Every group unticked under a 99% or 100% outage, and sorting the table with blank and held-back rows.
- Eleven odd links, such as an empty one, a repeated one and ones with numbers out of range.
- In Chromium: a double click on Revert now at six window sizes, 600 random steps from a scheduled rollout, and screenshots of a laptop and a phone.

## 2027-01-08, of 58c129a

This one looked at touch, the keyboard, the running clock and the page's wording, in the built page in Chromium. It found two more bugs, both smaller than the one above, which is still open.

### Bug: on a phone, tapping Skip ahead again can revert the release

**Input.** On a touch screen of 390 × 844, open Clean release, balance the canary, and tap Skip ahead, which stops at minute 7. Then tap the middle of Skip ahead four more times, most of a second apart, without moving the finger.

**The right answer** is four skips, with the rollout still open. Tapping it over and over is how she gets through a wait, as in the ticket's case 6, and a revert can't be undone.

**What it did.** The first three go to minutes 37, 67 and 97. The buttons then jump up by 39 pixels, which puts Revert now under her finger. So the fourth ends the rollout with no question: "You reverted a healthy release", marked "against the advice".

It's the same at widths of 360, 375 and 412. The advice needn't turn, either: in Clean release, untick the six slow groups and skip to minute 12, and two more taps revert at minute 42. At a width of 375, two taps near the button's lower edge revert Blind spot as it opens. This was Chromium's emulated touch, and not a real phone. A quick double tap did no harm.

### Bug: a bar's tip keeps its old figures while traffic runs

**Input.** Open Hidden bug, press Run traffic, and at once rest the pointer on the canary's last bar under "Who got each version". Giving that bar the keyboard's focus also does it.

**The right answer** at minute 9 is "Phone · Asia · Slow: 1.9% of the mix, 17.35% errors", which is how the bar is then drawn.

**What it did.** The tip still said "1.7% of the mix, 27.50% errors", as when it opened, with no sign that this was old. It can outlast the clock: in Blind spot, that group's tip still said 8.56% once time was up, when the rate was 8.26%.

### For the owner to decide

1. **Should the advice mention a crash when errors are up too?** In Hidden bug, set the bug to 50%, make it a crash, take off the skew, and press Skip ahead. At minute 3 the advice said "losing reports, as a crash would: 47.53%". At minute 33 it says only "fails clearly more often: 14.71% on the canary, against 7.85%", and so does "Widen against the advice?". Those rates are right, but they make it look like a far smaller bug. Of that group's 1,833 canary requests, 820 went missing and 812 users were hurt, and the missing reports now show only under Raw counts.
2. **Should a schedule act on a choice that she only passes through?** Widen Clean release on advice up to 50%, pick every 45 minutes, and run traffic to minute 48. Then turn the schedule off by the keyboard, with three presses of Up on the closed list, a third of a second apart. Each press counts as a pick, so it passes through 15 minutes, which the stage has had. The release ships at minute 50, while she's trying to stop the schedule.

### What else was tried, with no bug found

- 166 random mysteries opened by link, with random ticks, steering, schedules and widenings. About 2,800 screens were checked against a separate model, written for this review and fed the raw counts. It covered the advice and its reason, the estimate, the offer, what could be hidden, the findings, both cards, the due minute, and the debrief's users hurt each hour. The only wrong figures were those of the first review's bug.
- Both tables under "Where the advice can be wrong" in README.md, with all 10,000 mysteries, and its 21 in 100. Every count came out the same.
- Where a second click would land after Skip ahead, an offer, Widen, Revert now, Run it again and each dialog's buttons, at 13 window sizes. Holding Enter down on Widen.
- While the clock runs: a slow click on Hold back, the focus in a sorted table, and picking from the schedule's open list.
- A link through the real clipboard, one with a parameter added, and one cut short. Dragging a slider from the debrief.
- A 100% bug in dark mode, eleven groups held back in a small window, and a full rollout on a processor slowed four times, where no skip or revert took much over half a second.
