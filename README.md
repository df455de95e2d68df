# Fair Canary Comparison

A rollout console that compares a new release with the old one among like users, exposing faults that the overall error rate hides or invents. It runs in the browser, with no server, on made-up traffic. It's written in Stet, whose pages are experimental.

    stet run --watch    # serves it at http://127.0.0.1:8080
    stet test           # runs the tests
    stet prove          # proves the claims

1. **Pick a story,** or plant your own bug, skew who gets the canary, and lose some measurements. A **Mystery** keeps its setup secret, and you can send yours to a friend as one.
2. **Run traffic.** The page compares the versions in 12 groups of device, region and connection, and reweights them to the same mix. The clock stops when the advice turns to revert, or to widen with the schedule off.
3. **Steer, widen or revert.** The canary goes from 2% to 10%, 25%, 50% and everyone who isn't held back. You may overrule the advice, or let a schedule widen for you.
4. **See the truth:** what was planted, what you did, how many users were hurt, and what following the advice or trusting the overall rate would have cost.

## What the owner has decided

**Advice to widen says what could still be hidden.** It doesn't wait until harm is ruled out in each group, so it comes with these:

- The largest rise in errors that isn't ruled out, in points, and its group. For a group, that's its gap plus its margin.
- The largest silent crash that isn't ruled out, as a percent of requests, and its group. For a group, that's its gap in missing reports plus that gap's margin, divided by the share of the old version's requests that were reported. So under a 50% outage, 2.8 points could be a crash of 5.6%.
- The *unchecked* groups, which are unticked and short of samples, and their combined share of the users. Up to three are named, largest first, and the rest are counted.

Both figures are taken over the groups that aren't held back and have this stage's samples, ticked or not, and are left out if there are none. The largest is picked first, and then it's kept between 0 and 100 and rounded up to one decimal. A tie goes to the earlier group in the usual order.

**An unticked group stays in the same mix,** so a trickle of samples can hold up widening for longer than none at all. If the only thing left to wait for is ruling out the same-mix gap, and the group with the largest weight times margin is unticked and short of samples, the advice names it and gives its samples.

**You can steer the canary in two ways,** also in a Mystery. Each changes the traffic from the next minute, and can be undone until the rollout ends. Every rollout starts with neither, and the two replays never steer. Steering stops the clock if it turns the advice to revert, or to widen with the schedule off.

- **Hold a group back,** and its users all get the old version, even after shipping. Its counts stay in the table, the totals and the overall rate. It leaves the advice at once: it isn't required or unchecked, can't cause a wait or a revert, and is left out of the same mix and of what could be hidden. The charts keep their earlier minutes. Letting it back in makes it required, and it's judged on all its counts. The last group can't be held back.
- **Balance the canary** overrides the skew. The stage's share of the users who aren't held back is split equally among their groups, on average. No group has more than half its users on the canary, and the excess is shared equally among the rest. With the switch off, holding one group back changes no other's chance.

**"Widen every" puts the rollout on a schedule** of 15, 30 or 45 minutes, also in a Mystery. Every rollout starts with it off, and the two replays never use it. You can still widen by hand, revert or change the schedule until the rollout ends.

- Once a stage has run that long, the page widens it after that minute's traffic, if the advice is to widen. From 50%, that ships the release.
- It never widens against the advice. A stage that's due stays as it is until the advice is to widen.
- It stays on after advice to revert, and doesn't pause for unchecked groups or for what could be hidden.
- A stage's time counts from the last widening, or else from minute 0. Steering, ticks and changing the schedule don't restart it. If you pick a time that the stage has already had, it's due after the next minute.
- The console says when it's due, always ending ", if that's advised by then". If that's after minute 180, it says "Not due before time is up".
- While a schedule is on, neither advice to widen nor a widening short of shipping stops the clock or Skip ahead. They stop for everything else as before.
- Any change of the schedule stops the clock, and none starts it. So a choice that the arrow keys pass through isn't acted on.
- A stage that has had its time without advice to widen is due again after each minute. That doesn't stop the clock. The next stage's time counts from the late widening.
- While a schedule is on, widening by hand sets the traffic running even if widening is advised again at once. Asking whether to overrule the advice still stops the clock.

**The four buttons hold still.** Run traffic or Pause, Skip ahead, Widen and Revert now are above the advice at every window size, and nothing that the console says moves them. So pressing one spot again never presses another button. The debrief's "Run it again" is below the outcomes, clear of where they were.

**A bar's tip keeps up with its bar,** whether the pointer or the keyboard opened it.

**A wait for samples says how long.** For each required group and version that's short, the shortfall is divided by its samples a minute since the stage or the steering last changed, or else since the start, and rounded up. The longest is given, and a tie goes to the earlier group. If that ends after minute 180, or the pace is zero, it won't finish in time at this pace. There's no estimate until a minute has passed since the change. The estimate is rough: the pace may rest on a few samples, and the advice may then wait for something else.

**Advice to revert gives one reason,** with errors before missing reports. It looks at single groups first, and then at the same mix. The rates that it quotes are the ones that it judged, without the groups that are held back.

**The advice offers a way out.** Advice to revert for clearly worse groups offers to hold them all back. A wait on required groups with no report from either version says that no reports arrive, in place of an estimate, and offers the same. No offer would hold back every group.

**The debrief lists your decisions,** and marks each widening or revert that went against the advice. Once time is up you can't wait, so a revert then isn't marked if the advice is to wait. It lists each change of the schedule, and adds "on schedule" to each widening that the schedule made. If you shipped with groups held back, it gives the share of the users who got the release. That's a good call if every group with the bug was held back, a shipped bug if any wasn't, and a doubtful call if there was no bug. Only the groups that got the release count toward the users hurt each hour.

**Waiting ends at minute 180.** You're then asked to decide. A replay that's still waiting says "Ran out of time" and that the canary was withdrawn, and is colored as neither a good call nor a bad one. The advice's replay also says what it was waiting for. A real decision at minute 180 is shown as one.

**Setups aren't saved.** A reload opens a friend's mystery again, until you start any other rollout, even by "Run it again". The address then drops that mystery, and a reload opens Hidden bug.

**A link is secret enough** for a game between friends, though one who decodes it can read the answer.

## The rules that it keeps

The bullets here are proved, and the text below each list says where the proof stops. One gap is common to them all: the proofs are about the figures and decisions behind the page. That the buttons and the clock set off the right ones, and what the page then draws and says, are only tested. That includes that the four buttons hold still, which is tested in Chromium at 16 widths, and that a bar's tip keeps up.

A *sample* is a request whose outcome was reported. A group is *required* until you untick it or hold it back. The canary is *clearly worse* when its rate is above the old version's by more than the *margin* that's allowed for luck.

**The groups' counts add up exactly to the totals.**

- That holds for each version's requests, errors and missing reports.
- Each user is counted exactly once. Whatever is planted or decided, a group's requests equal its arrivals so far, and the total is 30,000 a minute.
- Each rate card's latest figures come from the current counts. For the overall card, they're each version's errors out of its samples.

The charts' earlier minutes are only tested.

**A group that's held back gets no canary traffic, and steering erases nothing.**

- While a group is held back, a minute of traffic brings it no canary request, and hurts nobody in it.
- Steering changes no count, no number of users hurt and no earlier minute of the charts. Once the rollout is over, it changes nothing.
- Holding back takes just the chosen groups, and is refused only if that would leave none or the rollout is over. A group that's let back in is required. The advice never offers to hold back every group.
- Unless the canary is balanced, holding one group back changes no other's chance of getting it.

Balancing is only tested, at every stage and for every choice of groups to hold back. So are which groups are offered, that a group that's held back causes no wait, and that nobody in it is hurt after shipping. That a rollout without steering goes as it did before is tested on 65 setups.

**Widening is never advised while a required group has too few samples or is clearly worse.** The advice leaves out groups that are held back, and so does this list.

- Reverting is advised just when the canary is clearly worse, in errors or in missing reports. That may be at the same mix, or in any one group, even an unticked one.
- The two rates that advice to revert quotes do show a canary that's clearly worse. For errors at the same mix, they're the ones on that card.
- When the advice is to widen, every required group has the samples in the table below, from both versions. Its canary is also worse by less than the table's gap, in errors and in missing reports.
- With that many samples of each version, a gap of that size in errors is always clearly worse. With that many requests, so is one in missing reports.
- With 6,000 requests to each version, a canary that loses at least 2% of a group's reports is clearly worse, if the old version loses at most 1%.
- With nobody held back, widening *is* advised once three things hold. Every group has its samples and is no worse on the canary, in errors or in missing reports. The canary isn't clearly worse at the same mix. And the same-mix gap in errors plus its margin is within the stage's limit.
- Every group starts out required. Unticking one changes no other, and neither waiting nor widening unticks any.
- The Widen button widens only on advice to widen, or after you've confirmed. Nothing else widens your rollout but the schedule, and that only on advice to widen. This proof relies on Stet's experimental model of a page.

| Canary's share | 2% | 10% | 25% | 50% |
|-|-:|-:|-:|-:|
| Samples | 200 | 1,000 | 3,000 | 6,000 |
| Gap, in percentage points | 18 | 8 | 5 | 4 |

Those gaps are for the noisiest rates, and smaller ones are usually clear too. That widening is ever advised while a group is held back is only tested. So are the exact margins, how seldom luck passes one, and the wait on a group that's near one. That the other quoted rates are exactly the current ones, without the groups that are held back, is tested on generated rollouts.

**The schedule never widens a stage that has run for less than the chosen time.**

- It widens after a minute's traffic just when the stage has had its time and the advice is to widen. It then goes one stage, and notes that it was on schedule. Otherwise, and always when it's off, the minute brings its traffic and nothing more.
- A stage's time counts from the last widening, or else from minute 0. Steering, ticks and changing the schedule don't restart it.
- It never widens while a group that would get the release is clearly worse.
- Whenever the console gives a minute for it, the line ends ", if that's advised by then".
- Any change of the schedule leaves the clock stopped. This proof relies on Stet's experimental model of a page.
- Every rollout starts with it off, and a replay never picks one. Once the rollout is over, picking one changes nothing.

It may widen much later than the minute that the console gives, since it waits for the advice. That minute, and when else the clock stops, are only tested. So is it that rollouts with the schedule off go as they did before: their counts, users hurt and advice on 65 setups, and the clock's stops on the five stories.

**Advice to widen never understates what the measurements leave open.** It comes with two figures: the largest rise in errors, and the largest crash, that could still be hidden.

- Unless a group is held back or counted as unchecked, neither its possible rise nor its possible crash is above those figures. A figure of 100 covers anything.
- Each figure is that of the group that it names, rounded up.
- A group is unchecked just when it's unticked and short of samples. One that's held back is in neither figure, and isn't unchecked.
- When the advice to wait blames a group for a wide same-mix margin, that group is short of samples and isn't required.

The figures go by the measured gaps and margins, so luck can still hide more. Ties, that rounding adds under a tenth, the unchecked groups' order and share, and which group the wait blames are only tested.

**Missing measurements never count as successes.**

- Recording one adds nothing to the successes or the samples, and an error rate is errors out of samples alone.
- A group's hurt users never outnumber its canary's errors and missing reports.
- A minute in which a group loses all its reports brings it no successes.

How many reports a partial outage loses isn't proved.

**Both versions are reweighted to the same mix.**

- Each version's same-mix rate is the sum of its groups' rates times their weights, and both get the same weights.
- A group's weight is its share of the users, among the groups that aren't held back and have samples of both versions. If there are any such groups, the weights add up to 1.
- Equal rates in every group give no gap, under any skew. A version that's worse in no group is no worse at the same mix, in errors or in missing reports.

The weights' sum and those gaps allow 10⁻¹² for rounding.

**A sealed mystery gives away only its measurements.**

- The page can't read a mystery's setup or its users hurt until it's over. The setup that's then revealed is the one that was planted.
- Two sealed mysteries with the same measurements and decisions give the same advice, estimate, offer, rates, minute and due time, and the same figures for what could be hidden.

That the whole screen is the same is only tested, on two pairs of setups, through every stage. A link has the setup in it, encoded but not encrypted.

**A replay's ending is the one that its method called for.**

- "Following the advice" ends as shipped just when its last advice was to widen, and as reverted just when that was to revert.
- "Trusting the overall rate" ends as reverted just when that rate is clearly worse.
- No rollout runs out of time before minute 180.

A replay's earlier moves, and that it never steers, are only tested.

**The debrief marks what went against the advice.**

- A widening is marked just when the advice wasn't to widen, and a revert just when the advice was to widen, or to wait with time still left.
- A release is called a shipped bug just when a group that it reached has the bug. Finding the groups that it reached is only tested.

The rest of the list of decisions, and the other judgments, are only tested.

Beyond those lists, these are only tested: the estimate of a wait (apart from its rounding), the randomness of the traffic, the exact number of users hurt, and the links. A link's numbers are checked for range at run time, and so is any index or sum that Stet can't prove safe.

## Where the advice can be wrong

The rules are about what was measured, and the measurements can miss a bug. In a trial, the advice shipped a 1% bug in one of the smallest groups 21 times in 100.

**A healthy release isn't always shipped.** This is how following the advice, without steering, ended on the seeds 0 to 399:

| Setup | Shipped | False alarm | Ran out of time |
|-|-:|-:|-:|
| Nothing planted | 395 | 5 | 0 |
| 20% outage everywhere | 384 | 15 | 1 |
| 50% outage everywhere | 369 | 31 | 0 |
| 95% outage everywhere | 0 | 8 | 392 |
| Skew of 6 toward fast connections | 365 | 6 | 29 |
| Skew of 7 toward fast connections | 1 | 10 | 389 |
| The 3,977 healthy mysteries, on their own seeds | 3,867 | 88 | 22 |

**A schedule can ship a bug** that the advice misses, or that it has stopped blaming. It stays on after advice to revert, so if you run on and the advice turns to widen, it widens with no question. Nor does it pause for unchecked groups or for what could be hidden. In Blind spot, with Desktop · Asia · Fast unticked, every 15 minutes ships the bug at minute 60.

**An outage can hide a crash.** A silent crash shows only as extra missing reports, and an outage makes their number far noisier. The advice reverts when the rise is clear, and waits when it's nearly clear, but doesn't wait until a rise is ruled out. It only says how large a crash could be hidden. This is how often following it shipped the crash on the seeds 0 to 29, with both planted in Desktop · Europe · Slow:

| Silent crash | No outage | 10% outage | 20% outage | 50% outage |
|-|-:|-:|-:|-:|
| 2% | 0 | 1 | 12 | 21 |
| 3% | 0 | 0 | 1 | 8 |
| 5% | 0 | 0 | 0 | 0 |
| 8% | 0 | 0 | 0 | 0 |

Under a 50% outage, a 2% crash typically needs about 66,000 requests on each version to be clear. That's nearly 150 of the 180 minutes, with half of that group on the canary. A Mystery can deal such a case: of the 6,023 that have a bug, the advice ships 2, each a crash under an outage.

## Choices where the brief is silent

- Each user sends one request. A user is *hurt* if the canary fails them where the old version would have worked.
- Every group is *required* until you untick it. It needs 200, 1,000, 3,000 and then 6,000 samples, and samples carry over from stage to stage.
- A gap is *clear* beyond 3.5 standard errors. That's wide because the page looks at 26 comparisons every minute. The smaller of two samples is never taken to be steadier than the larger.
- A crash shows as missing reports, so they're judged as errors are. A clear rise, in a group or at the same mix, means reverting. A group that has its samples and is past 70% of its margin means waiting.
- A group with no samples of one version is left out of the same mix for both, and the page says so.
- A revert while the advice is to wait goes against the advice, until time is up.
- Taking an offer is one decision, however many groups it holds back. With advice to revert, it covers the groups that are clearly worse in errors and those that are in missing reports.
- Holding a group back redraws the same-mix chart's current minute. The group has no finding or tick in the table until it's let back in.
- Steering restarts the estimate's pace even if it's undone at once, and a tick doesn't. That no reports arrive is said even just after a change.
- The same setup, seed and decisions always give the same rollout.

## The code

site/src/rules has the rules and the simulation, with no vars or views, and its proofs/ has the longer proofs. site/src/session.stet has the state, and site/src/views draws it.

The page uses Stet's look, data table, dialog, tabs, toasts, tooltips, list keys and icons. It leaves out the combobox, since no list has more than four choices, the shortcuts, since each command is a button, a switch or a short list, and panes, since it scrolls as one page. Stet has no part for charts, so those are drawn by hand. Their bars' tips are in its floating panel, since a tooltip keeps the text that it opened with, and a hover card is a dialog that stays open beside the next one.
