# Fair Canary Comparison

This page lets you practice rolling out a new release, and shows how the overall error rate can mislead you. You send a small share of made-up traffic to the new version, which is called the *canary*. If the canary happens to get easier users than the old version, it looks good even when it's broken. If it gets harder ones, it looks bad even when it's fine.

So the page compares the two versions among like users, and advises you to widen the canary's share, to wait or to revert. Afterward it reveals what was really wrong, and how many users were hurt. It runs in the browser, with no server.

## Running it

The page is written in Stet, whose pages are experimental.

    stet run --watch    # serves it at http://127.0.0.1:8080
    stet test           # runs the tests
    stet prove          # proves the claims

Here is one rollout to try.

1. Open the page. It starts on the story **Hidden bug**, at minute 3, with 2% of the traffic on the canary. The *console* at the top has the buttons and the advice, which is Wait.
2. Press **Skip ahead**. The clock stops at minute 12, because the advice has turned to Revert.
3. Look at the card **Overall error rate**. It says "Canary looks better", with 1.21% against the old version's 2.30%. But only 6% of the canary's users are on slow connections, against 30% of the old version's. The card **At the same mix** corrects for that, and gives 3.20% against 2.28%.
4. Read the advice, which names the cause: "Phone · Asia · Slow fails clearly more often: 20.15% on the canary, against 7.58% on the old version."
5. Press **Revert now**. The page says "You stopped a real bug." That bug broke 12% of one group's working requests, and hurt 17 users. Trusting the overall rate would have shipped it at minute 15, with 173 users hurt and about 17,885 more each hour.

Then try the other stories. You can also plant your own bug, skew who gets the canary, or cause an *outage*, which loses measurements on both versions. A **Mystery** keeps its setup secret, and you can send your own setup to a friend as one.

## What is proved, and what is only tested

This section has all of the page's rules, by subject. A rule that's **proved** holds for every setup and every series of decisions. A rule that's **only tested** has been tried on examples.

The proofs are about the figures and decisions behind the page. That the buttons and the clock set off the right ones, and what the page then draws and says, are only tested. Any index or sum that Stet can't prove safe is checked as the page runs.

### Traffic and counts

Users fall into 12 *groups* by device, region and connection, and each user sends one request. A request succeeds, fails with an error, or is *missing* because no report of it arrived. A *sample* is a request whose outcome was reported. A user is *hurt* if the canary fails them where the old version would have worked.

Proved:

- The groups' counts add up exactly to the totals, for each version's requests, errors and missing reports.
- Each user is counted exactly once. Whatever is planted or decided, a group's requests equal its arrivals so far, and the total is 30,000 a minute.
- A missing report adds nothing to the successes or the samples, and an error rate is errors out of samples alone. A minute in which a group loses all its reports brings it no successes.
- A group's hurt users never outnumber its canary's errors and missing reports.

Only tested:

- The traffic is drawn at random from a *seed*, and the same setup, seed and decisions always give the same rollout. Tests pin the counts, users hurt and advice of 65 plain rollouts.
- A partial outage loses about its share of the reports, and the number of users hurt is exact.

### Comparing the versions

The *gap* is the canary's rate minus the old version's, in percentage points. The *margin* is how large a gap is allowed for luck, and the canary is *clearly worse* when its gap is above the margin. A crash leaves no report, so missing reports are compared just as errors are.

The *same mix* gives the rate that each version would have if both served the same users. It leaves out any group that you've *held back*, which means keeping its users on the old version.

Proved:

- Each version's same-mix rate is the sum of its groups' rates times their weights, and both versions get the same weights.
- A group's weight is its share of the users, among the groups that aren't held back and have samples of both versions. If there are any such groups, the weights add up to 1, apart from 10⁻¹² for rounding.
- Equal rates in every group give no gap at the same mix, under any skew. A version that's worse in no group is no worse there, in errors or in missing reports. Both allow 10⁻¹² for rounding.
- Each rate card's latest figures come from the current counts. For the overall card, they're each version's errors out of its samples.
- With the samples in the table below from each version, that size of gap in errors is always clearly worse. With that many requests, so is one in missing reports. These gaps are for the noisiest rates, and smaller ones are usually clear too.
- With 6,000 requests to each version, a canary that loses at least 2% of a group's reports is clearly worse, if the old version loses at most 1%.

| Canary's share | 2% | 10% | 25% | 50% |
|-|-:|-:|-:|-:|
| Samples | 200 | 1,000 | 3,000 | 6,000 |
| Gap, in points | 18 | 8 | 5 | 4 |

Only tested:

- The margin is 3.5 standard errors, so luck seldom passes it. It's that wide because the page looks at 26 comparisons every minute. The smaller of two samples is never taken to be steadier than the larger.
- The page says when a group is left out of the same mix.
- The charts show each earlier minute as it stood then.

### The advice

A rollout has four *stages*, with 2%, 10%, 25% and 50% of the traffic on the canary. Widening from the last one *ships* the release to everyone who isn't held back. At each stage, a *required* group needs the samples in the table above from both versions, and samples carry over from stage to stage. A group is required until you untick it in the page's table, or hold it back.

Each stage also has a *limit* on the same-mix gap in errors, of 1, 0.5, 0.3 and then 0.2 points. The advice leaves out groups that are held back, and so do these rules.

Proved:

- Every group starts out required. Unticking one changes no other, and neither waiting nor widening unticks any.
- Widening is never advised while a required group has too few samples or is clearly worse. When it is advised, each required group's canary is worse by less than the table's gap, in errors and in missing reports.
- Reverting is advised just when the canary is clearly worse, in errors or in missing reports. That may be at the same mix, or in any one group, even an unticked one.
- The two rates that advice to revert quotes do show a canary that's clearly worse. For errors at the same mix, they're the ones on that card.
- With nobody held back, widening is advised once three things hold. Every group has its samples and is no worse on the canary, in errors or in missing reports. The canary isn't clearly worse at the same mix. And the same-mix gap in errors plus its margin is within the stage's limit.
- When a wait blames a group for a wide same-mix margin, that group is short of samples and isn't required.

Only tested:

- Widening is also advised while some groups are held back.
- The advice is to wait while a group that has its samples is past 70% of its margin, in errors or in missing reports.
- Advice to revert gives one reason. It looks at single groups and then at the same mix, with errors before missing reports in each. It quotes the current rates that it judged.
- An unticked group stays in the same mix, so a trickle of samples can hold up widening for longer than none at all. Suppose that the only thing left is to rule out the same-mix gap. If the group with the largest weight times margin is unticked and short of samples, the advice names it and gives its samples.

### How long a wait will be

A wait for samples comes with an estimate. It's rough, since the pace may rest on a few samples, and the advice may then wait for something else. Its rounding is proved, and the rest is only tested:

- For each required group and version that's short, the shortfall is divided by its samples a minute, and rounded up. The longest wait is given, and a tie goes to the earlier group in the table's usual order.
- The pace counts from the last widening or steering, or else from the start, and there's no estimate until a minute has passed since then. *Steering* means holding a group back, letting it back in or switching "Balance the canary". It restarts the pace even if it's undone at once, and a tick doesn't.
- If the wait would end after minute 180, or the pace is zero, the page says that it won't finish in time at this pace.
- If a required group has no report from either version, the page says that no reports arrive, in place of an estimate. It says so even just after a change.

### What could still be hidden

Advice to widen doesn't wait until harm is ruled out in each group, so it says what could still be hidden. It gives two figures, each with its group, and lists the *unchecked* groups. The figures go by measured gaps and margins, so luck can still hide more.

- The first figure is the largest rise in errors that isn't ruled out, in points. A group's possible rise is its gap plus its margin.
- The second is the largest silent crash that isn't ruled out, as a percent of requests. A group's possible crash is its gap in missing reports plus that gap's margin, divided by the share of the old version's requests that were reported. So under a 50% outage, 2.8 points could be a crash of 5.6%.

Proved:

- A group is unchecked just when it's unticked and short of samples. One that's held back is in neither figure, and isn't unchecked.
- With advice to widen, no other group's possible rise or crash is above the figures. A figure of 100 covers anything.
- Each figure is that of the group that it names, rounded up.

Only tested:

- The figures are taken over the groups that have this stage's samples, ticked or not, and are left out if there are none.
- The largest is picked first, and a tie goes to the earlier group. It's then kept between 0 and 100, and rounded up to one decimal.
- Up to three unchecked groups are named, largest first, and the rest are counted. Their combined share of the users is given too.

### Steering

You can hold groups back, and you can balance the canary. Each changes the traffic from the next minute, and can be undone until the rollout ends.

Proved:

- Every rollout starts with no steering. Once it's over, steering changes nothing.
- Steering changes no count, no number of users hurt and no earlier minute of the charts. The same-mix chart's current minute does follow it.
- While a group is held back, a minute of traffic brings it no canary request, and hurts nobody in it.
- Holding back takes just the chosen groups. Until the rollout ends, it's refused only if it would leave none, and the advice never offers that. A group that's let back in is required.
- Unless the canary is balanced, holding one group back changes no other's chance of getting it.

Only tested:

- A group that's held back keeps the old version after shipping, so nobody in it is hurt then. Its counts stay in the table, the totals and the overall rate.
- It leaves the advice at once, so it causes no wait, and it has no finding or tick in the table. When it's let back in, it's judged on all its counts.
- Advice to revert offers to hold back all the groups that are clearly worse, in errors or in missing reports. A wait on groups from which no reports arrive offers the same for those.
- Balancing overrides the skew. The stage's share of the users who aren't held back is split equally among their groups, on average. No group has more than half its users on the canary, and the excess is shared equally among the rest. This is tested at every stage, for every choice of groups to hold back.

### Widening and the schedule

You may overrule the advice. You may also let "Widen every" put the rollout on a *schedule* of 15, 30 or 45 minutes a stage.

Proved:

- The Widen button widens only on advice to widen, or after you've confirmed. Nothing else widens your rollout but the schedule. This proof relies on Stet's experimental model of a page.
- The schedule widens after a minute's traffic just when the stage has had its time and the advice is to widen. It then goes one stage, which from 50% ships the release, and notes that it was on schedule. Otherwise, and always when it's off, the minute brings its traffic and nothing more.
- It never widens while a group that would get the release is clearly worse.
- A stage's time counts from the last widening, however late that was, or else from minute 0. Steering, ticks and changing the schedule don't restart it.
- Whenever the console gives a minute for the next widening, the line ends ", if that's advised by then". The widening may come much later.
- Every rollout starts with the schedule off. Once the rollout is over, picking one changes nothing.

Only tested:

- You can still widen by hand, revert or change the schedule until the rollout ends.
- The console gives the minute at which the stage will have had its time. A stage that has already had it is due after the next minute, and again after each one until it's widened. If that's after minute 180, the console says "Not due before time is up".

### The clock

Proved:

- Any change of the schedule leaves the clock stopped, so a choice that the arrow keys pass through isn't acted on. This proof relies on Stet's experimental model of a page.
- No rollout runs past minute 180, or runs out of time before it.

Only tested:

- Run traffic and Skip ahead stop when the advice turns to revert, or to widen with the schedule off. That holds whether traffic, a tick or steering turned it. Tests pin the minutes of those stops in the five stories.
- While a schedule is on, they don't stop for advice to widen, for a stage that's due, or for a widening short of shipping.
- Widening by hand sets the traffic running, unless the schedule is off and widening is advised again at once. Asking whether to overrule the advice always stops the clock.
- At minute 180 you can wait no longer, and are asked to decide.

### The debrief

When the rollout ends, the *debrief* shows what was planted, what you did and who was hurt. Two *replays* of the same setup show what following the advice, or trusting the overall rate, would have cost.

Proved:

- A widening is marked as against the advice just when the advice wasn't to widen. A revert is marked just when the advice was to widen, or to wait with time still left.
- A release is called a shipped bug just when a group that it reached has the bug. Finding the groups that it reached is only tested.
- "Following the advice" ends as shipped just when its last advice was to widen, and as reverted just when that was to revert. "Trusting the overall rate" ends as reverted just when that rate is clearly worse. Their earlier moves are only tested.
- A replay never uses a schedule.

Only tested:

- A replay never steers.
- Your decisions are listed, with each change of the schedule, and "on schedule" is added to each widening that it made. Taking an offer is one decision, however many groups it holds back.
- If you shipped with groups held back, the debrief gives the share of the users who got the release. That's a good call if every group with the bug was held back, and a doubtful call if there was no bug. Only the groups that got the release count toward the users hurt each hour.
- A replay that's still waiting at minute 180 says "Ran out of time" and that the canary was withdrawn, and is colored as neither a good call nor a bad one. The advice's replay also says what it was waiting for. A real decision at minute 180 is shown as one.

### Mysteries and links

A mystery is *sealed* until its rollout is over. A link has the setup in it, encoded but not encrypted. That's secret enough for a game between friends, though one who decodes it can read the answer.

Proved:

- The page can't read a sealed mystery's setup or its users hurt. The setup that's revealed afterward is the one that was planted.
- Two sealed mysteries with the same measurements and decisions give the same advice, estimate, offer, rates, minute and due time, and the same figures for what could be hidden.

Only tested:

- Two such mysteries look the same on the whole screen. That's tested on two pairs of setups, through every stage.
- You can steer and use a schedule in a mystery too.
- A link opens the setup that it was copied from. Its numbers are checked for range as it opens.
- Setups aren't saved. A reload opens a friend's mystery again, until you start any other rollout, even by "Run it again". The address then drops that mystery, and a reload opens Hidden bug.

### The layout

These are only tested:

- Run traffic or Pause, Skip ahead, Widen and Revert now are above the advice at every window size, and nothing that the console says moves them. So pressing one spot again never presses another button. That's tested in Chromium, at 16 widths.
- The debrief's "Run it again" is below the outcomes, clear of where those four buttons were.
- A bar's tip keeps up with its bar, whether the pointer or the keyboard opened it.

## Where the advice can be wrong

The rules are about what was measured, and the measurements can miss a bug. In a trial, the advice shipped a 1% bug in one of the smallest groups 21 times in 100.

**A healthy release isn't always shipped.** This is how following the advice, without steering, ended on the seeds 0 to 399:

| Setup | Shipped | False alarm | Ran out of time |
|-|-:|-:|-:|
| Nothing planted | 395 | 5 | 0 |
| 20% outage everywhere | 384 | 15 | 1 |
| 50% outage everywhere | 369 | 31 | 0 |
| 95% outage everywhere | 0 | 8 | 392 |
| Skew of 6 toward fast connections | 365 | 6 | 29 |
| Skew of 7 toward fast connections | 1 | 10 | 389 |
| The 3,977 healthy mysteries, on their own seeds | 3,867 | 88 | 22 |

**A schedule can ship a bug** that the advice misses, or that it has stopped blaming. It stays on after advice to revert, so if you run on and the advice turns to widen, it widens with no question. Nor does it pause for unchecked groups or for what could be hidden. In Blind spot, with Desktop · Asia · Fast unticked, every 15 minutes ships the bug at minute 60.

**An outage can hide a crash.** A silent crash shows only as extra missing reports, and an outage makes their number far noisier. The advice doesn't wait until a rise in them is ruled out. This is how often following it shipped the crash on the seeds 0 to 29, with both planted in Desktop · Europe · Slow:

| Silent crash | No outage | 10% outage | 20% outage | 50% outage |
|-|-:|-:|-:|-:|
| 2% | 0 | 1 | 12 | 21 |
| 3% | 0 | 0 | 1 | 8 |
| 5% | 0 | 0 | 0 | 0 |
| 8% | 0 | 0 | 0 | 0 |

Under a 50% outage, a 2% crash typically needs about 66,000 requests on each version to be clear. That's nearly 150 of the 180 minutes, with half of that group on the canary. A Mystery can deal such a case: of the 6,023 that have a bug, the advice ships 2, each a crash under an outage.

## The code

- site/src/rules has the rules and the simulation, with no vars or views. Start at rollout.stet, whose parts in rollout/ each have one subject, and at advice.stet. The longer proofs are in rules/proofs.
- site/src/session.stet has the rollout that's on the screen and its clock, and site/src/views draws it.
- A file's tests are beside it. The page's tests share site/src/helpers.tests, and the rules' tests share rules/fixtures.tests.

The page uses Stet's look, data table, dialog, tabs, toasts, tooltips, list keys and icons. It leaves out the combobox, since no list has more than four choices, and panes, since it scrolls as one page. It leaves out the shortcuts too, since each command is a button, a switch or a short list. Stet has no part for charts, so those are drawn by hand. Their bars' tips are in its floating panel, since a tooltip keeps the text that it opened with, and a hover card is a dialog that stays open beside the next one.
