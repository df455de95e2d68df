# Fair Canary Comparison

A rollout console that compares a new release with the old one among like users, exposing faults that the overall error rate hides or invents. It runs in the browser, with no server, on made-up traffic. It's written in Stet, whose pages are experimental.

    stet run --watch    # serves it at http://127.0.0.1:8080
    stet test           # runs the tests
    stet prove          # proves the claims

1. **Pick a story,** or plant your own bug, skew who gets the canary, and lose some measurements. A **Mystery** keeps its setup secret, and you can send yours to a friend as one.
2. **Run traffic.** The page compares the versions in 12 groups of device, region and connection, and reweights them to the same mix. The clock stops when the advice turns to widen or revert.
3. **Widen or revert.** The canary goes from 2% to 10%, 25%, 50% and everyone. You may overrule the advice.
4. **See the truth:** what was planted, how many users were hurt, and what following the advice or trusting the overall rate would have cost.

## The rules that it keeps

**The groups' counts add up exactly to the totals.** This is proved for each version's requests, errors and missing reports.

**Widening is never advised while a required group has too few samples or is clearly worse.** These are proved:

- When the advice is to widen, every required group has the stage's number of samples from both versions.
- If any group is clearly worse, in errors or in missing reports, the advice is to revert, even if that group isn't required.
- With 200 samples of each version, a group where the canary fails at least half and the old version at most a tenth always counts as clearly worse.
- Widening *is* advised when every group shows no harm, and the same-mix gap is tolerable and not clearly worse.

The margins that decide "clearly" in closer cases, and the reweighting, are only tested.

**Missing measurements never count as successes.** It's proved that recording one adds nothing to the successes, that none counts toward a group's samples, and that an error rate is errors out of known outcomes alone. It's also proved that a group's hurt users never outnumber its canary's errors and missing reports.

Everything that the page draws is only tested, and so are the randomness of the traffic, the number of users hurt, the replays and the links.

## Where the advice can be wrong

The rules are about what was measured, and the measurements can miss a bug. In a trial, the advice reverted 2 of 400 healthy rollouts, and shipped a 1% bug in one of the smallest groups 21 times in 100.

**An outage can hide a crash.** A silent crash shows only as extra missing reports, and an outage makes their number far noisier. The advice reverts when the rise is clear, but doesn't wait until a rise is ruled out. This is how often following it shipped the crash on the seeds 0 to 29, with both planted in Desktop · Europe · Slow:

| Silent crash | No outage | 10% outage | 20% outage | 50% outage |
|-|-:|-:|-:|-:|
| 2% | 0 | 4 | 19 | 24 |
| 3% | 0 | 0 | 1 | 15 |
| 5% | 0 | 0 | 0 | 1 |
| 8% | 0 | 0 | 0 | 0 |

Under a 50% outage, a 2% crash typically needs about 66,000 requests on each version to be clear. That's nearly 150 of the 180 minutes, with half of that group on the canary. A Mystery can deal such a case: of the 6,023 that have a bug, the advice ships 6, each a crash under an outage.

## Choices where the brief is silent

- Each user sends one request. A user is *hurt* if the canary fails them where the old version would have worked.
- Every group is *required* until you untick it. It needs 200, 1,000, 3,000 and then 6,000 samples, and samples carry over from stage to stage.
- A gap is *clear* beyond 3.5 standard errors. That's wide because the page looks at 25 comparisons every minute.
- A canary that loses clearly more reports is reverted, since that's how a crash looks.
- A group with no samples of one version is left out of the same mix for both, and the page says so.
- Waiting ends at minute 180, when a replay that's still waiting reverts.
- Nothing is saved. The same setup, seed and decisions always give the same rollout.

## The code

site/src/rules has the rules and the simulation, with no vars or views. site/src/session.stet has the state, and site/src/views draws it.

The page uses Stet's look, data table, dialog, tabs, toasts, tooltips and icons. It leaves out the combobox, since no list has more than four choices, the shortcuts, since there are only four commands and each is a button, and panes, since it scrolls as one page. Stet has no part for charts, so those are drawn by hand.
