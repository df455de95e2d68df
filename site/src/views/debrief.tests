import test_tabs { BrowserTab, css, wait }
import ../helpers { open_mystery, open_story, ship_on_advice, shown_rows, text_of, toggle_held }
import ../rules/groups { Group, Segment }
import ../rules/scenario { Bug, Outage, Percent, Scenario, Seed }

with test_tabs

fn outcome(tab: BrowserTab, position: Int) -> List<Text> {
  tab.texts(css(".outcome:nth-child({position}) :is(h3, p)"))
}

test "reverting reveals the truth, the users hurt, and what the overall rate would have cost" {
  tab = open_story("Hidden bug")
  tab.click("Skip ahead")
  expect tab.count(css(".truth")) == 0
  tab.click("Revert now")
  expect text_of(tab, "#judgment") == "You stopped a real bug." and tab.is_focused(css("#judgment"))
  expect tab.texts(css(".truth dd")) == [
    "The canary broke 12% of the working requests from phone users in Asia on slow connections.",
    "The canary was up to 6 times as likely to go to users on fast connections.",
    "None.",
    "Phone · Asia · Slow: 17",
  ]

  // She did just as she was advised, so the replay has to agree with her own rollout.
  expect outcome(tab, 1)
    == ["Your rollout", "Reverted at minute 12", "17 users hurt", "and none after that"]
  expect outcome(tab, 2)[1..] == outcome(tab, 1)[1..]

  // An hour brings 162,000 such users, and 162,000 × 92% × 12% is 17,885.
  expect outcome(tab, 3) == [
    "Trusting the overall rate",
    "Shipped at minute 15",
    "173 users hurt",
    "and about 17,885 more each hour",
  ]
  expect tab.attribute(css(".outcome:last-child .during"), "style") == "width: 0.96%;"
  expect tab.attribute(css(".outcome:last-child .after"), "style") == "width: 99.04%;"
}

test "one user hurt is in the singular" {
  tab = open_story("Clean release")
  tab.type("Bug size", "1")
  tab.type("Bug device", "Desktop")
  tab.type("Bug region", "Europe")
  tab.type("Bug connection", "Fast")
  tab.click("Revert now")
  expect text_of(tab, "#judgment") == "You stopped a real bug."
  expect outcome(tab, 1)[..3] == ["Your rollout", "Reverted at minute 3", "1 user hurt"]
}

test "the truth doesn't say that everyone had the same chance, if she steered" {
  (label, apart) =
    each(("Balance the canary", ", apart from your steering"), ("Require Phone · Asia · Slow", ""))
  tab = open_story("Clean release")
  tab.click(label)
  tab.click("Revert now")
  expect tab.texts(css(".truth dd"))[1]
    == "None. Everyone had the same chance of getting the canary{apart}."
}

test "following the advice ships a healthy release that the overall rate would revert" {
  tab = open_story("False alarm")
  _ = ship_on_advice(tab)
  expect text_of(tab, "#judgment") == "You shipped a healthy release."
  expect tab.texts(css(".ending"))
    == ["Shipped at minute 36", "Shipped at minute 36", "Reverted at minute 3"]
  expect tab.texts(css(".outcome strong")) == ["0", "0", "0"]
}

test "unticking the group that never reports ships its bug" {
  tab = open_story("Blind spot")
  tab.click("Require Desktop · Asia · Fast")
  _ = ship_on_advice(tab)
  expect text_of(tab, "#judgment") == "You shipped a bug to everyone."
  expect tab.texts(css(".truth dd"))[2]
    == "Both versions lost 100% of the reports from desktop users in Asia on fast connections."

  // That's 144,000 × 99.3% × 5%.
  expect outcome(tab, 1)[3] == "and about 7,150 more each hour"
  expect outcome(tab, 2)[1] == "Ran out of time at minute 180"
}

test "shipping with the broken group held back contains the bug, and the replays don't steer" {
  tab = open_story("Hidden bug")
  tab.click("Skip ahead")
  tab.click("Or hold back Phone · Asia · Slow")
  for _ in 0..2 { toggle_held(tab, :phone_asia_slow) }
  tab.click("Balance the canary")
  expect ship_on_advice(tab) == [16, 20, 25, 31]
  expect text_of(tab, ".tone-good #judgment")
    == "You contained the bug, and shipped to 91% of the users."
  expect outcome(tab, 1)[1..] == ["Shipped at minute 31", "17 users hurt", "and none after that"]
  expect outcome(tab, 2)[1] == "Reverted at minute 12"
  expect outcome(tab, 3)[3] == "and about 17,885 more each hour"
  expect tab.texts(css(".outcome.tone-good h3")) == ["Your rollout", "Following the advice"]
  expect shown_rows(tab)[11].canary.requests == 135
  expect tab.texts(css("#decisions li")) == [
    "Minute 12 Held back Phone · Asia · Slow",
    "Minute 12 Let Phone · Asia · Slow back in",
    "Minute 12 Held back Phone · Asia · Slow",
    "Minute 12 Balanced the canary",
    "Minute 16 Widened to 10%",
    "Minute 20 Widened to 25%",
    "Minute 25 Widened to 50%",
    "Minute 31 Widened to 100%",
  ]
}

test "holding back the group that never reports contains its bug" {
  tab = open_story("Blind spot")
  tab.click("Or hold back Desktop · Asia · Fast")
  always(() => not tab.has_text(css("main"), "unchecked"), () => { _ = ship_on_advice(tab) })
  expect text_of(tab, "#judgment") == "You contained the bug, and shipped to 92% of the users."
  expect outcome(tab, 1)[1..] == ["Shipped at minute 39", "8 users hurt", "and none after that"]
}

test "a bug ships if any of its groups wasn't held back, and hurts only those that got it" {
  tab = open_story("Hidden bug")
  tab.type("Bug region", "Any")
  toggle_held(tab, :phone_asia_slow)
  for percent in [10, 25, 50, 100] {
    tab.click("Widen to {percent}%")
    tab.click("Widen anyway")
  }

  expect text_of(tab, ".tone-bad #judgment") == "You shipped a bug to 91% of the users."

  // That's (108,000 × 94.5% + 90,000 × 94%) × 12%.
  expect outcome(tab, 1)[3] == "and about 22,399 more each hour"
  expect tab.texts(css("#decisions li"))[1..]
    == [10, 25, 50, 100].map(percent => "Minute 3 Widened to {percent}% against the advice")
}

test "keeping a healthy release from some users is a doubtful call" {
  tab = open_story("Clean release")
  for group in Group.all[1..] { toggle_held(tab, group) }
  _ = ship_on_advice(tab)
  expect text_of(tab, ".tone-doubt #judgment")
    == "You kept a healthy release from some: only 14% of the users got it."
  expect tab.texts(css(".outcome.tone-doubt h3")) == ["Your rollout"]
}

test "a revert is judged the same, whoever was held back" {
  tab = open_story("Hidden bug")
  toggle_held(tab, :phone_asia_slow)
  tab.click("Revert now")
  expect text_of(tab, "#judgment") == "You stopped a real bug."
}

test "her own revert, once time is up, is shown as a revert" {
  tab = open_story("Blind spot")
  for _ in 0..6 { tab.click("Skip ahead") }
  tab.click("Revert now")
  expect tab.texts(css(".outcome.tone-good .ending")) == ["Reverted at minute 180"]
}

test "advice that waited to the end ran out of time, and didn't revert" {
  tab = open_story("Blind spot")
  tab.click("Revert now")
  expect outcome(tab, 2) == [
    "Following the advice",
    "Ran out of time at minute 180",
    "407 users hurt",
    "and none after that",
    "The canary was withdrawn. "
      + "The advice was waiting for Desktop · Asia · Fast, which had 0 of its 200 samples.",
  ]
  expect tab.texts(css(".outcome.tone-neutral h3")) == ["Following the advice"]
}

test "with no reports at all, both replays run out of time, and her own revert stands" {
  tab = open_story("Clean release")
  tab.type("Outage size", "100")
  tab.click("Revert now")
  expect tab.texts(css(".ending"))
    == ["Reverted at minute 3", "Ran out of time at minute 180", "Ran out of time at minute 180"]
  expect tab.texts(css(".outcome.tone-neutral .withdrawn")) == [
    "The canary was withdrawn. The advice was waiting for Desktop · Americas · Fast, "
      + "which had 0 of its 200 samples, and for 11 other groups.",
    "The canary was withdrawn.",
  ]
}

// Under this outage, the last stage's samples come in at about minute 180.
fn late_debrief(bug_percent: Percent, seed: Seed) -> BrowserTab {
  users = Segment { device: :desktop, region: :europe, connection: :slow }
  planted = Scenario {
    bug: Bug { users, percent: bug_percent },
    outage: Outage { percent: 80 },
    seed,
  }

  tab = open_mystery(planted)
  tab.click("Revert now")
  tab
}

test "advice that ships in the last minute is shown as shipping" {
  tab = late_debrief(0, 7)
  expect text_of(tab, ".outcome:nth-child(2).tone-good .ending") == "Shipped at minute 180"
  expect tab.count(css(".withdrawn")) == 0
}

test "advice that reverts in the last minute is shown as reverting" {
  tab = late_debrief(1, 30)
  expect text_of(tab, ".outcome:nth-child(2).tone-good .ending") == "Reverted at minute 180"
  expect tab.count(css(".withdrawn")) == 0
}

test "advice that ran out of time on a suspicion names the group" {
  (seed, suspicion) = each(
    (8, "Desktop · Europe · Slow, which looked worse but not clearly so"),
    (6, "Phone · Europe · Slow, which may have been crashing"),
  )

  expect text_of(late_debrief(1, seed), ".withdrawn")
    == "The canary was withdrawn. The advice was waiting for {suspicion}."
}

test "reverting while traffic runs stops it, and running again starts paused" {
  tab = open_story("False alarm")
  tab.click("Run traffic")
  tab.click("Revert now")
  wait(2s)
  expect text_of(tab, "#judgment") == "You reverted a healthy release."
  expect outcome(tab, 1)[1] == "Reverted at minute 3"
  tab.click("Run it again")
  wait(2s)
  expect text_of(tab, "#clock") == "Minute 3 of 180" and tab.count(css(".truth")) == 0
}

test "a double click on Revert, far down the page, leaves the debrief in view" {
  tab = open_story("Hidden bug")
  tab.resize(1280, 800)
  tab.click("Require Phone · Asia · Slow")
  tab.double_click("Revert now")
  expect 0.0 <= tab.bounding_box(css("#judgment")).y < 400.0
}
