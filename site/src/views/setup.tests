import test_tabs { css, wait }
import ../helpers { numbers_in, open_mystery, open_story, text_of }

with test_tabs

test "a bug that she plants is found in that group, and hurts only that group" {
  tab = open_story("Clean release")
  tab.type("Bug size", "40")
  tab.type("Bug device", "Desktop")
  tab.type("Bug region", "Europe")
  tab.type("Bug connection", "Fast")
  expect tab.count(css(".story[aria-pressed=true]")) == 0
  expect text_of(tab, "#reason").starts_with("Desktop · Europe · Fast fails clearly more often")
  tab.click("Crashes without a report")
  expect text_of(tab, "#reason").starts_with("Desktop · Europe · Fast is losing reports")
  tab.click("Revert now")
  hurt = text_of(tab, ".outcome:first-child strong")
  expect text_of(tab, ".victims span") == "Desktop · Europe · Fast: {hurt}"
}

test "choosing Any spreads the bug over more groups" {
  tab = open_story("Silent crash")
  tab.type("Bug size", "50")
  tab.type("Bug region", "Any")
  expect text_of(tab, "#reason").ends_with("The same goes for 2 other groups.")
}

test "a skew sends the canary to the users she picks" {
  tab = open_story("Clean release")
  tab.type("Skew size", "20")
  tab.type("Skew connection", "Slow")
  tab.click("Raw counts")

  // Slow connections are 30% of users, so they get 6 ÷ 6.7 of the canary's 1,800, or about 1,612.
  requests = numbers_in(tab, "#counts tbody td:nth-child(5)")
  expect 1500 < requests[6..12].sum() < 1725 and 140 < requests[..6].sum() < 240
}

test "a skew that favors everyone is no skew, in the setup, the table and the debrief" {
  tab = open_story("Clean release")
  unskewed = tab.texts(css("#comparison td"))
  tab.type("Skew size", "9")
  expect tab.texts(css("#comparison td")) != unskewed
  tab.type("Skew connection", "Any")
  expect tab.texts(css(".amount"))[1] == "No skew until you pick who's favored"
  expect tab.texts(css("#comparison td")) == unskewed
  tab.click("Revert now")
  truth = tab.texts(css(".truth dd"))
  expect truth[1] == "None. Everyone had the same chance of getting the canary."
  expect truth[3] == "Nobody, during the rollout."
}

test "with every report lost, nothing looks healthy and widening isn't advised" {
  tab = open_story("Clean release")
  tab.type("Outage size", "100")
  tab.click("Skip ahead")
  expect text_of(tab, "#advice") == "Wait"
  expect tab.texts(css(".rates dd")) == ["–", "–", "–", "–", "–", "–"]
  expect tab.texts(css(".rates .verdict")) == ["Nothing to compare", "Nothing to compare"]
}

test "a change in the middle of a rollout restarts it, and a story refills the fields" {
  tab = open_story("Hidden bug")
  tab.click("Run traffic")
  wait(1s)
  tab.type("Bug size", "3")
  wait(1s)
  expect text_of(tab, "#clock") == "Minute 3 of 180"
  tab.click("Blind spot")
  expect tab.texts(css(".amount"))
    == ["Breaks 5% of their requests", "No skew", "Loses 100%, on both versions"]
  expect (tab.value("Bug size"), tab.value("Outage region")) == ("5", "asia")
}

test "rerolling brings different traffic" {
  tab = open_story("Hidden bug")
  before = tab.texts(css(".rates dd"))
  tab.click("Reroll")
  expect text_of(tab, "#seed") == "Traffic seed 2" and tab.texts(css(".rates dd")) != before
}

test "rerolling the last seed goes round to the first" {
  tab = open_mystery(Scenario { seed: 9999 })
  tab.click("Revert now")
  expect text_of(tab, "#seed") == "Traffic seed 9999"
  tab.click("Reroll")
  expect (text_of(tab, "#seed"), text_of(tab, "#clock")) == ("Traffic seed 0", "Minute 3 of 180")
}
