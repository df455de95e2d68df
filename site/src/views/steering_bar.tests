import test_tabs { css }
import ../helpers { open_story, ship_on_advice, shown_rows, text_of, toggle_held }
import ../rules/groups { Group }

with test_tabs

test "holding back the broken group moves the advice and the same mix, and no count" {
  tab = open_story("Hidden bug")
  tab.click("Skip ahead")
  (overall, rows) = (tab.texts(css("#overall dd")), shown_rows(tab))
  toggle_held(tab, :phone_asia_slow)
  expect text_of(tab, "#advice") == "Wait"
  expect text_of(tab, "#held")
    == "Held back on the old version: Phone · Asia · Slow, 9% of the users."
  expect tab.texts(css("#same-mix dd"))[..2] == ["1.76%", "1.52%"]
  expect tab.texts(css("#overall dd")) == overall and shown_rows(tab) == rows
  toggle_held(tab, :phone_asia_slow)
  expect text_of(tab, "#advice") == "Revert" and tab.count(css("#held")) == 0
  expect tab.texts(css("#same-mix dd"))[..2] == ["2.28%", "3.20%"]
}

test "the console names every group that's held back, in the usual order" {
  tab = open_story(each("Clean release", "Mystery"))
  for group in Group.all[..4].reversed() { toggle_held(tab, group) }
  expect text_of(tab, "#held")
    == "Held back on the old version: Desktop · Americas · Fast, Desktop · Europe · Fast, "
      + "Desktop · Asia · Fast and Phone · Americas · Fast, 47% of the users."
}

test "a balanced canary ships a healthy release in 22 minutes" {
  tab = open_story("Clean release")
  rows = shown_rows(tab)
  tab.click("Balance the canary")
  expect shown_rows(tab) == rows
  expect ship_on_advice(tab) == [7, 11, 16, 22]
}

test "balancing overrides the strongest skew" {
  tab = open_story("Clean release")
  tab.type("Skew size", "20")
  tab.click("Balance the canary")
  expect ship_on_advice(tab)[3] == 24
}

test "balancing leaves the clock running, and switching it off brings the skew back" {
  tab = open_story("Hidden bug")
  tab.click("Run traffic")
  for _ in 0..2 { tab.click("Balance the canary") }
  expect tab.is_visible("Pause")
  tab.click("Skip ahead")
  expect shown_rows(tab)[11].canary.requests == 135
}

test "every rollout starts with no steering" {
  tab = open_story("Hidden bug")
  tab.click("Balance the canary")
  toggle_held(tab, :phone_asia_slow)
  restart = each("Hidden bug", "Mystery", "Reroll", "Run it again")
  if restart == "Run it again" { tab.click("Revert now") }
  tab.click(restart)
  expect not tab.is_checked("Balance the canary") and tab.count(css(".held")) == 0
}
