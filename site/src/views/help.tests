import test_tabs { css, open_tab, wait }
import ../helpers { text_of }

with test_tabs

test "the help stops the clock, and gives each stage's bar" {
  tab = open_tab("/")
  tab.click("Run traffic")
  tab.click("How it works")
  wait(2s)
  expect text_of(tab, "dialog li:last-child")
    == "50% → 100%: 6,000 samples, and at worst +0.20 points"
  tab.press("escape")
  expect text_of(tab, "#clock") == "Minute 3 of 180" and tab.count(css("dialog")) == 0
}

test "the help explains both ways to steer, and the schedule" {
  tab = open_tab("/")
  tab.click("How it works")
  headings = tab.texts(css("dialog h3"))
  expect headings.has("Holding a group back") and headings.has("Balancing the canary")
  expect headings.has("Widening on a schedule")
}
