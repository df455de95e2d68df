import test_tabs { css }
import ../helpers { open_story, text_of }

with test_tabs

test "a mystery hides what was planted until the rollout is over" {
  tab = open_story("Mystery")
  tab.click("Skip ahead")
  expect text_of(tab, ".story[aria-pressed=true] strong") == "Mystery"
  expect tab.count(css(".sealed")) == 1 and tab.count(css(".setup, .truth")) == 0
  tab.click("Revert now")
  expect tab.count(css(".sealed")) == 0 and tab.count(css(".setup, .truth")) == 2
}

test "each press deals a new mystery, and a story unseals the setup" {
  tab = open_story("Mystery")
  first = tab.texts(css(".rates dd"))
  tab.click("Mystery")
  expect tab.texts(css(".rates dd")) != first
  tab.click("Hidden bug")
  expect tab.value("Bug size") == "12"
}
