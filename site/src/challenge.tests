import test_tabs { css, open_tab }
import ./helpers { open_story, text_of }

with test_tabs

test "a friend's link has the same traffic, and doesn't say which story it is" {
  tab = open_story("Silent crash")
  tab.click("Copy a link to challenge a friend")
  link = tab.copied() else panic("it was copied")
  query = link.cut('?').1 else panic("it has a query")

  friend = open_tab("/?{query}", browser: "friend")
  expect text_of(friend, ".story[aria-pressed=true] strong") == "Mystery"
  expect friend.count(css(".sealed")) == 1
  expect friend.texts(css("#comparison td")) == tab.texts(css("#comparison td"))
  friend.click("Revert now")
  expect friend.texts(css(".truth dd"))[0].starts_with("The canary silently crashed 2%")
}

test "a damaged link says so, and opens the first story" {
  tab = open_tab("/?mystery=eyJidWci")
  expect tab.is_visible("That link is damaged, so its mystery couldn't be opened.")
  expect text_of(tab, ".story[aria-pressed=true] strong") == "Hidden bug"
}

test "a reload keeps a friend's mystery, until she has left it" {
  tab = open_tab("/?mystery={link_code.encode(Scenario { seed: 7 })}")
  first_seen = tab.texts(css("#comparison td"))
  tab.reload()
  expect tab.count(css(".sealed")) == 1 and tab.texts(css("#comparison td")) == first_seen
  tab.click("Clean release")
  tab.reload()
  expect text_of(tab, ".story[aria-pressed=true] strong") == "Hidden bug"
}
