import test_tabs { BrowserTab, css, open_tab }
import ./helpers { Step, link_to, open_mystery, open_story, take_step, text_of }
import ./rules/stories { Story }

with test_tabs

test "a friend's link has the same traffic, and doesn't say which story it is" {
  tab = open_story("Silent crash")
  tab.click("Copy a link to challenge a friend")
  link = tab.copied() else panic("it was copied")
  query = link.cut('?').1 else panic("it has a query")

  friend = open_tab("/?{query}", browser: "friend")
  expect text_of(friend, ".story[aria-pressed=true] strong") == "Mystery"
  expect friend.count(css(".sealed")) == 1
  expect friend.texts(css("#comparison td")) == tab.texts(css("#comparison td"))
  friend.click("Revert now")
  expect friend.texts(css(".truth dd"))[0].starts_with("The canary silently crashed 2%")
}

test "running a friend's mystery again has the same traffic, with the setup unsealed" {
  tab = open_mystery(Story.silent_crash.scenario())
  first_seen = tab.texts(css("#comparison td"))
  for label in ["Revert now", "Run it again"] { tab.click(label) }
  expect text_of(tab, "#clock") == "Minute 3 of 180"
  expect tab.texts(css("#comparison td")) == first_seen and tab.count(css(".sealed")) == 0
  expect text_of(tab, ".story[aria-pressed=true] strong") == "Silent crash"
  expect tab.texts(css(".amount"))[0] == "Breaks 2% of their requests"
}

test "a damaged link says so, and opens the first story" {
  tab = open_tab("/?mystery=eyJidWci")
  expect tab.is_visible("That link is damaged, so its mystery couldn't be opened.")
  expect text_of(tab, ".story[aria-pressed=true] strong") == "Hidden bug"
}

test "a reload keeps a friend's mystery, until she has left it" {
  tab = open_mystery(Scenario { seed: 7 })
  first_seen = tab.texts(css("#comparison td"))
  tab.reload()
  expect tab.count(css(".sealed")) == 1 and tab.texts(css("#comparison td")) == first_seen
  tab.click("Clean release")
  tab.reload()
  expect text_of(tab, ".story[aria-pressed=true] strong") == "Hidden bug"
}

// Sets a field to a value that Silent crash doesn't have, or presses a button.
fn use_control(tab: BrowserTab, label: Str) {
  match label.cut(' ').1 else "" {
    "size" => tab.type(label, "9")
    "device" => tab.type(label, "Desktop")
    "region" => tab.type(label, "Asia")
    "connection" => tab.type(label, "Slow")
    else => tab.click(label)
  }
}

test "the address names a friend's mystery for just as long as that rollout is on the screen" {
  set_time_limit(120s)
  link = link_to(Story.silent_crash.scenario())
  tab = open_tab(link)
  for step in [Step.skip_ahead, :toggle_required(:phone_asia_slow), :widen] { take_step(tab, step) }
  tab.click("Revert now")

  var labels = tab.texts(css(".story strong, .setup button, .symptom, #debrief button"))
  for subject in ["Bug", "Skew", "Outage"] {
    for field in ["size", "device", "region", "connection"] { labels.push("{subject} {field}") }
  }

  expect labels.size == tab.count(css(":is(.stories, .setup, #debrief) :is(button, input, select)"))
  for label in labels {
    expect tab.address() == link
    use_control(tab, label)
    has_left = not tab.is_visible(css("#debrief"))
    expect has_left == (label != "Copy a link to challenge a friend")
    expect tab.address() == if has_left { "/" } else { link }
    tab.visit(link)
    tab.click("Revert now")
  }
}

test "leaving a mystery keeps the rest of the address, and Back doesn't return to it" {
  tab = open_tab("/earlier")
  tab.visit("/canary/?from=ann&mystery={link_code.encode(Scenario {})}&to=bo#top")
  tab.click("Mystery")
  expect tab.address() == "/canary/?from=ann&to=bo#top" and tab.is_focused("Mystery")
  tab.back()
  expect tab.address() == "/earlier"
}
