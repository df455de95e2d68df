import test_tabs { css, role, wait }
import ../helpers { open_story, text_of }

with test_tabs

test "a tip opens once the pointer rests, and closes when it leaves, or on Escape or a press" {
  tab = open_story("Hidden bug")
  bar = css("#bar-baseline-0")
  tab.hover(bar)
  expect tab.count(role(:tooltip)) == 0
  wait(1s)
  expect tab.count(role(:tooltip)) == 1
  match each("leave", "escape", "press") {
    "leave" => tab.hover("Reweighted")
    "escape" => tab.press("escape")
    else => tab.click(bar)
  }

  wait(1s)
  expect tab.count(role(:tooltip)) == 0
}

test "the keyboard can find out which group a bar is, and its share" {
  tab = open_story("Hidden bug")
  tab.click("Skip ahead")
  tab.focus("Reweighted")
  for key in ["tab", "tab", "end"] { tab.press(key) }
  wait(1s)
  expect tab.texts(role(:tooltip)) == ["Phone · Asia · Slow: 1.9% of the mix, 20.15% errors"]
}

test "a tip goes with the focus from bar to bar, and closes when that leaves" {
  tab = open_story("Hidden bug")
  tab.focus("Reweighted")
  for (key, bar) in [("tab", "baseline-0"), ("right", "baseline-1"), ("tab", "canary-0")] {
    tab.press(key)
    wait(1s)
    expect tab.texts(role(:tooltip)) == [tab.attribute(css("#bar-{bar}"), "aria-label") else ""]
  }

  tab.focus("Error rates")
  wait(1s)
  expect tab.count(role(:tooltip)) == 0
}

test "Tab and the arrows reach every tip that a mouse can bring up" {
  set_time_limit(120s)
  tab = open_story(each("Hidden bug", "Blind spot"))
  tab.focus("How it works")
  var reached = Set<Text>()
  while not tab.is_focused("Require Phone · Asia · Slow") {
    tip = tab.texts(role(:tooltip)).first()
    if tip is some(text) and not reached.has(text) {
      _ = reached.add(text)
      tab.press("right")
    } else {
      tab.press("tab")
    }
  }

  expect reached.size == tab.count(css("[data-tip], .slot"))
}

test "a bar that scrolls under a resting pointer doesn't take the tip from the focus" {
  tab = open_story("Hidden bug")
  tab.resize(800, 700)
  tab.click("Run traffic")
  tab.focus(css("#bar-canary-11"))
  wait(3s)
  expect tab.count(css(".slot:hover:not(:focus)")) == 1
  expect tab.texts(role(:tooltip)) == ["Phone · Asia · Slow: 1.9% of the mix, 20.15% errors"]

  // Moving the pointer does.
  tab.hover(css(".slot:hover"))
  wait(1s)
  expect tab.texts(role(:tooltip)) == [tab.attribute(css(".slot:hover"), "aria-label") else ""]
}

test "a tip that's opened as traffic starts has the last minute's figures when the clock stops" {
  tab = open_story("Hidden bug")
  tab.click("Run traffic")
  last_bar = css("#bar-canary-11")
  if each(false, true) { tab.focus(last_bar) } else { tab.hover(last_bar) }
  wait(3s)
  expect text_of(tab, "#clock") == "Minute 12 of 180"
  expect tab.texts(role(:tooltip)) == ["Phone · Asia · Slow: 1.9% of the mix, 20.15% errors"]
}

// Under the outage, groups get their first samples one by one, and their bars push the others
// along.
test "each minute, an open tip says what its bar does" {
  set_time_limit(120s)
  (outage, mix, version, group) = each(
    ("0", "As served", "baseline", "Desktop · Americas · Fast"),
    ("0", "Reweighted", "canary", "Phone · Europe · Slow"),
    ("99", "As served", "baseline", "Phone · Asia · Slow"),
    ("99", "Reweighted", "baseline", "Phone · Asia · Fast"),
  )

  tab = open_story("Clean release")
  tab.type("Outage size", outage)
  for label in [mix, "Run traffic"] { tab.click(label) }
  bar = css(".{version} [aria-label^='{group}']")
  if each(false, true) { tab.focus(bar) } else { tab.hover(bar) }
  wait(350ms)
  var said = Set<Text>()
  for _ in 0..8 {
    wait(250ms)
    [tip] = tab.texts(role(:tooltip)) else panic("one tip should be open")
    expect tab.attribute(bar, "aria-label") == tip
    _ = said.add(tip)
  }

  expect said.size > 1
}

// Stet's tooltips read a data-tip once, as they open, so a rate in one would go stale.
test "no data-tip on the page quotes a rate" {
  tab = open_story("Hidden bug")
  for label in ["Skip ahead", "Reweighted", "Raw counts", "Revert now"] {
    expect tab.count(css("[data-tip]")) > 0
    tab.click(label)
    expect tab.count(css("[data-tip*='%']")) == 0
  }
}
