import test_tabs { css, role, wait }
import ../helpers { open_story, text_of, toggle_held }

with test_tabs

test "as served, the broken group is a sliver, and the averages are the overall rates" {
  tab = open_story("Hidden bug")
  tab.click("Skip ahead")
  expect tab.texts(css(".average")) == ["Average 2.30%", "Average 1.21%"]
  expect tab.texts(css("figcaption .note")) == ["30% on slow connections", "6% on slow connections"]

  // It has 134 of the canary's 7,037 samples, and its rate is 20.15% on a scale that ends at 21%.
  expect tab.attribute(css(".canary .slot:has(.flagged)"), "style") == "width: 1.9%;"
  expect tab.attribute(css(".flagged"), "style") == "height: 95.95%;"
}

test "reweighted, a group is as wide on both sides, and the averages are the same-mix rates" {
  tab = open_story("Hidden bug")
  tab.click("Skip ahead")
  tab.click("Reweighted")
  expect tab.texts(css(".average")) == ["Average 2.28%", "Average 3.20%"]
  for version in ["baseline", "canary"] {
    expect tab.attribute(css(".{version} [aria-label^='Phone · Asia · Slow']"), "style")
      == "width: 9%;"
  }
}

test "with no samples, there are no bars and no average" {
  tab = open_story("Clean release")
  tab.type("Outage size", "100")
  tab.click(each("As served", "Reweighted"))
  expect tab.count(css(".slot, .average")) == 0
  expect tab.texts(css("figcaption .note")) == ["No samples", "No samples"]
}

test "the keyboard can find out which group a bar is, and its share" {
  tab = open_story("Hidden bug")
  tab.click("Skip ahead")
  tab.focus("Reweighted")
  for key in ["tab", "tab", "end"] { tab.press(key) }
  wait(1s)
  expect tab.texts(role(:tooltip)) == ["Phone · Asia · Slow: 1.9% of the mix, 20.15% errors"]
}

test "Reweighted comes out from behind the console when it takes the focus" {
  tab = open_story("Hidden bug")
  tab.resize(1280, 860)
  tab.focus("Require Phone · Asia · Slow")
  tab.focus("Error rates")
  for _ in 0..3 { tab.press("shift+tab") }
  console = tab.bounding_box(css(".console"))
  expect tab.is_focused("Reweighted")
  expect tab.bounding_box("Reweighted").y >= console.y + console.height
}

test "a group that's held back stays as served, and is left out when reweighted" {
  tab = open_story("Hidden bug")
  tab.click("Skip ahead")
  toggle_held(tab, :phone_asia_slow)
  expect tab.texts(css(".average")) == ["Average 2.30%", "Average 1.21%"]
  tab.click("Reweighted")
  expect tab.texts(css(".average")) == ["Average 1.76%", "Average 1.52%"]
}

test "a tip that's opened as traffic starts has the last minute's figures when the clock stops" {
  tab = open_story("Hidden bug")
  tab.click("Run traffic")
  last_bar = css("#bar-canary-11")
  if each(false, true) { tab.focus(last_bar) } else { tab.hover(last_bar) }
  wait(3s)
  expect text_of(tab, "#clock") == "Minute 12 of 180"
  expect tab.texts(role(:tooltip)) == ["Phone · Asia · Slow: 1.9% of the mix, 20.15% errors"]
}

// Under the outage, groups get their first samples one by one, and their bars push the others
// along.
test "each minute, an open tip says what its bar does" {
  set_time_limit(120s)
  (outage, mix, version, group) = each(
    ("0", "As served", "baseline", "Desktop · Americas · Fast"),
    ("0", "Reweighted", "canary", "Phone · Europe · Slow"),
    ("99", "As served", "baseline", "Phone · Asia · Slow"),
    ("99", "Reweighted", "baseline", "Phone · Asia · Fast"),
  )

  tab = open_story("Clean release")
  tab.type("Outage size", outage)
  for label in [mix, "Run traffic"] { tab.click(label) }
  bar = css(".{version} [aria-label^='{group}']")
  if each(false, true) { tab.focus(bar) } else { tab.hover(bar) }
  wait(350ms)
  var said = Set<Text>()
  for _ in 0..8 {
    wait(250ms)
    [tip] = tab.texts(role(:tooltip)) else panic("one tip should be open")
    expect tab.attribute(bar, "aria-label") == tip
    _ = said.add(tip)
  }

  expect said.size > 1
}

test "a tip opens once the pointer rests, and closes when it leaves, or on Escape or a press" {
  tab = open_story("Hidden bug")
  bar = css("#bar-baseline-0")
  tab.hover(bar)
  expect tab.count(role(:tooltip)) == 0
  wait(1s)
  expect tab.count(role(:tooltip)) == 1
  match each("leave", "escape", "press") {
    "leave" => tab.hover("Reweighted")
    "escape" => tab.press("escape")
    else => tab.click(bar)
  }

  wait(1s)
  expect tab.count(role(:tooltip)) == 0
}

test "a tip goes with the focus from bar to bar, and closes when that leaves" {
  tab = open_story("Hidden bug")
  tab.focus("Reweighted")
  for (key, bar) in [("tab", "baseline-0"), ("right", "baseline-1"), ("tab", "canary-0")] {
    tab.press(key)
    wait(1s)
    expect tab.texts(role(:tooltip)) == [tab.attribute(css("#bar-{bar}"), "aria-label") else ""]
  }

  tab.focus("Error rates")
  wait(1s)
  expect tab.count(role(:tooltip)) == 0
}

test "a bar that scrolls under a resting pointer doesn't take the tip from the focus" {
  tab = open_story("Hidden bug")
  tab.resize(800, 700)
  tab.click("Run traffic")
  tab.focus(css("#bar-canary-11"))
  wait(3s)
  expect tab.count(css(".slot:hover:not(:focus)")) == 1
  expect tab.texts(role(:tooltip)) == ["Phone · Asia · Slow: 1.9% of the mix, 20.15% errors"]

  // Moving the pointer does.
  tab.hover(css(".slot:hover"))
  wait(1s)
  expect tab.texts(role(:tooltip)) == [tab.attribute(css(".slot:hover"), "aria-label") else ""]
}
