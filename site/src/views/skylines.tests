import test_tabs { css }
import ../helpers { open_story, toggle_held }

with test_tabs

test "as served, the broken group is a sliver, and the averages are the overall rates" {
  tab = open_story("Hidden bug")
  tab.click("Skip ahead")
  expect tab.texts(css(".average")) == ["Average 2.30%", "Average 1.21%"]
  expect tab.texts(css("figcaption .note")) == ["30% on slow connections", "6% on slow connections"]

  // It has 134 of the canary's 7,037 samples, and its rate is 20.15% on a scale that ends at 21%.
  expect tab.attribute(css(".canary .slot:has(.flagged)"), "style") == "width: 1.9%;"
  expect tab.attribute(css(".flagged"), "style") == "height: 95.95%;"
}

test "reweighted, a group is as wide on both sides, and the averages are the same-mix rates" {
  tab = open_story("Hidden bug")
  tab.click("Skip ahead")
  tab.click("Reweighted")
  expect tab.texts(css(".average")) == ["Average 2.28%", "Average 3.20%"]
  for version in ["baseline", "canary"] {
    expect tab.attribute(css(".{version} [aria-label^='Phone · Asia · Slow']"), "style")
      == "width: 9%;"
  }
}

test "a group that's held back stays as served, and is left out when reweighted" {
  tab = open_story("Hidden bug")
  tab.click("Skip ahead")
  toggle_held(tab, :phone_asia_slow)
  expect tab.texts(css(".average")) == ["Average 2.30%", "Average 1.21%"]
  tab.click("Reweighted")
  expect tab.texts(css(".average")) == ["Average 1.76%", "Average 1.52%"]
}

test "with no samples, there are no bars and no average" {
  tab = open_story("Clean release")
  tab.type("Outage size", "100")
  tab.click(each("As served", "Reweighted"))
  expect tab.count(css(".slot, .average")) == 0
  expect tab.texts(css("figcaption .note")) == ["No samples", "No samples"]
}
