import test_tabs { BrowserTab, css }
import ../helpers {
  open_mystery, open_story, scheduled_tour, steered_tour, take_step, text_of, tour,
}
import ../rules/groups { Segment }
import ../rules/scenario { Bug, Outage, Scenario, Skew }
import ../rules/stories { Story }

with test_tabs

test "a mystery hides what was planted until the rollout is over" {
  tab = open_story("Mystery")
  tab.click("Skip ahead")
  expect text_of(tab, ".story[aria-pressed=true] strong") == "Mystery"
  expect tab.count(css(".sealed")) == 1 and tab.count(css(".setup, .truth")) == 0
  tab.click("Revert now")
  expect tab.count(css(".sealed")) == 0 and tab.count(css(".setup, .truth")) == 2
}

test "each press deals a new mystery, and a story unseals the setup" {
  tab = open_story("Mystery")
  first = tab.texts(css(".rates dd"))
  tab.click("Mystery")
  expect tab.texts(css(".rates dd")) != first
  tab.click("Hidden bug")
  expect tab.value("Bug size") == "12"
}

test "a mystery that's dealt after a debrief is sealed" {
  tab = open_story("Mystery")
  tab.click("Revert now")
  tab.click("Mystery")
  expect tab.count(css(".sealed")) == 1 and tab.count(css(".setup, .truth")) == 0
}

test "a mystery stays sealed when time is up, since there's still a decision to make" {
  tab = open_mystery(healthy)
  for _ in 0..6 { tab.click("Skip ahead") }
  expect text_of(tab, "#clock") == "Time is up. Decide now."
  expect tab.count(css(".sealed")) == 1 and tab.count(css(".setup, .truth")) == 0
}

// All the words and controls below the address, with the colors and the lines of the charts.
fn appearance(tab: BrowserTab) -> List<Text> {
  var seen = tab.screen().lines()[1..].map(line => "{line}")
  for selector in ["*", ".tone-good", ".tone-bad", ".tone-doubt", ".primary", ".flagged"] {
    seen.push("{tab.count(css(selector))} of {selector}")
  }

  for selector in ["#overall .band", "#same-mix .band"] {
    seen.push(tab.attribute(css(selector), "points") else panic("it has points"))
  }

  seen
}

// This group is served last, so what happens in it doesn't shift the other groups' random draws.
const unheard = Segment { device: :phone, region: :asia, connection: :slow }
const healthy = Scenario { outage: Outage { users: unheard, percent: 100 } }

// The setups in each pair differ, but give the very same measurements.
const twins = [
  // One has a bug that hurts users, where no reports come from.
  (healthy, Scenario { ..healthy, bug: Bug { users: unheard, percent: 40, symptom: :crash } }),
  // One is a story, and the other has settings that do nothing.
  (
    Story.clean_release.scenario(),
    Scenario { skew: Skew { users: Segment {}, factor: 9 }, outage: Outage { users: unheard } },
  ),
]

test "mysteries with the same measurements look the same, until they're over" {
  set_time_limit(120s)
  (one, other) = each(twins)
  tabs = [open_mystery(one, browser: "one"), open_mystery(other, browser: "other")]
  expect appearance(tabs[0]) == appearance(tabs[1])

  // These reach the views and the dialogs that the tour doesn't stop at.
  for label in [
    "Raw counts", "Error rates", "Reweighted", "How it works", "Close", "Widen to 10%", "Cancel",
  ] {
    for tab in tabs { tab.click(label) }
    expect appearance(tabs[0]) == appearance(tabs[1])
  }

  for step in each(tour, steered_tour, scheduled_tour) {
    for tab in tabs { take_step(tab, step) }
    expect appearance(tabs[0]) == appearance(tabs[1])
  }

  for tab in tabs { tab.click("Revert now") }
  expect appearance(tabs[0]) != appearance(tabs[1])
}
