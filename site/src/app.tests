import test_tabs { css, open_tab, wait }
import ./helpers { is_held, open_story, shown_rows, steered_tour, take_step, text_of, tour }
import ./rules/groups { Group }
import ./rules/stories { Story }

with test_tabs

test "the page opens paused, on a rollout that's three minutes old" {
  tab = open_tab("/")
  wait(2s)
  expect text_of(tab, "#clock") == "Minute 3 of 180"
  expect text_of(tab, "#advice") == "Wait"
  expect text_of(tab, "[aria-current=step]") == "2%"
  expect text_of(tab, ".story[aria-pressed=true] strong") == "Hidden bug"
}

// If a figure here changes, change it in README.md too.
test "the README's example rollout goes just as it says" {
  tab = open_tab("/")
  expect tab.texts(css("[aria-current=step], #clock, #advice")) == ["2%", "Minute 3 of 180", "Wait"]
  tab.click("Skip ahead")
  expect tab.texts(css("#clock, #advice")) == ["Minute 12 of 180", "Revert"]
  expect tab.texts(css("#overall dd"))[..2] == ["2.30%", "1.21%"]
  expect text_of(tab, "#overall .verdict") == "Canary looks better"
  expect tab.texts(css("figcaption .note")) == ["30% on slow connections", "6% on slow connections"]
  expect tab.texts(css("#same-mix dd"))[..2] == ["2.28%", "3.20%"]
  expect text_of(tab, "#reason")
    == "Phone · Asia · Slow fails clearly more often: "
      + "20.15% on the canary, against 7.58% on the old version."
  tab.click("Revert now")
  expect text_of(tab, "#judgment") == "You stopped a real bug."
  expect tab.texts(css(".truth dd"))[0].starts_with("The canary broke 12% of the working requests")
  expect text_of(tab, ".outcome:first-child strong") == "17"
  expect tab.texts(css(".outcome:last-child p"))
    == ["Shipped at minute 15", "173 users hurt", "and about 17,885 more each hour"]
}

table samples_needed_at(share: Str) -> Int {
  "2%"  => 200
  "10%" => 1000
  "25%" => 3000
  else  => 6000
}

test "after each step, the advice fits the counts, the stage and the ticks on the screen" {
  set_time_limit(120s)
  story = each(Story.all)
  tab = open_story(story.title)
  var said_widen = false
  is_steered = each(false, true)
  for step in if is_steered { steered_tour } else { tour } {
    take_step(tab, step)
    needed = samples_needed_at(text_of(tab, "[aria-current=step]"))
    rows = shown_rows(tab)
    is_short = Group.all.any(group => {
      row = rows[Int(group)]
      min(row.baseline.known(), row.canary.known()) < needed
        and not is_held(tab, group)
        and tab.is_checked("Require {group.label()}")
    })

    findings = tab.texts(css("#comparison .verdict"))
    advised = text_of(tab, "#advice")
    if findings.has("Clearly worse") or findings.has("Losing reports") {
      expect advised == "Revert"
    }

    if is_short { expect advised != "Widen" }
    if advised == "Wait" {
      expect text_of(tab, "#reason").contains("short of samples") == is_short
    }

    if advised == "Widen" { said_widen = true }
  }

  // The tour unticks the blind spot's group for a while.
  expect said_widen == (is_steered or story is :false_alarm | :clean_release | :blind_spot)
}

test "on a phone the setup unfolds, and nothing runs off the screen" {
  tab = open_tab("/")
  tab.resize(360, 740)
  expect not tab.is_visible("Bug size")
  tab.click("Plant your own bug or skew")
  expect tab.is_visible("Bug size") and not tab.overflows_horizontally(css("html"))
  tab.click("Revert now")
  expect not tab.overflows_horizontally(css("html"))
}

test "random use never breaks the page" {
  set_time_limit(120s)
  open_tab("/").run_random_steps(150)
}
