import test_tabs { css }
import ../helpers { numbers_in, open_story }
import ../rules/stories { Story }

with test_tabs

test "each count is under its own heading" {
  tab = open_story("Hidden bug")
  tab.click("Skip ahead")
  tab.click("Raw counts")
  row = tab.texts(css("#counts tbody tr:nth-child(12) td"))
  expect row == ["Phone · Asia · Slow", "32,265", "2,434", "146", "135", "27", "1"]

  // Twelve minutes bring 360,000 requests.
  total = tab.texts(css("#counts .total td"))
  expect total == ["All users", "352,922", "8,091", "1,817", "7,078", "85", "41"]
}

test "every column on the screen adds up to its total, even when sorted" {
  tab = open_story(each(Story.all).title)
  tab.click("Raw counts")
  tab.click("Canary errors")
  tab.click("Skip ahead")
  for position in 2..=7 {
    numbers = numbers_in(tab, "#counts tbody td:nth-child({position})")
    expect numbers.size == 13 and numbers[..12].sum() == numbers[12]
  }
}
