import test_tabs { BrowserTab, css, open_tab }

pub fn open_story(title: Str) -> BrowserTab {
  tab = open_tab("/")
  tab.click(title)
  tab
}

// The text of the one element that matches.
pub fn text_of(tab: BrowserTab, selector: Str) -> Text {
  [text] = tab.texts(css(selector)) else panic("the selector should match once")
  text
}

// The whole numbers that the matching elements show.
pub fn numbers_in(tab: BrowserTab, selector: Str) -> List<Int> {
  tab.texts(css(selector))
    .map(text => text.replace(",", "").to_int() else panic("it should be a number"))
}
