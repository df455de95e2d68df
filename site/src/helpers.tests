import test_tabs { BrowserTab, css, open_tab }

pub fn open_story(title: Str) -> BrowserTab {
  tab = open_tab("/")
  tab.click(title)
  tab
}

// The text of the one element that matches.
pub fn text_of(tab: BrowserTab, selector: Str) -> Text {
  [text] = tab.texts(css(selector)) else panic("the selector should match once")
  text
}
