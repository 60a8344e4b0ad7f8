// What the page tests do again and again.
import test_tabs { BrowserTab, css, open_tab, wait }

pub fn open_sample() -> BrowserTab {
  tab = open_tab("/")
  tab.click("Try the sample yard")
  tab
}

// Presses a button, and waits until it would take another press.
pub fn press(tab: BrowserTab, button: Str) {
  tab.click(button)
  wait(1s)
}

pub fn instruction(tab: BrowserTab) -> Text { tab.texts(css(".words, .chalk")).join(" ") }
pub fn news(tab: BrowserTab) -> Text { tab.texts(css(".news")).join("") }
