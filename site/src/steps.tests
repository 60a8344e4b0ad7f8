// What the page tests do again and again.
import json
import test_tabs { BrowserTab, css, open_tab, wait }
import ./helpers { black }
import ./logbook { Logbook }
import ./pieces { Diameter }

pub fn open_sample() -> BrowserTab {
  tab = open_tab("/")
  press(tab, "Try the sample yard")
  tab
}

// Black tanks that are numbered from 1, and black lids from 11.
pub fn open_yard(openings: [Diameter], lids: [Diameter], on_order: [Int] = []) -> BrowserTab {
  var book = Logbook()
  for i, size in openings { book.apply(:add(:tank, black(1 + i, size))) }
  for i, size in lids { book.apply(:add(:lid, black(11 + i, size))) }
  for number in on_order {
    book.apply(:set_on_order(black(number, openings[number - 1]), true))
  }

  open_saved(json.encode(book))
}

// Any of the tanks could have lid 11, which fits tank 1 best.
pub fn open_three_tanks_one_lid() -> BrowserTab { open_yard([450.0, 450.5, 451.0], [449.0]) }

// Tank 1 could have any of the lids, and lid 11 fits it best.
pub fn open_one_tank_three_lids() -> BrowserTab { open_yard([450.0], [449.0, 448.5, 448.0]) }

// The sample on Check, with green tank 1 and black lid 26 aside.
pub fn open_two_aside() -> BrowserTab {
  tab = open_sample()
  press_all(tab, ["Doesn't Fit", "Set tank aside", "Set lid aside"])
  go_to(tab, "Check")
  tab
}

pub fn open_saved(book: Str) -> BrowserTab {
  tab = open_tab("/")
  tab.store(:unsent, "yard", book)
  tab.reload()
  wait(1s)
  tab
}

// Presses a button, and waits until it would take another press.
pub fn press(tab: BrowserTab, button: Str, times: Int = 1) {
  for _ in 0..times {
    tab.click(button)
    wait(1s)
  }
}

pub fn press_all(tab: BrowserTab, buttons: [Str]) {
  for button in buttons { press(tab, button) }
}

pub fn instruction(tab: BrowserTab) -> Text { tab.texts(css(".words, .chalk")).join(" ") }
pub fn news(tab: BrowserTab) -> Text { tab.texts(css(".news")).join("") }

// What's written under the tabs' titles.
pub fn figures(tab: BrowserTab) -> Text { tab.texts(css(".figure")).join(" | ") }

pub fn go_to(tab: BrowserTab, screen: Str) {
  tab.click(css("[role=tab] .title", text: screen))
  wait(1s)
}

// Presses the number pad's keys, in a dialog if one is open.
pub fn key_in(tab: BrowserTab, keys: Str) {
  pad = if tab.count(css("dialog")) > 0 { "dialog .pad" } else { ".pad" }
  for key in keys.chars { tab.click(css("{pad} button", text: "{key}")) }
  tab.click(css("{pad} .go"))
  wait(1s)
}

pub fn enter(tab: BrowserTab, first: Str, second: Str) {
  key_in(tab, first)
  key_in(tab, second)
}

// Each row of the table, as the words in its cells.
pub fn rows(tab: BrowserTab) -> List<Text> {
  tab.texts(css("tbody :is(th, td):not(:empty)"))
    .chunks(tab.count(css("thead th")))
    .map(cells => Text(cells.join(" ").trim()))
}

// Puts a tank on order, or takes it off.
pub fn toggle_order(tab: BrowserTab, tank: Int) {
  go_to(tab, "Tanks")
  press_all(tab, ["Change tank {tank}", "On order", "Close"])
}
