import test_tabs { BrowserTab, css, open_tab }
import ../steps { enter, go_to, instruction, key_in, news, press }

with test_tabs

fn open_tanks() -> BrowserTab {
  tab = open_tab("/")
  press(tab, "Enter my tanks")
  tab
}

test "tanks and lids are entered on the pad, and matched by color" {
  tab = open_tanks()
  tab.click("Blue")
  enter(tab, "17", "450.5")
  expect news(tab) == "Added blue tank 17, 450.5 mm."
  go_to(tab, "Match")
  press(tab, "Enter lids")
  enter(tab, "3", "450")
  tab.click("Blue")
  enter(tab, "9", "448")
  go_to(tab, "Match")
  expect instruction(tab) == "Put blue lid 9 on blue tank 17"
}

test "the next piece has the same color and the next number, unless he says otherwise" {
  tab = open_tanks()
  tab.click("Green")
  enter(tab, "17", "450.5")
  enter(tab, "", "451")
  expect news(tab) == "Added green tank 18, 451.0 mm."
}

test "a number that's taken and a missed point are caught, and can be mended" {
  tab = open_tanks()
  enter(tab, "5", "450")
  key_in(tab, "5")
  expect tab.is_visible("There's already a tank 5.")
  tab.click("Clear")
  enter(tab, "6", "4505")
  expect tab.is_visible("That's too big. Did you miss the point?")
  tab.click("Backspace")
  key_in(tab, ".5")
  expect news(tab) == "Added black tank 6, 450.5 mm."
}

test "a half-typed tank waits while he looks at the lids" {
  tab = open_tanks()
  key_in(tab, "42")
  go_to(tab, "Lids")
  expect tab.value("Lid number") == ""
  tab.click("White")
  go_to(tab, "Tanks")
  key_in(tab, "450")
  expect news(tab) == "Added black tank 42, 450.0 mm."
}

test "a keyboard works too, with Enter to go on" {
  tab = open_tanks()
  tab.type("Tank number", "8")
  tab.press("enter")
  expect tab.is_focused("Opening, mm")
  tab.type("Opening, mm", "600.2")
  tab.press("enter")
  expect news(tab) == "Added black tank 8, 600.2 mm." and tab.is_focused("Tank number")
}
