import test_tabs { css }
import ../steps { go_to, instruction, open_yard, press }

with test_tabs

test "whenever there's no pair to try, Match counts the pieces that are aside and leads to Check" {
  (tab, title) = match each(0..3) {
    0 => (open_yard([450.0, 600.0], []), "There are no lids yet")
    1 => (open_yard([450.0, 600.0], [599.0]), "There are no pairs to try")
    else => (open_yard([450.0, 600.0], [449.0]), "1 tank ready to go")
  }

  for button in ["Tanks 2", "Change tank 2", "Set aside"] { press(tab, button) }
  go_to(tab, "Match")
  if tab.is_visible("Fits") { press(tab, "Fits") }
  expect tab.texts(css(".notice :is(h1, p)")) == [title, "1 piece is set aside."]
  press(tab, "Go to Check")
  expect instruction(tab) == "Measure black tank 2"
}

test "every tank is said to have a lid only once none is aside" {
  tab = open_yard([450.0, 450.5], [449.0])
  for button in ["Set tank aside", "Fits"] { press(tab, button) }
  expect not tab.is_visible("Every tank has a lid.")
  for button in ["Go to Check", "Scrap", "Scrap it", "Go to Match"] { press(tab, button) }
  expect tab.is_visible("Every tank has a lid.") and not tab.is_visible("Go to Check")
}
