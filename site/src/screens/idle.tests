import test_tabs { css }
import ../pieces { Diameter }
import ../steps { enter, go_to, instruction, news, open_yard, press, press_all }

with test_tabs

test "whenever there's no pair to try, Match counts the pieces that are aside and leads to Check" {
  yards: List<(List<Diameter>, Str)> = [
    ([], "There are no lids yet"),
    ([599.0], "There are no pairs to try"),
    ([449.0], "1 tank ready to go"),
  ]

  (lids, title) = each(yards)
  tab = open_yard([450.0, 600.0], lids)
  press_all(tab, ["Tanks 2", "Change tank 2", "Set aside"])
  go_to(tab, "Match")
  if tab.is_visible("Fits") { press(tab, "Fits") }
  expect tab.texts(css(".notice :is(h1, p)")) == [title, "1 piece is set aside."]
  press(tab, "Go to Check")
  expect instruction(tab) == "Measure black tank 2"
}

test "every tank is said to have a lid only once none is aside" {
  tab = open_yard([450.0, 450.5], [449.0])
  press_all(tab, ["Set tank aside", "Fits"])
  expect not tab.is_visible("Every tank has a lid.")
  press_all(tab, ["Go to Check", "Scrap", "Scrap it", "Go to Match"])
  expect tab.is_visible("Every tank has a lid.") and not tab.is_visible("Go to Check")
}

test "with no tanks Match leads to Tanks, and a tank that no lid could fit says so" {
  tab = open_yard([], [449.0])
  expect tab.texts(css(".notice :is(h1, p)")) == ["There are no tanks yet"]
  press(tab, "Enter tanks")
  enter(tab, "1", "0.5")
  expect news(tab) == "Added black tank 1, 0.5 mm."
  go_to(tab, "Match")
  expect tab.texts(css(".notice :is(h1, p)")) == [
    "There are no pairs to try",
    "Each lid is the wrong color, is outside the clearance, or has been tried already.",
  ]

  go_to(tab, "Left over")
  expect tab.texts(css(".tanks p")) == [
    "Opening 0.5 mm",
    "No lid is small enough. Check the opening's size.",
    "Spare lid 11 is 449.0 mm too big.",
  ]
}
