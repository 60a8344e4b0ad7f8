// Tanks on order, from the pencil to the screens that show them.
import test_tabs { BrowserTab, css }
import ./steps {
  enter, go_to, key_in, news, open_sample, open_three_tanks_one_lid, open_yard, press, press_all,
  rows, toggle_order,
}

with test_tabs

fn listed(tab: BrowserTab, screen: Str) -> List<Text> {
  go_to(tab, screen)
  rows(tab)
}

// The instruction, with any words about an order.
fn told(tab: BrowserTab) -> Text {
  go_to(tab, "Match")
  tab.texts(css(".instruction :is(.words, .chalk, .order-tag)")).join(" ")
}

fn cards(tab: BrowserTab) -> List<Text> {
  go_to(tab, "Left over")
  tab.texts(css(".tanks h2, .tanks .order-tag"))
}

test "a tank on order takes another tank's lid, until one Undo, even after a reload" {
  tab = open_sample()
  toggle_order(tab, 15)
  expect news(tab) == "Marked tank 15 as on order. Tank 3 is now left over."
  expect listed(tab, "Pairs").has("15 23 2.8 To try Try now")
  expect cards(tab) == ["Tank 3", "Tank 6", "Tank 11"]
  tab.reload()
  expect listed(tab, "Tanks")[3..6]
    == ["15 Beige On order 602.9 Lid 23", "9 Beige 599.5 Lid 32", "3 Beige 601.2 None"]
  press(tab, "Undo")
  expect rows(tab)[3..6] == ["15 Beige 602.9 None", "9 Beige 599.5 Lid 32", "3 Beige 601.2 Lid 23"]
}

test "a tank on order that no lid suits changes no pairing, and its card comes first" {
  tab = open_sample()
  pairs = listed(tab, "Pairs")
  toggle_order(tab, 11)
  expect listed(tab, "Pairs") == pairs
  expect cards(tab) == ["Tank 11", "On order", "Tank 6", "Tank 15"]
}

test "the cards of tanks on order go by number, whichever order came first" {
  tab = open_yard([450.0, 460.0, 470.0, 480.0], [], on_order: [4, 2])
  expect cards(tab) == ["Tank 2", "On order", "Tank 4", "On order", "Tank 1", "Tank 3"]
}

test "the evenest fit chooses among tanks on order, and the instruction says when one is" {
  tab = open_three_tanks_one_lid()
  toggle_order(tab, 3)
  expect told(tab) == "Put black lid 11 on black tank 3 On order"
  toggle_order(tab, 2)
  expect told(tab) == "Put black lid 11 on black tank 2 On order"
  for tank in [3, 2] { toggle_order(tab, tank) }
  expect told(tab) == "Put black lid 11 on black tank 1"
  expect news(tab) == "Took the mark off tank 2. Tank 2 is now left over."
}

test "a tank on order waits its turn among the instructions" {
  tab = open_yard([450.0, 460.0], [449.0, 459.0])
  toggle_order(tab, 2)
  expect told(tab) == "Put black lid 11 on black tank 1"
  press(tab, "Fits")
  expect told(tab) == "Put black lid 12 on black tank 2 On order"
}

test "an order stays through a correction, and goes when the tank is removed" {
  tab = open_three_tanks_one_lid()
  toggle_order(tab, 3)
  press(tab, "Change tank 3")
  enter(tab, "30", "451.5")
  expect rows(tab)[0] == "30 Black On order 451.5 Lid 11"
  expect listed(tab, "Pairs") == ["30 11 2.5 To try Try now"]

  go_to(tab, "Tanks")
  press_all(tab, ["Change tank 30", "Remove"])
  enter(tab, "30", "451.5")
  expect rows(tab)[0] == "30 Black 451.5 None"
  expect told(tab) == "Put black lid 11 on black tank 1"
}

test "an order stays when a pair is fitted and taken apart, and goes when it's shipped" {
  tab = open_three_tanks_one_lid()
  toggle_order(tab, 3)
  press_all(tab, ["Match 1 to try", "Fits", "Pairs 1 fitted", "Take apart tank 3"])

  expect listed(tab, "Tanks")[0] == "3 Black On order 451.0 Lid 11"

  press_all(tab, ["Match 1 to try", "Fits", "Ship fitted pairs", "Ship", "Tanks 2"])

  enter(tab, "3", "451")
  go_to(tab, "Lids")
  enter(tab, "12", "449")
  expect listed(tab, "Tanks")
    == ["3 Black 451.0 None", "2 Black 450.5 None", "1 Black 450.0 Lid 12"]
  expect told(tab) == "Put black lid 12 on black tank 1"
}

test "a tank that's fitted or aside can be put on order, and stays as it is" {
  tab = open_three_tanks_one_lid()
  press_all(tab, ["Set tank aside", "Fits"])
  for tank in 1..=3 { toggle_order(tab, tank) }
  expect rows(tab) == [
    "3 Black On order 451.0 None",
    "2 Black On order 450.5 Lid 11 ✓",
    "1 Black On order 450.0 Aside",
  ]
}

test "the pencil shows the order, and changing it keeps a half-typed correction" {
  tab = open_three_tanks_one_lid()
  go_to(tab, "Tanks")
  press(tab, "Change tank 3")
  key_in(tab, "30")
  for is_pressed in ["true", "false", "true"] {
    press(tab, "On order")
    expect tab.attribute("On order", "aria-pressed") == is_pressed
  }

  key_in(tab, "")
  expect rows(tab)[0] == "30 Black On order 451.0 Lid 11"
}

test "a lid can't be on order, and doesn't show the order of a tank with its number" {
  tab = open_yard([450.0], [], on_order: [1])
  go_to(tab, "Lids")
  enter(tab, "1", "449")
  press(tab, "Change lid 1")
  expect not tab.screen().contains("On order") and rows(tab) == ["1 Black 449.0 Tank 1"]
}
