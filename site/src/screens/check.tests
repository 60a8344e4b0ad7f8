import test_tabs { BrowserTab, css }
import ../steps {
  enter, go_to, instruction, key_in, news, open_one_tank_three_lids, open_sample,
  open_three_tanks_one_lid, open_two_aside, open_yard, press, press_all, rows,
}

with test_tabs

fn card(tab: BrowserTab) -> Text { tab.texts(css(".instruction p")).join(" ") }

test "a second miss sets a tank aside, and Undo takes back just that miss, even after a reload" {
  tab = open_sample()
  press(tab, "Doesn't Fit", times: 2)
  expect tab.is_visible("12 to try") and instruction(tab) == "Put black lid 26 on black tank 2"
  go_to(tab, "Left over")
  expect tab.texts(css(".tanks h2")) == ["Tank 6", "Tank 11", "Tank 15"]
  go_to(tab, "Check")
  expect card(tab) == "Measure green tank 1 Entered as 455.0 mm. Didn't fit lids 24 and 28."
  tab.reload()
  expect tab.is_visible("1 aside")
  press(tab, "Undo")
  expect tab.is_visible("0 aside") and instruction(tab) == "Put green lid 28 on green tank 1"
  press(tab, "Doesn't Fit")
  expect news(tab) == "Lid 28 doesn't fit tank 1. Tank 1 is set aside."
}

test "Same size brings a lid back with its rejections, and with no misses" {
  tab = open_three_tanks_one_lid()
  press(tab, "Doesn't Fit", times: 2)
  expect instruction(tab) == "" and tab.is_visible("1 piece is set aside.")
  go_to(tab, "Left over")
  expect tab.texts(css("h2")) == ["Tank 1", "Tank 2", "Tank 3", "1 piece is set aside"]
  press_all(tab, ["Check 1 aside", "Same size", "Go to Match"])
  expect instruction(tab) == "Put black lid 11 on black tank 3"
  press(tab, "Doesn't Fit")
  expect tab.is_visible("0 aside") and tab.is_visible("There are no pairs to try")
}

test "a lid that's renumbered while it's aside comes back under its new number" {
  tab = open_one_tank_three_lids()
  press(tab, "Set lid aside")
  expect instruction(tab) == "Put black lid 12 on black tank 1"
  press_all(tab, ["Lids 3", "Change lid 11"])
  enter(tab, "21", "")
  press_all(tab, ["Check 1 aside", "Same size", "Go to Match"])
  expect instruction(tab) == "Put black lid 21 on black tank 1"
}

test "a fitted piece can't go aside, and a snugger lid that comes back doesn't part its pair" {
  tab = open_one_tank_three_lids()
  press_all(tab, ["Set lid aside", "Fits"])
  for (screen, pencil) in [("Tanks", "Change tank 1"), ("Lids", "Change lid 12")] {
    go_to(tab, screen)
    press(tab, pencil)
    expect tab.is_disabled("Set aside")
    press(tab, "Close")
  }

  press_all(tab, ["Check 1 aside", "Same size", "Tanks 1"])
  expect rows(tab) == ["1 Black 450.0 Lid 12 ✓"]
  go_to(tab, "Left over")
  expect tab.texts(css(".lids strong")) == ["Lid 11", "Lid 13"]
}

test "a miss with a tank that has shipped still counts" {
  tab = open_yard([450.0, 451.5, 452.0], [449.0])
  press_all(tab, ["Doesn't Fit", "Lids 1"])
  enter(tab, "12", "447.5")
  go_to(tab, "Match")
  expect instruction(tab) == "Put black lid 12 on black tank 1"
  press_all(tab, ["Fits", "Pairs 1 fitted", "Ship fitted pairs", "Ship"])
  go_to(tab, "Match")
  press_all(tab, ["Doesn't Fit", "Go to Check"])
  expect card(tab)
    == "Measure black lid 11 Entered as 449.0 mm. Didn't fit tanks 1 (shipped) and 2."
}

test "a size that's blank or has no point is refused, and a new one brings the piece back" {
  tab = open_three_tanks_one_lid()
  press(tab, "Doesn't Fit", times: 2)
  go_to(tab, "Check")
  saved = tab.stored(:unsent, "yard")
  key_in(tab, "")
  expect tab.is_visible("Enter millimeters, to the nearest tenth.")
  key_in(tab, "4495")
  expect tab.is_visible("That's too big. Did you miss the point?")
  expect tab.stored(:unsent, "yard") == saved
  tab.click("Clear")
  key_in(tab, "449.5")
  press(tab, "Go to Match")
  expect instruction(tab) == "Put black lid 11 on black tank 3" and tab.is_visible("Gap 1.5 mm")
  press(tab, "Undo")
  go_to(tab, "Check")
  expect card(tab) == "Measure black lid 11 Entered as 449.0 mm. Didn't fit tanks 1 and 2."
}

test "removing a lid brings its partner back, and Scrap removes a piece after a yes" {
  tab = open_one_tank_three_lids()
  press(tab, "Doesn't Fit", times: 2)
  go_to(tab, "Lids")
  press_all(tab, ["Change lid 11", "Remove"])
  expect news(tab) == "Removed lid 11. Tank 1 is back."
  go_to(tab, "Match")
  expect instruction(tab) == "Put black lid 13 on black tank 1"
  press(tab, "Doesn't Fit")
  go_to(tab, "Check")
  press_all(tab, ["Scrap", "Keep it"])
  expect card(tab) == "Measure black tank 1 Entered as 450.0 mm. Didn't fit lids 12 and 13."
  press(tab, "Scrap")
  expect tab.is_visible("Scrap black tank 1?")
  press(tab, "Scrap it")
  expect tab.is_visible("Nothing is set aside") and tab.is_visible("Tanks 0")
}

test "keying in the old size is Same size, and only a new size clears a partner" {
  tab = open_one_tank_three_lids()
  press(tab, "Doesn't Fit", times: 2)
  go_to(tab, "Lids")
  press_all(tab, ["Change lid 11", "Set aside", "Check 2 aside", "Skip"])
  (size, said) = each(
    ("449", "Lid 11 is back, at the same size."),
    ("449.1", "Changed lid 11. It's back, at 449.1 mm. Tank 1 is back."),
  )
  key_in(tab, size)
  expect news(tab) == said and tab.is_visible(if size == "449" { "1 aside" } else { "0 aside" })
}

test "Skip drops a half-typed size, survives a reload, and isn't a step of Undo" {
  tab = open_two_aside()
  expect tab.texts(css("h1")) == ["2 pieces are set aside"]
  expect card(tab) == "Measure green tank 1 Entered as 455.0 mm. Didn't fit lid 24."
  press_all(tab, ["4", "Skip"])
  expect tab.value("Size now, mm") == ""
  tab.reload()
  go_to(tab, "Check")
  expect card(tab) == "Measure black lid 26 Entered as 404.1 mm."
  press(tab, "Undo")
  expect news(tab) == "Undone: Set lid 26 aside." and tab.is_disabled("Skip")
}
