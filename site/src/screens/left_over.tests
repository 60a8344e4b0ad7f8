import test_tabs { css, open_tab }
import ../pieces { Diameter }
import ../steps { enter, go_to, open_one_tank_three_lids, open_sample, open_yard, press }

with test_tabs

test "each leftover tank shows the lid that would rescue it, and why no spare does" {
  tab = open_sample()
  go_to(tab, "Left over")
  expect tab.texts(css("h1")) == ["3 tanks need a lid"]
  expect tab.texts(css(".tanks h2")) == ["Tank 6", "Tank 11", "Tank 15"]
  expect tab.texts(css(".tanks p")) == [
    "Opening 305.3 mm",
    "Needs a blue lid of",
    "302.3–304.8 mm",
    "Spare lid 36 is 2.7 mm too small.",
    "Opening 409.8 mm",
    "Needs a black lid of",
    "406.8–409.3 mm",
    "Spare lid 34 is 0.4 mm too small.",
    "Opening 602.9 mm",
    "Needs a beige lid of",
    "599.9–602.4 mm",
    "There's no spare beige lid.",
  ]

  expect tab.texts(css(".lids li"))
    == ["Lid 33 green, 449.3 mm", "Lid 34 black, 406.4 mm", "Lid 36 blue, 299.6 mm"]
}

test "entering the lid that's asked for rescues the tank, but one a tenth bigger doesn't" {
  tab = open_sample()
  go_to(tab, "Lids")
  press(tab, "Black")
  enter(tab, "40", "409.4")
  go_to(tab, "Left over")
  expect tab.is_visible("Spare lid 40 is 0.1 mm too big.")
  go_to(tab, "Lids")
  enter(tab, "41", "409.3")
  go_to(tab, "Left over")
  expect tab.texts(css(".tanks h2")) == ["Tank 6", "Tank 15"]
}

test "a tank whose lids were all rejected says so" {
  tab = open_sample()
  press(tab, "Skip", times: 12)
  press(tab, "Doesn't Fit")
  go_to(tab, "Left over")
  expect tab.is_visible("Spare lid 29 measures right, but didn't fit.")
}

test "an empty yard has nothing left over" {
  tab = open_tab("/")
  go_to(tab, "Left over")
  expect tab.texts(css("h1, h2")) == ["There are no tanks yet"]
}

test "a tank says which of its sizes another leftover tank might get" {
  tab = open_tab("/")
  go_to(tab, "Tanks")
  for size in ["451", "450", "600"] { enter(tab, "", size) }
  go_to(tab, "Left over")
  expect tab.texts(css(".rescue")) == [
    "Needs a black lid of 448.0–450.5 mm Under 449.6 mm, it may go to another tank.",
    "Needs a black lid of 447.0–449.5 mm",
    "Needs a black lid of 597.0–599.5 mm",
  ]

  (size, still_waiting) = each(("449.5", "Tank 1"), ("449.6", "Tank 2"))
  go_to(tab, "Lids")
  enter(tab, "", size)
  go_to(tab, "Left over")
  expect tab.texts(css(".tanks h2")) == [still_waiting, "Tank 3"]
}

test "a tank that isn't on order says which of its sizes one on order might get" {
  tab = open_yard([452.0, 450.0, 448.0, 600.0, 601.0], [], on_order: [1, 4])
  go_to(tab, "Left over")
  expect tab.texts(css(".rescue")) == [
    "Needs a black lid of 449.0–451.5 mm",
    "Needs a black lid of 597.0–599.5 mm",
    "Needs a black lid of 447.0–449.5 mm Under 447.6 or over 448.9 mm, it may go to another tank.",
    "Needs a black lid of 445.0–447.5 mm",
    "Needs a black lid of 598.0–600.5 mm Under 599.6 mm, it may go to another tank.",
  ]

  (size, rescued) = each(("448.9", "Tank 2"), ("449.0", "Tank 1"))
  expect tab.is_visible(rescued)
  go_to(tab, "Lids")
  enter(tab, "1", size)
  go_to(tab, "Left over")
  expect not tab.is_visible(rescued)
}

test "a tank's card says so if a tank on order might get its largest sizes, or any of them" {
  (opening, warning) = each((Diameter(451.0), "Over 447.9 mm"), (Diameter(450.0), "At any size"))
  tab = open_yard([opening, 450.0], [], on_order: [1])
  go_to(tab, "Left over")
  expect tab.texts(css(".rescue"))[1]
    == "Needs a black lid of 447.0–449.5 mm {warning}, it may go to another tank."
}

test "a tank that's aside is listed apart, with no rescue card, and isn't said to have a lid" {
  tab = open_one_tank_three_lids()
  press(tab, "Doesn't Fit", times: 2)
  go_to(tab, "Left over")
  expect tab.texts(css("h1, h2"))
    == ["1 tank needs checking", "3 spare lids", "1 piece is set aside"]
  expect tab.texts(css(".aside li")) == ["Tank 1 black, 450.0 mm"] and tab.is_visible("Print")
}

test "a lid that's aside can be printed, even when every tank has a lid" {
  tab = open_yard([450.0], [449.0, 448.5])
  press(tab, "Set lid aside")
  go_to(tab, "Left over")
  expect tab.texts(css("h1, h2")) == ["Every tank has a lid", "1 piece is set aside"]
  expect tab.texts(css(".aside li")) == ["Lid 11 black, 449.0 mm"] and tab.is_visible("Print")
}
