import test_tabs { css }
import ../steps { instruction, news, open_sample, open_yard, press, press_all }

with test_tabs

test "an instruction gives both pieces, their sizes and the gap" {
  tab = open_sample()
  expect instruction(tab) == "Put green lid 24 on green tank 1"
  expect tab.texts(css(".measured")) == ["453.6 mm", "455.0 mm"]
  expect tab.texts(css(".gauge strong, .gauge span")) == ["Gap 1.4 mm", "Snug 0.5", "3.0 Loose"]
  expect tab.attribute(css(".needle"), "style")?.contains("36%") == true
  expect tab.is_visible("0 of 13 fitted")

  press(tab, "Fits")
  expect instruction(tab) == "Put black lid 26 on black tank 2"
  expect tab.is_visible("1 of 13 fitted") and news(tab) == "Lid 24 fits tank 1."
  expect tab.count(css("progress[value='1'][max='13']")) == 1
}

test "Doesn't Fit offers another lid, and Undo brings the first back even after a reload" {
  tab = open_sample()
  press(tab, "Doesn't Fit")
  tab.reload()
  expect instruction(tab) == "Put green lid 28 on green tank 1"
  expect news(tab) == "Lid 24 doesn't fit tank 1."
  press(tab, "Undo")
  expect instruction(tab) == "Put green lid 24 on green tank 1"
  expect news(tab) == "Undone: Lid 24 doesn't fit tank 1."
}

test "he's told when a tank runs out of lids" {
  tab = open_sample()
  press(tab, "Skip", times: 12)
  press(tab, "Doesn't Fit")
  expect news(tab) == "Lid 29 doesn't fit tank 16. Tank 16 is now left over."
  expect tab.is_visible("0 of 12 fitted")
}

test "he's told which piece a second miss has set aside" {
  tab = open_sample()
  press(tab, "Doesn't Fit", times: 2)
  expect news(tab) == "Lid 28 doesn't fit tank 1. Tank 1 is set aside."
  expect tab.is_visible("0 of 12 fitted")
}

test "one answer can set both pieces aside" {
  tab = open_yard([450.0, 448.0], [449.5, 447.0])
  press_all(tab, ["Skip", "Doesn't Fit", "Doesn't Fit", "Doesn't Fit"])
  expect news(tab) == "Lid 12 doesn't fit tank 1. Both are set aside."
}

test "a skipped pair comes back last, and then the yard is finished" {
  tab = open_sample()
  tab.click("Skip")
  press(tab, "Fits", times: 12)
  expect instruction(tab) == "Put green lid 24 on green tank 1" and tab.is_disabled("Skip")
  press(tab, "Fits")
  expect tab.texts(css("h1")) == ["13 tanks ready to go"]
}

test "either piece can be set aside from the instruction, and Undo brings it back" {
  tab = open_yard([450.0, 450.5], [449.0])
  (button, said, next) = each(
    ("Set tank aside", "Set tank 1 aside.", "Put black lid 11 on black tank 2"),
    ("Set lid aside", "Set lid 11 aside. Tank 1 is now left over.", ""),
  )
  press(tab, button)
  expect news(tab) == said and instruction(tab) == next
  press(tab, "Undo")
  expect instruction(tab) == "Put black lid 11 on black tank 1"
}
