// A day's work, from the first visit to shipping.
import test_tabs { css, open_tab, wait }
import ./steps { enter, figures, go_to, instruction, open_sample, press, press_all }

with test_tabs

test "a first visit has a welcome, and nothing to undo" {
  tab = open_tab("/")
  expect tab.is_visible("Tank and Lid Matcher") and tab.is_disabled("Undo")
}

test "README.md's example runs as shown" {
  tab = open_tab("/")
  press(tab, "Enter my tanks")
  press_all(tab, ["1", "Next", "4", "5", "0", "Add tank"])
  enter(tab, "2", "452")
  enter(tab, "3", "460")
  go_to(tab, "Lids")
  enter(tab, "11", "449.5")
  enter(tab, "12", "447")
  go_to(tab, "Match")
  expect instruction(tab) == "Put black lid 12 on black tank 1"
  press(tab, "Fits")
  expect instruction(tab) == "Put black lid 11 on black tank 2"
  press_all(tab, ["Fits", "See what's left over"])
  expect tab.texts(css(".tanks h2, .rescue")) == ["Tank 3", "Needs a black lid of 457.0–459.5 mm"]
}

test "an afternoon ends with shipping, which keeps the leftovers for tomorrow" {
  tab = open_sample()
  press(tab, "Fits", times: 13)
  expect tab.is_visible("3 tanks still need a lid.")
  press(tab, "Ship fitted pairs")
  press(tab, "Not yet")
  expect figures(tab) == "16 | 16 | 0.5–3.0 mm | 0 to try | 0 aside | 13 fitted | 3 tanks"
  press(tab, "Ship fitted pairs")
  press(tab, "Ship")
  expect figures(tab) == "3 | 3 | 0.5–3.0 mm | 0 to try | 0 aside | 0 fitted | 3 tanks"
  press(tab, "See what's left over")
  expect tab.texts(css(".tanks h2")) == ["Tank 6", "Tank 11", "Tank 15"]

  go_to(tab, "Lids")
  press(tab, "Black")
  enter(tab, "24", "408")
  go_to(tab, "Match")
  expect instruction(tab) == "Put black lid 24 on black tank 11"
  expect figures(tab) == "3 | 4 | 0.5–3.0 mm | 1 to try | 0 aside | 0 fitted | 2 tanks"
}

test "a new yard is asked about first, keeps his clearance, and can be undone" {
  tab = open_sample()
  press(tab, "Fits")
  go_to(tab, "Clearance")
  enter(tab, "", "3.5")
  press(tab, "New yard")
  press(tab, "Keep this yard")
  expect figures(tab) == "16 | 16 | 0.5–3.5 mm | 13 to try | 0 aside | 1 fitted | 2 tanks"
  press(tab, "New yard")
  press(tab, "Start an empty yard")
  expect figures(tab) == "0 | 0 | 0.5–3.5 mm | 0 to try | 0 aside | 0 fitted | 0 tanks"
  press(tab, "Undo")
  expect figures(tab) == "16 | 16 | 0.5–3.5 mm | 13 to try | 0 aside | 1 fitted | 2 tanks"
  press(tab, "New yard")
  press(tab, "Open the sample yard")
  expect figures(tab) == "16 | 16 | 0.5–3.0 mm | 13 to try | 0 aside | 0 fitted | 3 tanks"
}

test "Undo takes back an answer whose stamp is still showing" {
  tab = open_sample()
  tab.click("Doesn't Fit")
  expect tab.is_visible("Doesn't Fit!")
  tab.click("Undo")
  wait(1s)
  expect instruction(tab) == "Put green lid 24 on green tank 1"
}
