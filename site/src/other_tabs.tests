// Two of the browser's tabs on one yard, and a tab that has missed the other's save.
import test_tabs { BrowserTab, css, open_tab, wait }
import ./steps {
  figures, go_to, instruction, key_in, news, open_sample, open_two_aside, press, press_all,
}

with test_tabs

const look_again = "The yard was changed in another tab. Please look again."

test "two tabs work on the same yard" {
  (first, second) = (open_sample(), open_tab("/"))
  wait(1s)
  first.click("Fits")
  press(second, "Fits")
  expect first.is_visible("2 of 13 fitted") and second.is_visible("2 of 13 fitted")
  press(first, "Undo")
  expect instruction(second) == "Put black lid 26 on black tank 2"
}

test "a pair that another tab fits isn't shipped on the strength of an earlier question" {
  (first, second) = (open_sample(), open_tab("/"))
  press(first, "Fits")
  go_to(first, "Pairs")
  press(first, "Ship fitted pairs")
  expect first.is_visible("Ship 1 fitted pair?")
  press(second, "Fits")
  press(first, "Ship")
  expect first.is_visible(look_again)
  expect first.is_visible("13 pairs, 2 fitted")
}

test "a piece that another tab brings back isn't scrapped on the strength of an earlier question" {
  (first, second) = (open_two_aside(), open_tab("/"))
  press(first, "Scrap")
  press_all(second, ["Check 2 aside", "Same size"])
  press(first, "Scrap it")
  expect first.is_visible(look_again)
  expect first.is_visible("Tanks 16")
}

test "a mistake goes at the next key, and a half-typed size goes when he leaves Check" {
  tab = open_sample()
  press(tab, "Set tank aside")
  go_to(tab, "Check")
  key_in(tab, "0")
  expect tab.is_visible("The size has to be more than 0.")
  press(tab, "4")
  expect not tab.is_visible("The size has to be more than 0.")
  expect tab.value("Opening now, mm") == "04"
  go_to(tab, "Match")
  go_to(tab, "Check")
  expect tab.value("Opening now, mm") == ""
}

// Gives these answers in the sample yard, and saves them as if `tab` were frozen and didn't hear.
fn answer_unheard(tab: BrowserTab, answers: [Str]) {
  other = open_tab("/", browser: "other")
  press(other, "Try the sample yard")
  press_all(other, answers)
  tab.store(:unsent, "yard", other.stored(:unsent, "yard"), is_heard: false)
}

test "an answer that another tab has forestalled is refused, and isn't stamped as given" {
  tab = open_sample()
  answer_unheard(tab, ["Doesn't Fit"])
  newest = tab.stored(:unsent, "yard")
  tab.click("Fits")
  expect tab.is_visible(look_again)
  expect tab.stored(:unsent, "yard") == newest
  expect tab.texts(css(".stamp")) == []

  // A glove's second landing still doesn't answer for the pair that comes up next.
  press(tab, "Fits")
  expect instruction(tab) == "Put green lid 28 on green tank 1"
  tab.click("Fits")
  expect tab.texts(css(".stamp")) == ["Fits!"]
}

test "a tab that missed another's answer doesn't ship more pairs than it asked about" {
  tab = open_sample()
  press(tab, "Fits")
  go_to(tab, "Pairs")
  answer_unheard(tab, ["Fits", "Fits"])
  press(tab, "Ship fitted pairs")
  expect tab.is_visible("Ship 1 fitted pair?")
  press(tab, "Ship")
  expect figures(tab) == "16 | 16 | 0.5–3.0 mm | 11 to try | 0 aside | 2 fitted | 3 tanks"
  expect tab.is_visible(look_again)
}

test "Undo doesn't take back a rejection that its tab hasn't shown" {
  tab = open_sample()
  press(tab, "Fits")
  answer_unheard(tab, ["Fits", "Doesn't Fit"])
  newest = tab.stored(:unsent, "yard")
  expect news(tab) == "Lid 24 fits tank 1."
  press(tab, "Undo")
  expect news(tab) == "Lid 26 doesn't fit tank 2."
  expect tab.is_visible(look_again)
  press(tab, "Undo")
  expect news(tab) == "Undone: Lid 26 doesn't fit tank 2."
  tab.store(:unsent, "yard", newest, is_heard: false)
  press(tab, "Undo")
  expect news(tab) == "Lid 26 doesn't fit tank 2."
}

test "no button changes a yard that its tab hasn't shown" {
  set_time_limit(120s)
  ways: List<(Str, List<Str>)> = [
    ("Match", ["Fits"]),
    ("Match", ["Doesn't Fit"]),
    ("Match", ["Undo"]),
    ("Match", ["Set lid aside"]),
    ("Match", ["New yard", "Start an empty yard"]),
    ("Match", ["New yard", "Open the sample yard"]),
    ("Tanks", ["Next", "9", "Add tank"]),
    ("Tanks", ["Change tank 16", "On order"]),
    ("Lids", ["Change lid 36", "Remove"]),
    ("Lids", ["Change lid 36", "Set aside"]),
    ("Clearance", ["Up to 3.5 mm 14 pairs"]),
    ("Pairs", ["Take apart tank 1"]),
    ("Pairs", ["Ship fitted pairs", "Ship"]),
  ]

  (screen, buttons) = each(ways)
  tab = open_sample()
  press(tab, "Fits")
  go_to(tab, screen)
  answer_unheard(tab, ["Fits", "Skip", "Fits"])
  newest = tab.stored(:unsent, "yard")
  press_all(tab, buttons)
  expect tab.stored(:unsent, "yard") == newest and news(tab) == "Lid 23 fits tank 3."
  expect tab.is_visible(look_again)
}

test "no button on Check changes a yard that its tab hasn't shown" {
  set_time_limit(120s)
  ways: List<List<Str>> = [["Same size"], ["9", "Save"], ["Scrap", "Scrap it"]]
  tab = open_sample()
  press_all(tab, ["Set tank aside", "Check 1 aside"])
  answer_unheard(tab, ["Set tank aside", "Fits"])
  newest = tab.stored(:unsent, "yard")
  press_all(tab, each(ways))
  expect tab.stored(:unsent, "yard") == newest and news(tab) == "Lid 26 fits tank 2."
  expect tab.is_visible(look_again)
}
