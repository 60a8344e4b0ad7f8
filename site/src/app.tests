import random
import test_tabs { BrowserTab, css, open_tab, wait }
import ./steps { enter, go_to, instruction, news, open_sample, open_saved, press, press_all, rows }

with test_tabs

fn figures(tab: BrowserTab) -> Text { tab.texts(css(".figure")).join(" | ") }

test "a first visit has a welcome, and nothing to undo" {
  tab = open_tab("/")
  expect tab.is_visible("Tank and Lid Matcher") and tab.is_disabled("Undo")
}

test "an afternoon ends with shipping, which keeps the leftovers for tomorrow" {
  tab = open_sample()
  press(tab, "Fits", times: 13)
  expect tab.is_visible("3 tanks still need a lid.")
  press(tab, "Ship fitted pairs")
  press(tab, "Not yet")
  expect figures(tab) == "16 | 16 | 0.5–3.0 mm | 0 to try | 0 aside | 13 fitted | 3 tanks"
  press(tab, "Ship fitted pairs")
  press(tab, "Ship")
  expect figures(tab) == "3 | 3 | 0.5–3.0 mm | 0 to try | 0 aside | 0 fitted | 3 tanks"
  press(tab, "See what's left over")
  expect tab.texts(css(".tanks h2")) == ["Tank 6", "Tank 11", "Tank 15"]

  go_to(tab, "Lids")
  press(tab, "Black")
  enter(tab, "24", "408")
  go_to(tab, "Match")
  expect instruction(tab) == "Put black lid 24 on black tank 11"
  expect figures(tab) == "3 | 4 | 0.5–3.0 mm | 1 to try | 0 aside | 0 fitted | 2 tanks"
}

test "a new yard is asked about first, keeps his clearance, and can be undone" {
  tab = open_sample()
  press(tab, "Fits")
  go_to(tab, "Clearance")
  enter(tab, "", "3.5")
  press(tab, "New yard")
  press(tab, "Keep this yard")
  expect figures(tab) == "16 | 16 | 0.5–3.5 mm | 13 to try | 0 aside | 1 fitted | 2 tanks"
  press(tab, "New yard")
  press(tab, "Start an empty yard")
  expect figures(tab) == "0 | 0 | 0.5–3.5 mm | 0 to try | 0 aside | 0 fitted | 0 tanks"
  press(tab, "Undo")
  expect figures(tab) == "16 | 16 | 0.5–3.5 mm | 13 to try | 0 aside | 1 fitted | 2 tanks"
  press(tab, "New yard")
  press(tab, "Open the sample yard")
  expect figures(tab) == "16 | 16 | 0.5–3.0 mm | 13 to try | 0 aside | 0 fitted | 3 tanks"
}

test "a pair that another tab fits isn't shipped on the strength of an earlier question" {
  (first, second) = (open_sample(), open_tab("/"))
  press(first, "Fits")
  go_to(first, "Pairs")
  press(first, "Ship fitted pairs")
  expect first.is_visible("Ship 1 fitted pair?")
  press(second, "Fits")
  press(first, "Ship")
  expect first.is_visible("The yard was changed in another tab. Please look again.")
  expect first.is_visible("13 pairs, 2 fitted")
}

test "he's told if the saved yard is damaged" {
  tab = open_tab("/")
  tab.store(:unsent, "yard", "not a yard")
  tab.reload()
  expect news(tab) == "The saved yard couldn't be read, so this one is empty."
}

// The page saved this before it counted misses, after Doesn't Fit for lid 11 on tanks 1 and 2.
const saved_before_misses: Str = embed "saved_before_misses.json"

test "an older save opens with its pairings, its rejections and Undo, and with no misses" {
  tab = open_saved(saved_before_misses)
  expect tab.is_visible("0 aside") and instruction(tab) == "Put black lid 11 on black tank 3"
  press(tab, "Doesn't Fit")
  expect figures(tab) == "3 | 1 | 0.5–3.0 mm | 0 to try | 0 aside | 0 fitted | 3 tanks"
  press(tab, "Undo", times: 2)
  expect instruction(tab) == "Put black lid 11 on black tank 2"
}

// The page saved this before tanks could be on order, after tank 1 was set aside.
const saved_before_orders: Str = embed "saved_before_orders.json"

test "a save from before there were orders opens as it was, with its Undo" {
  tab = open_saved(saved_before_orders)
  expect tab.is_visible("1 aside") and instruction(tab) == "Put black lid 11 on black tank 2"
  go_to(tab, "Tanks")
  expect rows(tab) == ["3 Black 451.0 None", "2 Black 450.5 Lid 11", "1 Black 450.0 Aside"]
  go_to(tab, "Match")
  press(tab, "Undo")
  expect tab.is_visible("0 aside") and instruction(tab) == "Put black lid 11 on black tank 1"
}

// The page saved this with tank 2 on order, after Doesn't Fit for lid 11 on it. Tank 1 and the lid
// had then been set aside, and the tank skipped on Check.
const saved_with_orders: Str = embed "saved_with_orders.json"

test "a save with an order, misses and a place on Check opens as it was, with its Undo" {
  tab = open_saved(saved_with_orders)
  go_to(tab, "Check")
  expect instruction(tab) == "Measure black lid 11" and tab.is_visible("Didn't fit tank 2.")
  go_to(tab, "Tanks")
  expect rows(tab) == ["2 Black On order 450.5 None", "1 Black 450.0 Aside"]
  press(tab, "Undo", times: 3)
  expect rows(tab) == ["2 Black On order 450.5 Lid 11", "1 Black 450.0 None"]
}

test "he can work on when the tablet's storage is full" {
  tab = open_sample()
  tab.set_storage_full(true)
  press(tab, "Fits", times: 2)
  expect tab.is_visible("2 of 13 fitted") and tab.screen().contains("saved")
}

const unsaved = "Your changes aren't saved."

test "every screen says that his answers aren't saved, until a save succeeds" {
  tab = open_sample()
  tab.set_storage_full(true)
  for _ in 0..3 {
    press(tab, "Fits")
    expect tab.is_visible(unsaved) and not tab.is_visible("Dismiss")
  }

  wait(1m)
  for screen in ["Tanks", "Lids", "Clearance", "Check", "Pairs", "Left over", "Match"] {
    go_to(tab, screen)
    expect tab.is_visible(unsaved)
  }

  tab.set_storage_full(false)
  press(tab, "Fits")
  expect not tab.is_visible(unsaved)
  tab.reload()
  expect tab.is_visible("4 of 13 fitted")
}

test "whatever he does, the page warns him just while it shows something that a reload would lose" {
  set_time_limit(120s)
  ways: List<(Str, List<Str>)> = [
    ("Match", ["Fits"]),
    ("Match", ["Doesn't Fit"]),
    ("Match", ["Set tank aside"]),
    ("Check", ["Same size"]),
    ("Check", ["Undo"]),
    ("Tanks", ["Next", "9", "Add tank"]),
    ("Tanks", ["Change tank 16", "On order", "Close"]),
    ("Lids", ["Change lid 36", "Remove"]),
    ("Clearance", ["Next", "4", "Save"]),
    ("Pairs", ["Ship fitted pairs", "Ship"]),
    ("Left over", ["New yard", "Open the sample yard"]),
  ]

  var rng = random.new(each(1, 2, 3))
  (tab, twin) = (open_sample(), open_tab("/", browser: "twin"))
  press(twin, "Try the sample yard")
  for (screen, buttons) in ways {
    tab.set_storage_full(rng.below(3) > 0)
    for either in [tab, twin] {
      go_to(either, screen)
      press_all(either, buttons)
    }

    // The twin's storage always has room.
    expect tab.is_visible(unsaved) == (tab.stored(:unsent, "yard") != twin.stored(:unsent, "yard"))
  }
}

test "Undo takes back an answer whose stamp is still showing" {
  tab = open_sample()
  tab.click("Doesn't Fit")
  expect tab.is_visible("Doesn't Fit!")
  tab.click("Undo")
  wait(1s)
  expect instruction(tab) == "Put green lid 24 on green tank 1"
}

test "his answers hold once entering the pieces has filled the logbook" {
  set_time_limit(120s)
  tab = open_tab("/")
  for (screen, less) in [("Tanks", 0), ("Lids", 1)] {
    go_to(tab, screen)
    for i in 0..25 { enter(tab, "", "{10 + 5 * i - less}") }
  }

  go_to(tab, "Match")
  press_all(tab, ["Fits", "Doesn't Fit", "Fits", "Doesn't Fit"])
  tab.reload()
  expect figures(tab) == "25 | 25 | 0.5–3.0 mm | 21 to try | 0 aside | 2 fitted | 2 tanks"
  press(tab, "Undo")
  expect figures(tab) == "25 | 25 | 0.5–3.0 mm | 22 to try | 0 aside | 2 fitted | 1 tank"
  expect instruction(tab) == "Put black lid 4 on black tank 4"
}

// Gives these answers in the sample yard, and saves them as if `tab` were frozen and didn't hear.
fn answer_unheard(tab: BrowserTab, answers: [Str]) {
  other = open_tab("/", browser: "other")
  press(other, "Try the sample yard")
  press_all(other, answers)
  tab.store(:unsent, "yard", other.stored(:unsent, "yard"), is_heard: false)
}

test "a tab that missed another's answer doesn't ship more pairs than it asked about" {
  tab = open_sample()
  press(tab, "Fits")
  go_to(tab, "Pairs")
  answer_unheard(tab, ["Fits", "Fits"])
  press(tab, "Ship fitted pairs")
  expect tab.is_visible("Ship 1 fitted pair?")
  press(tab, "Ship")
  expect figures(tab) == "16 | 16 | 0.5–3.0 mm | 11 to try | 0 aside | 2 fitted | 3 tanks"
  expect tab.is_visible("The yard was changed in another tab. Please look again.")
}

test "Undo doesn't take back a rejection that its tab hasn't shown" {
  tab = open_sample()
  press(tab, "Fits")
  answer_unheard(tab, ["Fits", "Doesn't Fit"])
  newest = tab.stored(:unsent, "yard")
  expect news(tab) == "Lid 24 fits tank 1."
  press(tab, "Undo")
  expect news(tab) == "Lid 26 doesn't fit tank 2."
  expect tab.is_visible("The yard was changed in another tab. Please look again.")
  press(tab, "Undo")
  expect news(tab) == "Undone: Lid 26 doesn't fit tank 2."
  tab.store(:unsent, "yard", newest, is_heard: false)
  press(tab, "Undo")
  expect news(tab) == "Lid 26 doesn't fit tank 2."
}

test "no button changes a yard that its tab hasn't shown" {
  set_time_limit(120s)
  ways: List<(Str, List<Str>)> = [
    ("Match", ["Fits"]),
    ("Match", ["Doesn't Fit"]),
    ("Match", ["Undo"]),
    ("Match", ["Set lid aside"]),
    ("Match", ["New yard", "Start an empty yard"]),
    ("Match", ["New yard", "Open the sample yard"]),
    ("Tanks", ["Next", "9", "Add tank"]),
    ("Tanks", ["Change tank 16", "On order"]),
    ("Lids", ["Change lid 36", "Remove"]),
    ("Lids", ["Change lid 36", "Set aside"]),
    ("Clearance", ["Up to 3.5 mm 14 pairs"]),
    ("Pairs", ["Take apart tank 1"]),
    ("Pairs", ["Ship fitted pairs", "Ship"]),
  ]

  (screen, buttons) = each(ways)
  tab = open_sample()
  press(tab, "Fits")
  go_to(tab, screen)
  answer_unheard(tab, ["Fits", "Skip", "Fits"])
  newest = tab.stored(:unsent, "yard")
  press_all(tab, buttons)
  expect tab.stored(:unsent, "yard") == newest and news(tab) == "Lid 23 fits tank 3."
  expect tab.is_visible("The yard was changed in another tab. Please look again.")
}

test "no button on Check changes a yard that its tab hasn't shown" {
  set_time_limit(120s)
  ways: List<List<Str>> = [["Same size"], ["9", "Save"], ["Scrap", "Scrap it"]]
  tab = open_sample()
  press_all(tab, ["Set tank aside", "Check 1 aside"])
  answer_unheard(tab, ["Set tank aside", "Fits"])
  newest = tab.stored(:unsent, "yard")
  press_all(tab, each(ways))
  expect tab.stored(:unsent, "yard") == newest and news(tab) == "Lid 26 fits tank 2."
  expect tab.is_visible("The yard was changed in another tab. Please look again.")
}
