// What a reload brings back: old saves, a full logbook, and storage that's damaged or full.
import random
import test_tabs { open_tab, wait }
import ./steps {
  enter, figures, go_to, instruction, news, open_sample, open_saved, press, press_all, rows,
}

with test_tabs

test "he's told if the saved yard is damaged" {
  tab = open_tab("/")
  tab.store(:unsent, "yard", "not a yard")
  tab.reload()
  expect news(tab) == "The saved yard couldn't be read, so this one is empty."
}

// The page saved this before it counted misses, after Doesn't Fit for lid 11 on tanks 1 and 2.
const saved_before_misses: Str = embed "saved_before_misses.json"

test "an older save opens with its pairings, its rejections and Undo, and with no misses" {
  tab = open_saved(saved_before_misses)
  expect tab.is_visible("0 aside") and instruction(tab) == "Put black lid 11 on black tank 3"
  press(tab, "Doesn't Fit")
  expect figures(tab) == "3 | 1 | 0.5–3.0 mm | 0 to try | 0 aside | 0 fitted | 3 tanks"
  press(tab, "Undo", times: 2)
  expect instruction(tab) == "Put black lid 11 on black tank 2"
}

// The page saved this before tanks could be on order, after tank 1 was set aside.
const saved_before_orders: Str = embed "saved_before_orders.json"

test "a save from before there were orders opens as it was, with its Undo" {
  tab = open_saved(saved_before_orders)
  expect tab.is_visible("1 aside") and instruction(tab) == "Put black lid 11 on black tank 2"
  go_to(tab, "Tanks")
  expect rows(tab) == ["3 Black 451.0 None", "2 Black 450.5 Lid 11", "1 Black 450.0 Aside"]
  go_to(tab, "Match")
  press(tab, "Undo")
  expect tab.is_visible("0 aside") and instruction(tab) == "Put black lid 11 on black tank 1"
}

// The page saved this with tank 2 on order, after Doesn't Fit for lid 11 on it. Tank 1 and the lid
// had then been set aside, and the tank skipped on Check.
const saved_with_orders: Str = embed "saved_with_orders.json"

test "a save with an order, misses and a place on Check opens as it was, with its Undo" {
  tab = open_saved(saved_with_orders)
  go_to(tab, "Check")
  expect instruction(tab) == "Measure black lid 11" and tab.is_visible("Didn't fit tank 2.")
  go_to(tab, "Tanks")
  expect rows(tab) == ["2 Black On order 450.5 None", "1 Black 450.0 Aside"]
  press(tab, "Undo", times: 3)
  expect rows(tab) == ["2 Black On order 450.5 Lid 11", "1 Black 450.0 None"]
}

const unsaved = "Your changes aren't saved."

test "he can work on with full storage, and every screen warns him until a save succeeds" {
  tab = open_sample()
  tab.set_storage_full(true)
  for fitted in 1..=3 {
    press(tab, "Fits")
    expect tab.is_visible("{fitted} of 13 fitted")
    expect tab.is_visible(unsaved) and not tab.is_visible("Dismiss")
  }

  wait(1m)
  for screen in ["Tanks", "Lids", "Clearance", "Check", "Pairs", "Left over", "Match"] {
    go_to(tab, screen)
    expect tab.is_visible(unsaved)
  }

  tab.set_storage_full(false)
  press(tab, "Fits")
  expect not tab.is_visible(unsaved)
  tab.reload()
  expect tab.is_visible("4 of 13 fitted")
}

test "whatever he does, the page warns him just while it shows something that a reload would lose" {
  set_time_limit(120s)
  ways: List<(Str, List<Str>)> = [
    ("Match", ["Fits"]),
    ("Match", ["Doesn't Fit"]),
    ("Match", ["Set tank aside"]),
    ("Check", ["Same size"]),
    ("Check", ["Undo"]),
    ("Tanks", ["Next", "9", "Add tank"]),
    ("Tanks", ["Change tank 16", "On order", "Close"]),
    ("Lids", ["Change lid 36", "Remove"]),
    ("Clearance", ["Next", "4", "Save"]),
    ("Pairs", ["Ship fitted pairs", "Ship"]),
    ("Left over", ["New yard", "Open the sample yard"]),
  ]

  var rng = random.new(each(1, 2, 3))
  (tab, twin) = (open_sample(), open_tab("/", browser: "twin"))
  press(twin, "Try the sample yard")
  for (screen, buttons) in ways {
    tab.set_storage_full(rng.below(3) > 0)
    for either in [tab, twin] {
      go_to(either, screen)
      press_all(either, buttons)
    }

    // The twin's storage always has room.
    expect tab.is_visible(unsaved) == (tab.stored(:unsent, "yard") != twin.stored(:unsent, "yard"))
  }
}

test "his answers hold once entering the pieces has filled the logbook" {
  set_time_limit(120s)
  tab = open_tab("/")
  for (screen, less) in [("Tanks", 0), ("Lids", 1)] {
    go_to(tab, screen)
    for i in 0..25 { enter(tab, "", "{10 + 5 * i - less}") }
  }

  go_to(tab, "Match")
  press_all(tab, ["Fits", "Doesn't Fit", "Fits", "Doesn't Fit"])
  tab.reload()
  expect figures(tab) == "25 | 25 | 0.5–3.0 mm | 21 to try | 0 aside | 2 fitted | 2 tanks"
  press(tab, "Undo")
  expect figures(tab) == "25 | 25 | 0.5–3.0 mm | 22 to try | 0 aside | 2 fitted | 1 tank"
  expect instruction(tab) == "Put black lid 4 on black tank 4"
}
