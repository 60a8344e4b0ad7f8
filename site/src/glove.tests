import random
import test_tabs { BrowserTab, css, wait }
import ./steps { go_to, instruction, news, open_sample, open_yard, press, press_all }

with test_tabs

// Lands on a button, a little way in from its corner, and lifts after `stay`.
fn hold(tab: BrowserTab, button: Str, stay: Duration) {
  tab.finger_down(button, 20.0, 20.0)
  wait(stay)
  tab.finger_up()
}

fn tap_and_rest(tab: BrowserTab, button: Str, after: Duration, stay: Duration) {
  hold(tab, button, 0ms)
  wait(after)
  hold(tab, button, stay)
  wait(1s)
}

test "a glove that lands again and rests gives one answer or takes back one, and a slow press counts" {
  tab = open_sample()
  tap_and_rest(tab, "Fits", 400ms, 400ms)
  expect news(tab) == "Lid 24 fits tank 1." and tab.is_visible("1 fitted")
  hold(tab, "Fits", 400ms)
  wait(1s)
  expect news(tab) == "Lid 26 fits tank 2."
  tap_and_rest(tab, "Undo", 150ms, 250ms)
  expect news(tab) == "Undone: Lid 26 fits tank 2." and tab.is_visible("1 fitted")
}

test "a glove that rests on Doesn't Fit rejects one lid" {
  tab = open_sample()
  tap_and_rest(tab, "Doesn't Fit", 400ms, 400ms)
  expect news(tab) == "Lid 24 doesn't fit tank 1." and tab.is_visible("0 aside")
  expect instruction(tab) == "Put green lid 28 on green tank 1"
}

test "a glove that rests on Set tank aside or on Same size moves one tank" {
  tab = open_sample()
  tap_and_rest(tab, "Set tank aside", 150ms, 250ms)
  expect news(tab) == "Set tank 1 aside." and tab.is_visible("1 aside")
  press(tab, "Set tank aside")
  go_to(tab, "Check")
  tap_and_rest(tab, "Same size", 150ms, 250ms)
  expect instruction(tab) == "Measure black tank 2"
}

// After the presses in `before`, a tap on `first` guards `second` for this many milliseconds.
data Guard {
  before: List<Str> = [],
  first: Str,
  second: Str,
  time: Int = 300,
  is_same_spot: Bool = false,
}

const three_aside: List<Str> = ["Set tank aside", "Set tank aside", "Set tank aside", "Go to Check"]

const guards = [
  Guard { first: "Fits", second: "Fits", time: 700 },
  Guard { first: "Doesn't Fit", second: "Fits", time: 700 },
  Guard { first: "Fits", second: "Set lid aside", time: 700 },
  Guard { first: "Fits", second: "Skip", time: 700 },
  Guard { before: ["Fits", "Fits"], first: "Fits", second: "Ship fitted pairs", time: 700 },
  Guard { before: ["Tanks 3"], first: "Match 3 to try", second: "Doesn't Fit" },
  Guard { first: "Undo", second: "Undo" },
  Guard { first: "Set lid aside", second: "Set tank aside" },
  Guard { first: "Set tank aside", second: "Set lid aside" },
  Guard { before: three_aside, first: "Same size", second: "Same size" },
  Guard { before: three_aside + ["9"], first: "Save", second: "Same size" },
  Guard { before: three_aside + ["9"], first: "Save", second: "Save" },
  Guard { before: ["Tanks 3"], first: "Next", second: "Add tank" },
  Guard { first: "Skip", second: "Skip", is_same_spot: true },
]

test "under each guard, it's when a press lands that decides, and not when it lifts" {
  set_time_limit(120s)
  which = each(0..guards.size)
  guard = guards[which]
  var rng = random.new(u64(which))
  tab = open_yard([450.0, 460.0, 470.0], [449.0, 459.0, 469.0])
  saved = tab.stored(:unsent, "yard")

  tap_first(tab, saved, guard)
  wait(1s)
  (after_one, box) = (tab.screen(), tab.bounding_box(guard.second))
  (x, y) = if guard.is_same_spot {
    (box.x + 20.0, box.y + 20.0)
  } else {
    (box.x + box.width - 12.0, box.y + box.height - 12.0)
  }

  for lands in [rng.below(guard.time - 10), guard.time - 10, guard.time + 10] {
    tap_first(tab, saved, guard)
    wait(Duration.from_ms(lands))
    tab.finger_down(css(".page"), x, y)
    wait(Duration.from_ms(guard.time + rng.below(2000)))
    tab.finger_up()
    wait(1s)
    expect (tab.screen() == after_one) == (lands < guard.time)
  }
}

fn tap_first(tab: BrowserTab, saved: Str?, guard: Guard) {
  tab.store(:unsent, "yard", saved)
  tab.reload()
  wait(1s)
  press_all(tab, guard.before)
  hold(tab, guard.first, 0ms)
}

fn press_enter_twice(tab: BrowserTab, apart: Duration) {
  tab.press("enter")
  wait(apart)
  tab.press("enter")
  wait(1s)
}

test "a keyboard's second Enter is ignored within a guard time too" {
  tab = open_sample()
  tab.focus("Fits")
  press_enter_twice(tab, 400ms)
  expect news(tab) == "Lid 24 fits tank 1." and tab.is_visible("1 of 13 fitted")
  press_enter_twice(tab, 1s)
  expect tab.is_visible("3 of 13 fitted")
  tab.focus("Undo")
  press_enter_twice(tab, 150ms)
  expect tab.is_visible("2 of 13 fitted")
}

test "Same size doesn't hold up the next size's first figure, nor a refused Save Same size" {
  tab = open_sample()
  press_all(tab, ["Set tank aside", "Set tank aside", "Check 2 aside"])
  for button in ["Same size", "4"] { hold(tab, button, 0ms) }
  expect instruction(tab) == "Measure black tank 2" and tab.value("Opening now, mm") == "4"
  press(tab, "Clear")
  for button in ["Save", "Same size"] { hold(tab, button, 0ms) }
  expect tab.is_visible("Nothing is set aside")
}
