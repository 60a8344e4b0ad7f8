// A glove that lands twice, on every screen.
import random
import test_tabs { BrowserTab, css, open_tab, wait }
import ./steps {
  go_to, instruction, news, open_sample, open_two_aside, open_yard, press, press_all,
}

with test_tabs

// A finger lands on a point of an element. The mouse lands where it is, on whatever is there now.
type Landing = finger(on: Text, x: F64, y: F64) | mouse

// This is a little way in from the button's corner.
fn finger_on(button: Str) -> Landing { :finger(button, 20.0, 20.0) }

// Lands, lifts after `stay`, and then waits for `pause`.
fn land(tab: BrowserTab, landing: Landing, stay: Duration = 0ms, pause: Duration = 0ms) {
  if landing is :finger(on, x, y) { tab.finger_down(on, x, y) } else { tab.pointer_down() }
  wait(stay)
  if landing is :mouse { tab.pointer_up() } else { tab.finger_up() }
  wait(pause)
}

fn land_in_a_hurry(tab: BrowserTab, times: Int) {
  for _ in 0..times { land(tab, :mouse, pause: 100ms) }
  wait(1s)
}

fn tap_and_rest(tab: BrowserTab, button: Str, after: Duration, stay: Duration) {
  land(tab, finger_on(button), pause: after)
  land(tab, finger_on(button), stay: stay, pause: 1s)
}

test "a glove that lands again and rests gives one answer or takes back one, and a slow press counts" {
  tab = open_sample()
  tap_and_rest(tab, "Fits", 400ms, 400ms)
  expect news(tab) == "Lid 24 fits tank 1." and tab.is_visible("1 fitted")
  land(tab, finger_on("Fits"), stay: 400ms, pause: 1s)
  expect news(tab) == "Lid 26 fits tank 2."
  tap_and_rest(tab, "Undo", 150ms, 250ms)
  expect news(tab) == "Undone: Lid 26 fits tank 2." and tab.is_visible("1 fitted")
}

test "a glove that rests on Doesn't Fit rejects one lid" {
  tab = open_sample()
  tap_and_rest(tab, "Doesn't Fit", 400ms, 400ms)
  expect news(tab) == "Lid 24 doesn't fit tank 1." and tab.is_visible("0 aside")
  expect instruction(tab) == "Put green lid 28 on green tank 1"
}

test "a glove that rests on Set tank aside or on Same size moves one tank" {
  tab = open_sample()
  tap_and_rest(tab, "Set tank aside", 150ms, 250ms)
  expect news(tab) == "Set tank 1 aside." and tab.is_visible("1 aside")
  press(tab, "Set tank aside")
  go_to(tab, "Check")
  tap_and_rest(tab, "Same size", 150ms, 250ms)
  expect instruction(tab) == "Measure black tank 2"
}

// After the presses in `before`, a tap on `first` guards `second` for this many milliseconds.
data Guard {
  before: List<Str> = [],
  first: Str,
  second: Str,
  time: Int = 300,
  is_same_spot: Bool = false,
}

const three_aside: List<Str> = ["Set tank aside", "Set tank aside", "Set tank aside", "Go to Check"]

const guards = [
  Guard { first: "Fits", second: "Fits", time: 700 },
  Guard { first: "Doesn't Fit", second: "Fits", time: 700 },
  Guard { first: "Fits", second: "Set lid aside", time: 700 },
  Guard { first: "Fits", second: "Skip", time: 700 },
  Guard { before: ["Fits", "Fits"], first: "Fits", second: "Ship fitted pairs", time: 700 },
  Guard { before: ["Tanks 3"], first: "Match 3 to try", second: "Doesn't Fit" },
  Guard { first: "Undo", second: "Undo" },
  Guard { first: "Set lid aside", second: "Set tank aside" },
  Guard { first: "Set tank aside", second: "Set lid aside" },
  Guard { before: three_aside, first: "Same size", second: "Same size" },
  Guard { before: three_aside + ["9"], first: "Save", second: "Same size" },
  Guard { before: three_aside + ["9"], first: "Save", second: "Save" },
  Guard { before: ["Tanks 3"], first: "Next", second: "Add tank" },
  Guard { first: "Skip", second: "Skip", is_same_spot: true },
]

test "under each guard, it's when a press lands that decides, and not when it lifts" {
  set_time_limit(120s)
  which = each(0..guards.size)
  guard = guards[which]
  var rng = random.new(u64(which))
  tab = open_yard([450.0, 460.0, 470.0], [449.0, 459.0, 469.0])
  saved = tab.stored(:unsent, "yard")

  tap_first(tab, saved, guard)
  wait(1s)
  (after_one, box) = (tab.screen(), tab.bounding_box(guard.second))
  (x, y) = if guard.is_same_spot {
    (box.x + 20.0, box.y + 20.0)
  } else {
    (box.x + box.width - 12.0, box.y + box.height - 12.0)
  }

  for lands in [rng.below(guard.time - 10), guard.time - 10, guard.time + 10] {
    tap_first(tab, saved, guard)
    wait(Duration.from_ms(lands))
    stay = Duration.from_ms(guard.time + rng.below(2000))
    land(tab, :finger(css(".page"), x, y), stay: stay, pause: 1s)
    expect (tab.screen() == after_one) == (lands < guard.time)
  }
}

fn tap_first(tab: BrowserTab, saved: Str?, guard: Guard) {
  tab.store(:unsent, "yard", saved)
  tab.reload()
  wait(1s)
  press_all(tab, guard.before)
  land(tab, finger_on(guard.first))
}

fn press_enter_twice(tab: BrowserTab, apart: Duration) {
  tab.press("enter")
  wait(apart)
  tab.press("enter")
  wait(1s)
}

test "a keyboard's second Enter is ignored within a guard time too" {
  tab = open_sample()
  tab.focus("Fits")
  press_enter_twice(tab, 400ms)
  expect news(tab) == "Lid 24 fits tank 1." and tab.is_visible("1 of 13 fitted")
  press_enter_twice(tab, 1s)
  expect tab.is_visible("3 of 13 fitted")
  tab.focus("Undo")
  press_enter_twice(tab, 150ms)
  expect tab.is_visible("2 of 13 fitted")
}

test "Check's guard doesn't hold up typing, and a refused size doesn't raise it" {
  tab = open_sample()
  press_all(tab, ["Set tank aside", "Set tank aside", "Check 2 aside"])
  for button in ["Same size", "4"] { land(tab, finger_on(button)) }
  expect instruction(tab) == "Measure black tank 2" and tab.value("Opening now, mm") == "4"
  press(tab, "Clear")
  for button in ["Save", "Same size"] { land(tab, finger_on(button)) }
  expect tab.is_visible("Nothing is set aside")
}

test "a glove that lands twice gives one answer, or takes back one" {
  tab = open_sample()
  tab.click("Fits")
  wait(200ms)
  press(tab, each("Fits", "Doesn't Fit"))
  expect instruction(tab) == "Put black lid 26 on black tank 2"
  tab.double_click("Undo")
  expect instruction(tab) == "Put green lid 24 on green tank 1"
}

test "a pair that he has just answered, or not yet seen, isn't set aside" {
  tab = open_sample()
  tab.click("Doesn't Fit")
  expect tab.is_disabled("Set lid aside") and tab.is_disabled("Set tank aside")
  wait(1s)
  tab.click("Set tank aside")
  press(tab, "Set lid aside")
  expect news(tab) == "Set tank 1 aside."
}

test "a second landing doesn't answer for the pair that Try now brings up" {
  tab = open_sample()
  go_to(tab, "Pairs")
  tab.click("Try now: tank 4")
  press(tab, "Fits")
  expect instruction(tab) == "Put green lid 31 on green tank 4"
}

test "a glove that lands twice on Same size, even far apart, brings back one piece" {
  tab = open_two_aside()
  for x in [10.0, 100.0] {
    tab.point_at("Same size", x, 30.0)
    land(tab, :mouse, pause: 100ms)
  }

  expect instruction(tab) == "Measure black lid 26"
}

test "a glove that lands twice on a limit is one step of Undo" {
  tab = open_sample()
  go_to(tab, "Clearance")
  tab.double_click("Up to 3.5 mm 14 pairs")
  expect news(tab) == "Set the clearance to 0.5–3.5 mm." and tab.is_visible("14 to try")
  press(tab, "Undo")
  expect tab.texts(css("[aria-pressed=true] .limit")) == ["Up to 3.0 mm"]
}

test "a glove that lands twice on Start an empty yard doesn't type on the pad that comes up" {
  tab = open_sample()
  tab.resize(768, 1024)
  press(tab, "New yard")
  tab.point_at("Start an empty yard", 300.0, 30.0)
  land_in_a_hurry(tab, times: 2)
  expect tab.value("Tank number") == ""
}

test "a glove that lands twice on Take apart parts one pair" {
  tab = open_sample()
  press(tab, "Fits", times: 2)
  go_to(tab, "Pairs")
  press(tab, "State", times: 2)
  tab.point_at("Take apart tank 1", 30.0, 30.0)
  land_in_a_hurry(tab, times: 2)
  expect tab.texts(css("h1")) == ["13 pairs, 1 fitted"]
}

test "on every screen, a glove that lands twice does just what one landing does" {
  set_time_limit(120s)
  (steady, shaky) = (open_tab("/", browser: "steady"), open_tab("/", browser: "shaky"))
  for tab in [steady, shaky] { tab.resize(768, 1024) }
  tour = """
    Try the sample yard, Skip, Fits, Doesn't Fit, Fits, Fits, Undo
    Pairs 2 fitted, Tank, Take apart tank 2, Ship fitted pairs, Not yet, Ship fitted pairs, Ship
    Lids 15, Green, Next, Change lid 36, Close, Change lid 36, Next, Save, Change lid 36, Remove
    Tanks 15, Change tank 16, On order, Close
    Clearance 0.5–3.0 mm, Next, Save, New yard, Open the sample yard
    Set lid aside, Set tank aside, Set lid aside, Check 3 aside, Skip, Same size, Save
    Scrap, Keep it, Scrap, Scrap it, Same size, Go to Match, New yard, Start an empty yard
    """
  for button in tour.replace("\n", ", ").split_text(", ") {
    target = if steady.count(css("dialog")) > 0 {
      css("dialog button", text: button)
    } else {
      button
    }

    for (tab, times) in [(steady, 1), (shaky, 2)] {
      tab.hover(target)
      land_in_a_hurry(tab, times)
    }

    expect shaky.screen() == steady.screen()
  }
}

test "a digit or Backspace can still be pressed twice in a hurry" {
  tab = open_sample()
  go_to(tab, "Tanks")
  for (key, times) in [("4", 4), ("Backspace", 2)] {
    tab.hover(key)
    land_in_a_hurry(tab, times)
  }

  expect tab.value("Tank number") == "44"
}

test "Enter waits for answers that have just appeared, and for Check's guard" {
  tab = open_two_aside()
  for size in ["456", "405"] {
    tab.type(css(".current input"), size)
    tab.press("enter")
  }

  expect news(tab) == "Changed tank 1. It's back, at 456.0 mm."
  tab.click(css("[role=tab] .title", text: "Match"))
  tab.press_in("Fits", "enter")
  expect tab.is_visible("0 fitted")
  wait(1s)
  tab.press_in("Fits", "enter")
  expect tab.is_visible("1 fitted")
}
