import test_tabs { BrowserTab, wait }
import ./steps { go_to, instruction, news, open_sample, press }

with test_tabs

// Lands on a button, a little way in from its corner, and lifts after `stay`.
fn hold(tab: BrowserTab, button: Str, stay: Duration) {
  tab.finger_down(button, 20.0, 20.0)
  wait(stay)
  tab.finger_up()
}

fn tap_and_rest(tab: BrowserTab, button: Str, after: Duration, stay: Duration) {
  hold(tab, button, 0ms)
  wait(after)
  hold(tab, button, stay)
  wait(1s)
}

test "a glove that lands again and rests gives one answer or takes back one, and a slow press counts" {
  tab = open_sample()
  tap_and_rest(tab, "Fits", 400ms, 400ms)
  expect news(tab) == "Lid 24 fits tank 1." and tab.is_visible("1 fitted")
  hold(tab, "Fits", 400ms)
  wait(1s)
  expect news(tab) == "Lid 26 fits tank 2."
  tap_and_rest(tab, "Undo", 150ms, 250ms)
  expect news(tab) == "Undone: Lid 26 fits tank 2." and tab.is_visible("1 fitted")
}

test "a glove that rests on Doesn't Fit rejects one lid" {
  tab = open_sample()
  tap_and_rest(tab, "Doesn't Fit", 400ms, 400ms)
  expect news(tab) == "Lid 24 doesn't fit tank 1." and tab.is_visible("0 aside")
  expect instruction(tab) == "Put green lid 28 on green tank 1"
}

test "a glove that rests on Set tank aside or on Same size moves one tank" {
  tab = open_sample()
  tap_and_rest(tab, "Set tank aside", 150ms, 250ms)
  expect news(tab) == "Set tank 1 aside." and tab.is_visible("1 aside")
  press(tab, "Set tank aside")
  go_to(tab, "Check")
  tap_and_rest(tab, "Same size", 150ms, 250ms)
  expect instruction(tab) == "Measure black tank 2"
}
