import random
import test_tabs { BrowserTab, css, open_tab }
import ../steps { enter, go_to, key_in, news, open_sample, open_yard, press, rows }

with test_tabs

test "each limit shows the pairs that it would give, and pressing one gives them" {
  tab = open_sample()
  go_to(tab, "Clearance")
  expect tab.texts(css(".limit"))
    == ["2.0", "2.5", "3.0", "3.5", "4.0", "5.0"].map(mm => "Up to {mm} mm")
  expect tab.texts(css(".count")) == [11, 12, 13, 14, 14, 15].map(count => "{count} pairs")
  expect tab.count(css("[aria-pressed=true] progress[value='13'][max='16']")) == 1
  press(tab, css(".limit", text: "Up to 3.5 mm"))
  expect news(tab) == "Set the clearance to 0.5–3.5 mm." and tab.is_visible("14 to try")
  press(tab, "Undo")
  expect tab.texts(css("[aria-pressed=true] .limit")) == ["Up to 3.0 mm"]
}

test "a fitted pair still counts under a clearance that would rule it out" {
  tab = open_sample()
  press(tab, "Fits")
  go_to(tab, "Clearance")
  enter(tab, "0", "0")
  expect tab.texts(css("[aria-pressed=true] span")) == ["Up to 0.0 mm", "1 pair"]
  expect tab.is_visible("0 to try")
}

test "a clearance that's back to front or too wide isn't saved" {
  tab = open_tab("/")
  go_to(tab, "Clearance")
  (loosest, message) = each(
    ("", "The loosest can't be under the tightest."),
    ("100", "A gap can be from 0 to 99.9 mm."),
  )
  enter(tab, "4", loosest)
  expect tab.is_visible(message) and tab.is_visible("0.5–3.0 mm")
}

test "undoing a mistyped clearance brings back the limits around the old one" {
  tab = open_sample()
  go_to(tab, "Clearance")
  before = tab.texts(css(".limit"))
  enter(tab, "", "35")
  press(tab, "Undo")
  expect tab.texts(css(".limit")) == before
}

test "his clearance is always among the limits, and pressing one never moves them" {
  set_time_limit(120s)
  tab = open_sample()
  go_to(tab, "Clearance")
  var rng = random.new(1)
  for _ in 0..30 {
    limits = tab.texts(css(".limit"))
    match rng.below(4) {
      0 => enter(tab, "", "{1 + rng.below(9)}")
      1 => {
        press(tab, css(".limit", text: limits[rng.below(limits.size)]))
        expect tab.texts(css(".limit")) == limits
      }
      else => if tab.is_enabled("Undo") { press(tab, "Undo") }
    }

    expect tab.count(css(".limits [aria-pressed=true]")) == 1
  }
}

test "a tank that's aside has no part in the limits' counts" {
  tab = open_yard([450.0, 452.5], [449.0, 447.0])
  press(tab, "Set tank aside")
  go_to(tab, "Clearance")
  expect tab.texts(css(".count")) == ["0 pairs", "0 pairs", "0 pairs", "1 pair", "1 pair", "1 pair"]
  expect tab.count(css("progress[max='1']")) == 6
}

// Each field as he reads it, whether it's typed or gray.
fn fields(tab: BrowserTab) -> List<Text> {
  ["Tightest gap, mm", "Loosest gap, mm"].map(field => {
    typed = tab.value(field)
    if typed.is_empty() { tab.attribute(field, "placeholder") else "" } else { typed }
  })
}

test "pressing a limit saves a typed tightest gap with it, or is refused as Save would be" {
  tab = open_sample()
  go_to(tab, "Clearance")
  key_in(tab, "1.0")
  expect tab.is_visible("Up to 2.0 mm 9 pairs")
  press(tab, "Up to 4.0 mm 14 pairs")
  expect news(tab) == "Set the clearance to 1.0–4.0 mm." and fields(tab) == ["1.0", "4.0"]
  go_to(tab, "Pairs")
  expect rows(tab).has("6 25 2.1 To try Try now")
  go_to(tab, "Left over")
  expect tab.texts(css(".tanks h2")) == ["Tank 9", "Tank 12"]

  go_to(tab, "Clearance")
  press(tab, "Undo")
  expect tab.is_visible("0.5–3.0 mm") and fields(tab) == ["0.5", "3.0"]
  saved = tab.stored(:unsent, "yard")
  key_in(tab, "2.5")
  press(tab, css(".limit", text: "Up to 2.0 mm"))
  expect tab.is_visible("The loosest can't be under the tightest.")
  expect tab.stored(:unsent, "yard") == saved and fields(tab) == ["2.5", "3.0"]
}

test "whatever he has keyed, a limit does what keying it and Save would, and counts those pairs" {
  set_time_limit(120s)
  (tab, twin) = (open_sample(), open_tab("/", browser: "twin"))
  press(twin, "Try the sample yard")
  for either in [tab, twin] { go_to(either, "Clearance") }
  var rng = random.new(each(1, 2))
  for _ in 0..15 {
    tightest = ["", "0", "1.", "1.5", "2.5", "4", "0.25", "100"][rng.below(8)]
    for either in [tab, twin] { either.type("Tightest gap, mm", tightest) }
    tab.type("Loosest gap, mm", ["", "3.3", "x"][rng.below(3)])

    limits = tab.texts(css(".limit"))
    at = rng.below(limits.size)
    (limit, loosest) = (limits[at], limits[at].words().list()[2])
    label = tab.texts(css(".limits button"))[at]
    press(tab, css(".limit", text: limit))
    twin.type("Loosest gap, mm", loosest)
    twin.press("enter")

    mistake = twin.texts(css(".mistake")).join("")
    expect tab.texts(css(".mistake")).join("") == mistake
    expect tab.stored(:unsent, "yard") == twin.stored(:unsent, "yard")
    expect tab.texts(css(".limit")) == limits
    figures = tab.texts(css(".figure"))
    if mistake.is_empty() {
      pairs = figures[3].cut(' ').0.to_int() else panic("Match's figure starts with a number")
      expect label == "{limit} {pairs.with_noun("pair", "pairs")}"
      expect "{fields(tab).join("–")} mm" == figures[2]
    } else {
      expect label == limit
    }
  }
}

test "the limits stay still when he presses one, and center on it at his next visit" {
  tab = open_sample()
  go_to(tab, "Clearance")
  press(tab, "Up to 5.0 mm 15 pairs")
  expect tab.texts(css(".limit"))
    == ["2.0", "2.5", "3.0", "3.5", "4.0", "5.0"].map(mm => "Up to {mm} mm")
  go_to(tab, "Match")
  go_to(tab, "Clearance")
  expect tab.texts(css(".limit"))
    == ["4.0", "4.5", "5.0", "5.5", "6.0", "7.0"].map(mm => "Up to {mm} mm")
  expect tab.texts(css(".count")) == [14, 15, 15, 15, 15, 15].map(count => "{count} pairs")
}

test "a clearance of just one gap has no limit under it, and the gauge's needle is in the middle" {
  tab = open_yard([450.0], [449.0])
  go_to(tab, "Clearance")
  enter(tab, "1.0", "1.0")
  expect tab.texts(css(".limit")) == ["1.0", "1.5", "2.0", "3.0"].map(mm => "Up to {mm} mm")
  expect tab.texts(css(".count")) == List.filled(4, Text("1 pair"))
  go_to(tab, "Match")
  expect tab.is_visible("Gap 1.0 mm")
  expect tab.attribute(css(".needle"), "style")?.contains("50%") == true
}
