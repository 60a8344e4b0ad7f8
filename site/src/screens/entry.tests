import random
import test_tabs { BrowserTab, css, open_tab }
import ../pieces { Color }
import ../steps {
  enter, go_to, instruction, key_in, news, open_sample, open_yard, press, press_all, rows,
}

with test_tabs

fn open_tanks() -> BrowserTab {
  tab = open_tab("/")
  press(tab, "Enter my tanks")
  tab
}

test "tanks and lids are entered on the pad, and matched by color" {
  tab = open_tanks()
  tab.click("Blue")
  enter(tab, "17", "450.5")
  expect news(tab) == "Added blue tank 17, 450.5 mm."
  go_to(tab, "Match")
  press(tab, "Enter lids")
  enter(tab, "3", "450")
  tab.click("Blue")
  enter(tab, "9", "448")
  go_to(tab, "Match")
  expect instruction(tab) == "Put blue lid 9 on blue tank 17"
}

test "the next piece has the same color and the next number, unless he says otherwise" {
  tab = open_tanks()
  tab.click("Green")
  enter(tab, "17", "450.5")
  enter(tab, "", "451")
  expect news(tab) == "Added green tank 18, 451.0 mm."
}

test "correcting an old piece doesn't renumber the one that he's halfway through" {
  tab = open_tanks()
  for number in ["6", "101"] { enter(tab, number, "450") }
  key_in(tab, "")
  press(tab, "Change tank 6")
  enter(tab, "", "451")
  key_in(tab, "452")
  expect news(tab) == "Added black tank 102, 452.0 mm."
}

test "a reload doesn't turn the next green tank black" {
  tab = open_tanks()
  tab.click("Green")
  enter(tab, "17", "450")
  tab.reload()
  go_to(tab, "Tanks")
  enter(tab, "", "451")
  expect news(tab) == "Added green tank 18, 451.0 mm."
}

test "whatever he does between two lids, the second follows on from the first" {
  set_time_limit(120s)
  tab = open_sample()
  go_to(tab, "Lids")
  tab.click("White")
  enter(tab, "100", "9")
  errands: List<List<Str>> = [
    ["Change lid 36", "Remove"],
    ["Change lid 29", "Remove", "Undo"],
    ["Match 13 to try", "Fits", "Doesn't Fit"],
    ["Pairs 1 fitted", "Ship fitted pairs", "Ship"],
    ["New yard", "Start an empty yard", "Undo"],
  ]

  for i, errand in errands {
    press_all(tab, errand)
    if i % 2 == 1 { tab.reload() }
    go_to(tab, "Lids")
    enter(tab, "", "9")
    expect news(tab) == "Added white lid {101 + i}, 9.0 mm."
  }
}

test "a number that's taken and a missed point are caught, and can be mended" {
  tab = open_tanks()
  enter(tab, "5", "450")
  key_in(tab, "5")
  expect tab.is_visible("There's already a tank 5.")
  tab.click("Clear")
  enter(tab, "6", "4505")
  expect tab.is_visible("That's too big. Did you miss the point?")
  tab.click("Backspace")
  key_in(tab, ".5")
  expect news(tab) == "Added black tank 6, 450.5 mm."
}

test "wherever a size is keyed, 1200.55 is refused, and the longest sizes are accepted" {
  set_time_limit(120s)
  ways: List<(List<Str>, Str)> = [
    (["Tanks 1", "Next"], "1200.5"),
    (["Lids 1", "Next"], "1999.9"),
    (["Lids 1", "Change lid 11", "Next"], "1200.5"),
    (["Set tank aside", "Go to Check"], "1999.9"),
  ]

  (buttons, size) = each(ways)
  tab = open_yard([450.0], [449.0])
  for button in buttons {
    if button == "Next" { key_in(tab, "") } else { press(tab, button) }
  }

  saved = tab.stored(:unsent, "yard")
  within = if tab.count(css("dialog")) > 0 { "dialog" } else { "main" }
  for is_by_keyboard in [false, true] {
    if is_by_keyboard { tab.type(css("{within} .current input"), "1200.55") }
    key_in(tab, if is_by_keyboard { "" } else { "1200.55" })
    expect tab.is_visible("Enter millimeters, to the nearest tenth.")
    expect tab.stored(:unsent, "yard") == saved
    press(tab, css("{within} .pad button", text: "Clear"))
  }

  key_in(tab, size)
  expect tab.stored(:unsent, "yard")?.contains(size) == true
}

test "a half-typed tank waits while he looks at the lids" {
  tab = open_tanks()
  key_in(tab, "42")
  go_to(tab, "Lids")
  expect tab.value("Lid number") == ""
  tab.click("White")
  go_to(tab, "Tanks")
  key_in(tab, "450")
  expect news(tab) == "Added black tank 42, 450.0 mm."
}

test "a keyboard works too, with Enter to go on" {
  tab = open_tanks()
  tab.type("Tank number", "8")
  tab.press("enter")
  expect tab.is_focused("Opening, mm")
  tab.type("Opening, mm", "600.2")
  tab.press("enter")
  expect news(tab) == "Added black tank 8, 600.2 mm." and tab.is_focused("Tank number")
}

test "the lists show each piece with its partner, latest first" {
  tab = open_tanks()
  expect tab.is_visible("No tanks yet. Add the first with the pad.")
  for size in ["450", "460", "470"] { enter(tab, "", size) }
  go_to(tab, "Lids")
  enter(tab, "7", "449")
  enter(tab, "", "458.5")
  go_to(tab, "Match")
  press(tab, "Fits")
  go_to(tab, "Tanks")
  expect rows(tab) == ["3 Black 470.0 None", "2 Black 460.0 Lid 8", "1 Black 450.0 Lid 7 ✓"]
  go_to(tab, "Lids")
  expect rows(tab) == ["8 Black 458.5 Tank 2", "7 Black 449.0 Tank 1 ✓"]
}

test "a corrected size is rematched, and Close or an untouched Save changes nothing" {
  tab = open_sample()
  go_to(tab, "Lids")
  press(tab, "Change lid 36")
  key_in(tab, "99")
  press(tab, "Close")
  press(tab, "Change lid 36")
  enter(tab, "", "")
  expect news(tab) == "Opened the sample yard."
  press(tab, "Change lid 36")
  enter(tab, "", "304.1")
  expect rows(tab)[0] == "36 Blue 304.1 Tank 6"
}

test "a piece can be removed, and brought back" {
  tab = open_sample()
  go_to(tab, "Tanks")
  press(tab, "Change tank 12")
  press(tab, "Remove")
  expect rows(tab)[1] == "6 Blue 305.3 Lid 25"
  press(tab, "Undo")
  expect rows(tab)[1..3] == ["12 Blue 304.0 Lid 25", "6 Blue 305.3 None"]
}

test "a fitted piece has to be taken apart before it's changed" {
  tab = open_sample()
  press(tab, "Fits", times: 13)
  go_to(tab, "Tanks")
  press(tab, "Change tank 16")
  expect tab.is_disabled("Remove") and tab.count(css("dialog .pad")) == 0
  expect tab.is_disabled("Set aside")
  press(tab, "Take apart")
  expect not tab.is_disabled("Set aside")
  expect not tab.is_disabled("Remove") and tab.count(css("dialog .pad")) == 1
}

test "a piece that's set aside from its list stays aside until the pencil changes its size" {
  tab = open_yard([450.0], [449.0, 448.5])
  go_to(tab, "Lids")
  press_all(tab, ["Change lid 11", "Set aside", "Change lid 11"])
  expect tab.is_disabled("Set aside")
  enter(tab, "21", "449")
  expect rows(tab) == ["12 Black 448.5 Tank 1", "21 Black 449.0 Aside"]
  press(tab, "Change lid 21")
  enter(tab, "", "449.1")
  expect rows(tab) == ["12 Black 448.5 None", "21 Black 449.1 Tank 1"]
}

fn pad_color(tab: BrowserTab) -> Text { tab.texts(css(".colors [aria-pressed=true]")).join(" ") }

fn recolor(tab: BrowserTab, pencil: Str, color: Str) {
  press(tab, pencil)
  press(tab, css("dialog .colors button", text: color))
  enter(tab, "", "")
}

test "the pad takes the latest piece's color when that's corrected or undone, or the sample opens" {
  set_time_limit(120s)
  tab = open_tanks()
  enter(tab, "", "450")
  recolor(tab, "Change tank 1", "Green")
  enter(tab, "", "451")
  expect news(tab) == "Added green tank 2, 451.0 mm."
  recolor(tab, "Change tank 1", "Beige")
  expect pad_color(tab) == "Green"
  recolor(tab, "Change tank 2", "Gray")
  expect pad_color(tab) == "Gray"
  press(tab, "Undo")
  expect pad_color(tab) == "Green"

  press(tab, "White")
  enter(tab, "", "452")
  press(tab, "Undo")
  expect pad_color(tab) == "White"

  press_all(tab, ["New yard", "Open the sample yard"])
  for screen in ["Tanks", "Lids"] {
    go_to(tab, screen)
    expect pad_color(tab) == "Blue"
  }
}

test "opening the sample by mistake and undoing that doesn't turn a green batch blue" {
  tab = open_tanks()
  press(tab, "Green")
  enter(tab, "", "450")
  press_all(tab, ["New yard", "Open the sample yard", "Undo"])
  go_to(tab, "Tanks")
  expect pad_color(tab) == "Green"
}

test "whatever he does, in this tab or another, each pad is on the color that he'd expect" {
  set_time_limit(120s)
  (seed, is_elsewhere) = each((1, false), (2, false), (3, true))
  var rng = random.new(seed)
  tab = open_yard([450.0, 451.0], [449.0, 448.0])
  worker = if is_elsewhere { open_tab("/") } else { tab }
  var expected = Kind.all.map(_ => Text("Black"))

  // For each change, the pads that it moves.
  var moved = List<List<Kind>>()
  for _ in 0..20 {
    kind = Kind.all[rng.below(2)]
    color = Color.all[rng.below(6)].label
    for either in [tab, worker] { go_to(either, "{kind.label}s") }
    listed = rows(worker).map(row => row.words().list().map(word => Text(word)))
    row = rng.below(2)
    pencil = "Change {kind.name} {listed[row][0]}"
    var pads = List<Kind>()
    match rng.below(9) {
      0 | 1 if color != listed[row][1] => {
        recolor(worker, pencil, color)
        if row == 0 { pads = [kind] }
        moved.push(pads)
      }
      2 => {
        press(worker, pencil)
        enter(worker, "", "{moved.size + 1}")
        moved.push([])
      }
      3 => {
        enter(worker, "", "450")
        moved.push([])
      }
      4 if listed.size > 2 => {
        press_all(worker, [pencil, "Remove"])
        moved.push([])
      }
      5 if rng.below(2) == 0 => {
        press_all(worker, ["New yard", "Open the sample yard"])
        pads = Kind.all
        moved.push(pads)
      }
      6 | 7 if not moved.is_empty() => {
        press(worker, "Undo")
        pads = moved.remove(moved.size - 1)
      }
      else => {
        press(tab, css(".colors button", text: color))
        expected[Int(kind)] = color
      }
    }

    for either in Kind.all {
      go_to(tab, "{either.label}s")
      if pads.has(either) { expected[Int(either)] = rows(tab)[0].words().list()[1] }
      expect pad_color(tab) == expected[Int(either)]
    }
  }
}

test "a lid whose number is corrected stays with its tank, after a reload and Undo too" {
  tab = open_yard([450.0], [449.0, 449.0])
  expect instruction(tab) == "Put black lid 11 on black tank 1"
  press_all(tab, ["Lids 2", "Change lid 11"])
  enter(tab, "17", "")
  for _ in 0..2 {
    go_to(tab, "Left over")
    expect tab.texts(css(".lids strong")) == ["Lid 12"]
    go_to(tab, "Match")
    expect instruction(tab) == "Put black lid 17 on black tank 1"
    tab.reload()
  }

  press(tab, "Undo")
  expect instruction(tab) == "Put black lid 11 on black tank 1"
}

test "a tank whose number is corrected keeps its lid" {
  tab = open_yard([450.0, 450.0], [449.0])
  press_all(tab, ["Set tank aside", "Check 1 aside", "Same size", "Tanks 2", "Change tank 2"])

  enter(tab, "7", "")
  go_to(tab, "Match")
  expect instruction(tab) == "Put black lid 11 on black tank 7"
  go_to(tab, "Left over")
  expect tab.texts(css(".tanks h2")) == ["Tank 1"]
}

test "a size of 0 is refused, and after tank 9999 there's no next number to offer" {
  tab = open_tanks()
  enter(tab, "9999", "0")
  expect tab.is_visible("The size has to be more than 0.")
  tab.click("Clear")
  key_in(tab, "450")
  expect news(tab) == "Added black tank 9999, 450.0 mm."
  expect (tab.attribute("Tank number", "placeholder") else "") == ""
  press(tab, "Next")
  expect tab.is_visible("Enter the chalked number, up to 9999.")
  expect tab.texts(css("label.current")) == ["Tank number"]
}

test "a reload drops a half-typed tank, and the color that he picked for it" {
  tab = open_tanks()
  enter(tab, "1", "450")
  press(tab, "White")
  key_in(tab, "42")
  press_all(tab, ["4", "5"])
  expect tab.value("Tank number") == "42" and tab.value("Opening, mm") == "45"
  tab.reload()
  go_to(tab, "Tanks")
  expect pad_color(tab) == "Black" and tab.texts(css("label.current")) == ["Tank number"]
  expect tab.attribute("Tank number", "placeholder") == "2"
  expect tab.value("Tank number") == "" and tab.value("Opening, mm") == ""
}

test "the pencil refuses a number that's taken, and a renumbered tank comes up by its new one" {
  tab = open_yard([450.0, 460.0], [449.0, 459.0])
  go_to(tab, "Tanks")
  press(tab, "Change tank 1")
  key_in(tab, "2")
  expect tab.is_visible("There's already a tank 2.")
  press(tab, css("dialog .pad button", text: "Clear"))
  enter(tab, "7", "")
  go_to(tab, "Match")
  expect instruction(tab) == "Put black lid 12 on black tank 2"
  press(tab, "Fits")
  expect instruction(tab) == "Put black lid 11 on black tank 7"
}

test "the pad goes back to blue each time that the sample opens, even over itself" {
  tab = open_sample()
  for _ in 0..3 {
    go_to(tab, "Tanks")
    press_all(tab, ["White", "New yard", "Open the sample yard", "Tanks 16"])
    expect pad_color(tab) == "Blue"
  }
}
