// These run in Chromium, since they need real layout.
import test_tabs { BrowserTab, css }
import ./steps { enter, go_to, open_sample, open_yard, press }

with test_tabs

test "on a tablet or a phone, the answers and the pad are in sight, and nothing is too wide" {
  set_time_limit(120s)
  tab = open_sample()
  tab.set_storage_full(each(false, true))
  press(tab, "Doesn't Fit", times: 2)
  for (width, height) in [(1024, 768), (768, 1024), (1024, 600), (390, 800)] {
    tab.resize(width, height)
    for screen in ["Tanks", "Clearance", "Check", "Pairs", "Left over", "Match"] {
      go_to(tab, screen)
      expect not tab.overflows_horizontally(css("html"))
        and not tab.overflows_horizontally(css(".screen"))
    }

    (fits, footer) = (tab.bounding_box("Fits"), tab.bounding_box(css("footer")))
    expect fits.height >= 88.0 and fits.y + fits.height <= footer.y
    go_to(tab, "Lids")
    point = tab.bounding_box("Point")
    expect point.height >= 52.0 and point.y + point.height <= footer.y

    go_to(tab, "Check")
    for button in ["Same size", "Scrap", "Skip", "Point"] {
      box = tab.bounding_box(button)
      expect min(box.width, box.height) >= 52.0 and box.y + box.height <= footer.y
    }
  }
}

test "on a tablet or a phone, a tank's pencil has all its buttons in sight" {
  set_time_limit(120s)
  tab = open_sample()
  tab.set_storage_full(each(false, true))
  go_to(tab, "Tanks")
  enter(tab, "8888", "450")
  press(tab, "Change tank 8888")
  for (width, height) in [(1024, 768), (768, 1024), (1024, 600), (600, 960), (390, 800)] {
    tab.resize(width, height)
    frame = tab.bounding_box(css("dialog"))
    for button in ["On order", "Set aside", "Remove", "Close", "Next"] {
      box = tab.bounding_box(css("dialog button", text: button))
      expect box.height >= 52.0 and box.y + box.height <= frame.y + frame.height
      expect frame.y <= box.y and box.x + box.width <= frame.x + frame.width
    }
  }
}

test "the instruction and its answers have all the room that they had before pieces could go aside" {
  tab = open_sample()
  for (width, height, instruction, answer) in [
    (1024, 768, 283.0, 138.0),
    (1280, 800, 307.0, 144.0),
    (768, 1024, 523.0, 138.0),
    (1024, 600, 205.0, 108.0),
    (600, 960, 460.0, 108.0),
    (412, 915, 438.0, 88.0),
    (390, 800, 330.0, 88.0),
  ] {
    tab.resize(width, height)
    expect tab.bounding_box(css(".instruction")).height >= instruction
    for button in ["Fits", "Doesn't Fit"] { expect tab.bounding_box(button).height >= answer }
  }
}

test "the warning of unsaved changes is in sight, and covers neither the instruction nor a button" {
  set_time_limit(120s)
  tab = open_sample()
  tab.set_storage_full(true)
  press(tab, "Fits")
  for (width, height) in [(1024, 768), (768, 1024), (1024, 600), (600, 960), (390, 800)] {
    tab.resize(width, height)
    go_to(tab, "Match")
    expect_in_the_clear(tab, ".unsaved", of: ".instruction, button", height: height)
    go_to(tab, "Tanks")
    press(tab, "Change tank 16")
    expect_in_the_clear(tab, "dialog .unsaved", of: "dialog button", height: height)
    press(tab, "Close")
  }
}

fn expect_in_the_clear(tab: BrowserTab, target: Str, of: Str, height: Int) {
  box = tab.bounding_box(css(target))
  expect 0.0 <= box.y and box.y + box.height <= F64(height)
  for other in tab.bounding_boxes(css(of)) {
    expect box.x + box.width <= other.x
      or other.x + other.width <= box.x
      or box.y + box.height <= other.y
      or other.y + other.height <= box.y
  }
}

test "an order takes nothing from the size of the instruction's numbers, or of its answers" {
  usual = open_yard([450.0], [449.0])
  screens = [(1024, 768), (768, 1024), (1024, 600), (600, 960), (390, 800)]
  sizes = screens.map(((width, height)) => large_parts(usual, width, height))
  usual.close()

  on_order = open_yard([450.0], [449.0], on_order: [1])
  expect on_order.is_visible("On order")
  expect screens.map(((width, height)) => large_parts(on_order, width, height)) == sizes
}

fn large_parts(tab: BrowserTab, width: Int, height: Int) -> List<(F64, F64)> {
  tab.resize(width, height)
  [css(".chalk", text: "1"), css(".chalk", text: "11"), css("button.fits"), css("button.misfits")]
    .map(target => tab.bounding_box(target))
    .map(box => (box.width, box.height))
}

test "pressing things at random doesn't break the page" {
  set_time_limit(120s)
  open_sample().run_random_steps(80)
}
