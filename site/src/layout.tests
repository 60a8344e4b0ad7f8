// These run in Chromium, since they need real layout.
import test_tabs { BrowserTab, css, wait }
import ./steps { go_to, open_sample, press }

with test_tabs

test "on a tablet or a phone, the answers and the pad are in sight, and nothing is too wide" {
  set_time_limit(120s)
  tab = open_sample()
  for (width, height) in [(1024, 768), (768, 1024), (1024, 600), (390, 800)] {
    tab.resize(width, height)
    for screen in ["Tanks", "Clearance", "Pairs", "Left over", "Match"] {
      go_to(tab, screen)
      expect not tab.overflows_horizontally(css("html"))
        and not tab.overflows_horizontally(css(".screen"))
    }

    (fits, footer) = (tab.bounding_box("Fits"), tab.bounding_box(css("footer")))
    expect fits.height >= 88.0 and fits.y + fits.height <= footer.y
    go_to(tab, "Lids")
    point = tab.bounding_box("Point")
    expect point.height >= 52.0 and point.y + point.height <= footer.y
  }
}

test "pressing things at random doesn't break the page" {
  set_time_limit(120s)
  open_sample().run_random_steps(80)
}

test "a glove that lands twice on Start an empty yard doesn't type on the pad that comes up" {
  tab = open_sample()
  tab.resize(768, 1024)
  press(tab, "New yard")
  tab.point_at("Start an empty yard", 300.0, 30.0)
  land(tab, times: 2)
  expect tab.value("Tank number") == ""
}

test "a glove that lands twice on Take apart parts one pair" {
  tab = open_sample()
  for _ in 0..2 { press(tab, "Fits") }
  go_to(tab, "Pairs")
  for _ in 0..2 { press(tab, "State") }
  tab.point_at("Take apart tank 1", 30.0, 30.0)
  land(tab, times: 2)
  expect tab.texts(css("h1")) == ["13 pairs, 1 fitted"]
}

// Presses whatever is under the pointer.
fn land(tab: BrowserTab, times: Int = 1) {
  for _ in 0..times {
    tab.pointer_down()
    tab.pointer_up()
    wait(100ms)
  }

  wait(1s)
}
