// These run in Chromium, since they need real layout.
import test_tabs { css }
import ./steps { go_to, open_sample }

with test_tabs

test "on a tablet or a phone, the answers and the pad are in sight, and nothing is too wide" {
  set_time_limit(120s)
  tab = open_sample()
  for (width, height) in [(1024, 768), (768, 1024), (1024, 600), (390, 800)] {
    tab.resize(width, height)
    for screen in ["Tanks", "Clearance", "Pairs", "Left over", "Match"] {
      go_to(tab, screen)
      expect not tab.overflows_horizontally(css("html"))
        and not tab.overflows_horizontally(css(".screen"))
    }

    (fits, footer) = (tab.bounding_box("Fits"), tab.bounding_box(css("footer")))
    expect fits.height >= 88.0 and fits.y + fits.height <= footer.y
    go_to(tab, "Lids")
    point = tab.bounding_box("Point")
    expect point.height >= 52.0 and point.y + point.height <= footer.y
  }
}

test "pressing things at random doesn't break the page" {
  set_time_limit(120s)
  open_sample().run_random_steps(80)
}
