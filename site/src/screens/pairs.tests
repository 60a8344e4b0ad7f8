import test_tabs { BrowserTab, css, open_tab }
import ../steps { go_to, instruction, news, open_sample, press, press_all, rows }

with test_tabs

test "the pairs are listed by tank, with their gaps" {
  tab = open_sample()
  tab.click("Skip")
  press(tab, "Fits")
  go_to(tab, "Pairs")
  expect tab.texts(css("hgroup > *"))
    == ["13 pairs, 1 fitted", "The tightest gap is 0.8 mm, and the loosest is 2.7 mm."]
  expect rows(tab)[..3]
    == ["1 24 1.4 To try Try now", "2 26 1.3 Fitted Take apart", "3 23 1.1 To try Try now"]
  press(tab, "Take apart tank 2")
  expect rows(tab)[1] == "2 26 1.3 To try Try now" and news(tab) == "Took lid 26 off tank 2."
}

test "Try now brings a pair up, and it stays up after a reload" {
  tab = open_sample()
  go_to(tab, "Pairs")
  press(tab, "Try now: tank 4")
  expect instruction(tab) == "Put green lid 31 on green tank 4"
  tab.reload()
  expect instruction(tab) == "Put green lid 31 on green tank 4"
}

test "an empty yard has no pairs" {
  tab = open_tab("/")
  go_to(tab, "Pairs")
  expect tab.texts(css("hgroup > *")) == ["0 pairs, 0 fitted"]
  expect tab.is_visible("There are no pairs yet.")
}

// The map's lines of one kind, each as the numbers that are drawn at its two ends.
fn green_lines(tab: BrowserTab, kind: Str) -> List<Text> {
  var lines = List<Text>()
  for i in 1..=tab.count(css(".of-green .{kind} line")) {
    line = css(".of-green .{kind} line:nth-of-type({i})")
    tank = tab.texts(css(".of-green .tank .chalked[x='{tab.attribute(line, "x1") else ""}']"))
    lid = tab.texts(css(".of-green .lid .chalked[x='{tab.attribute(line, "x2") else ""}']"))
    lines.push((tank + lid).join("-"))
  }

  lines
}

test "the map puts the pieces in order of size, and joins the right ones" {
  tab = open_sample()
  press(tab, "Doesn't Fit")
  press(tab, "Fits")
  go_to(tab, "Pairs")
  expect tab.texts(css(".of-green .tank text")).join(" ")
    == "13 453.1 7 454.2 1 455.0 4 456.8 10 457.5"
  expect green_lines(tab, "rejected") == ["1-24"] and green_lines(tab, "fitted") == ["1-28"]
  expect green_lines(tab, "suggested") == ["4-31", "7-24", "10-21", "13-35"]
  expect tab.texts(css(".done .chalked")) == ["1", "28"]
  expect tab.texts(css(".alone .chalked")) == ["11", "34", "33", "6", "36", "15"]
}

test "the map labels a piece that's aside, and not as left over" {
  tab = open_sample()
  press_all(tab, ["Doesn't Fit", "Doesn't Fit", "Set lid aside"])
  go_to(tab, "Pairs")
  expect tab.texts(css(".aside :is(.chalked, .note)")) == ["26", "aside", "1", "aside"]
  expect tab.count(css(".aside.alone")) == 0
}
