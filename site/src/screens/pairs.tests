import test_tabs { css, open_tab, wait }
import ../steps { go_to, instruction, news, open_sample, press, rows }

with test_tabs

test "the pairs are listed by tank, with their gaps" {
  tab = open_sample()
  tab.click("Skip")
  press(tab, "Fits")
  go_to(tab, "Pairs")
  expect tab.texts(css("hgroup > *"))
    == ["13 pairs, 1 fitted", "The tightest gap is 0.8 mm, and the loosest is 2.7 mm."]
  expect rows(tab)[..3]
    == ["1 24 1.4 To try Try now", "2 26 1.3 Fitted Take apart", "3 23 1.1 To try Try now"]
  press(tab, "Take apart tank 2")
  expect rows(tab)[1] == "2 26 1.3 To try Try now" and news(tab) == "Took lid 26 off tank 2."
}

test "Try now brings a pair up, and a second landing of the glove doesn't answer it" {
  tab = open_sample()
  go_to(tab, "Pairs")
  tab.click("Try now: tank 4")
  tab.click("Fits")
  wait(1s)
  expect instruction(tab) == "Put green lid 31 on green tank 4"
  tab.reload()
  expect instruction(tab) == "Put green lid 31 on green tank 4"
}

test "an empty yard has no pairs" {
  tab = open_tab("/")
  go_to(tab, "Pairs")
  expect tab.texts(css("hgroup > *")) == ["0 pairs, 0 fitted"]
  expect tab.is_visible("There are no pairs yet.")
}
