import test_tabs { open_tab }

with test_tabs

test "a first visit has a welcome, and nothing to undo" {
  tab = open_tab("/")
  expect tab.is_visible("Tank and Lid Matcher") and tab.is_disabled("Undo")
}
