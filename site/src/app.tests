import test_tabs { css, open_tab, wait }

with test_tabs

test "the cave is drawn" {
  tab = open_tab("/")
  wait(100ms)
  expect tab.count(css("canvas")) == 1
}
