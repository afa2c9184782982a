import test_tabs { css, open_tab, wait }
import ./player { helmet, hold }

with test_tabs

test "she waits at the title, and Space starts the trip without emptying her lungs" {
  tab = open_tab("/")
  tab.set_frame_rate(5)
  start = helmet(tab)
  hold(tab, "right", 1s)
  expect tab.texts(css("h1")) == ["Up Through the Cellar"] and helmet(tab) == start
  tab.press("space")
  wait(1s)
  expect tab.texts(css("h1")) == ["Badger Pot"] and tab.is_visible("Breathe out")
}
