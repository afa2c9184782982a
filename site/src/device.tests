// Keeping a trip on a device whose storage fails or goes silent, or whose clock is changed.
import test_tabs { BrowserTab, becomes_true, css, wait }
import ./faults { Fault, Faults, FaultyDevice, stored_cave }
import ./player { at_title, carry_on, helmet, hold, offer, underground }
import ./rules/vector { xy }

with test_tabs, Faults, TripFiles, WallClock = FaultyDevice {}

fn in_cave_7() -> BrowserTab {
  tab = underground("/?cave=7")
  tab.resize(400, 600)
  hold(tab, "right", 5s)
  wait(2s)
  tab
}

test "with no fault, the trip is kept on the test's device" {
  set_time_limit(5m)
  tab = in_cave_7()
  expect stored_cave() == 7
  carry_on(tab)
  expect helmet(tab) == xy(380, 490)
}
