// Keeping a trip on a device whose storage fails or goes silent, or whose clock is changed.
import test_tabs { BrowserTab, becomes_true, css, wait }
import ./faults { Fault, Faults, FaultyDevice, stored_cave }
import ./player { at_title, carry_on, helmet, hold, offer, underground }
import ./rules/vector { xy }

with test_tabs, Faults, TripFiles, WallClock = FaultyDevice {}

fn in_cave_7() -> BrowserTab {
  tab = underground("/?cave=7")
  tab.resize(400, 600)
  hold(tab, "right", 5s)
  wait(2s)
  tab
}

test "with no fault, the trip is kept on the test's device" {
  set_time_limit(5m)
  tab = in_cave_7()
  expect stored_cave() == 7
  carry_on(tab)
  expect helmet(tab) == xy(380, 490)
}

const cant_tell = "This page can't tell whether a trip is kept"

fn is_asking(tab: BrowserTab) -> Bool { tab.count(css("dialog[open]")) == 1 }

test "after one failed read, Go underground still asks, and declining leaves the kept trip" {
  set_time_limit(5m)
  tab = in_cave_7()
  tab.visit("/?cave=8")
  Faults.set(:one_failed_read)
  tab.click("Go underground")
  expect is_asking(tab)
  tab.click("Cancel")
  tab.click("Previous cave")
  tab.click("Carry on")
  expect helmet(tab) == xy(380, 490)
}

test "while storage is silent Go underground asks, and once it answers Carry on is offered" {
  set_time_limit(5m)
  tab = in_cave_7()
  Faults.set(:silent)
  tab.reload()
  wait(13s)
  tab.click("Go underground")
  expect becomes_true(6s, () => is_asking(tab)) and tab.has_text(css("dialog[open]"), cant_tell)
  tab.click("Cancel")
  wait(13s)
  Faults.set(none)
  expect becomes_true(2s, () => offer(tab) == "Carry on")
  tab.click("Carry on")
  expect helmet(tab) == xy(380, 490)
}
