import test_tabs { BrowserTab, css, wait }
import ./player { helmet, hold, is_still, underground }

with test_tabs

test "she follows the pointer only while it's pressed, and backs out when it's behind her" {
  tab = underground()
  start = helmet(tab)
  tab.point_at(css("canvas"), 700, 300)
  expect is_still(tab)

  tab.pointer_down()
  wait(2s)
  tab.pointer_up()
  expect 90 <= helmet(tab).x - start.x <= 120
  expect is_still(tab)

  tab.point_at(css("canvas"), 100, 300)
  tab.pointer_down()
  wait(4s)
  expect helmet(tab) == start
}

test "the arrows steer, Shift halves her speed, and B backs out" {
  tab = underground()
  start = helmet(tab)
  tab.key_down("shift")
  hold(tab, "right", 2s)
  tab.key_up("shift")
  expect 40 <= helmet(tab).x - start.x <= 60
  expect is_still(tab)
  hold(tab, "b", 3s)
  expect helmet(tab) == start
}

test "an arrow does nothing with Ctrl, or with its opposite" {
  tab = underground()
  tab.key_down("control")
  hold(tab, "right", 2s)
  tab.key_up("control")
  expect helmet(tab).x == 240
  hold(tab, "right", 1s)
  expect helmet(tab).x == 290
  tab.key_down("left")
  hold(tab, "right", 2s)
  expect helmet(tab).x == 290
}

test "a second finger doesn't take over the steering, or end it" {
  tab = underground()
  start = helmet(tab)
  tab.finger_down(css("canvas"), 700, 300)
  tab.finger_down(css("canvas"), 100, 300, finger: 2)
  tab.finger_up(finger: 2)
  wait(2s)
  tab.finger_up()
  expect helmet(tab).x > start.x + 80 and is_still(tab)
}

test "leaving the window lets go of the keys" {
  tab = underground()
  tab.key_down("right")
  expect not is_still(tab)
  tab.hide()
  tab.show()
  expect is_still(tab)
}

test "Shift slows her when she's led by the pointer, as the tip about roots says" {
  tab = underground()
  start = helmet(tab)
  tab.key_down("shift")
  tab.point_at(css("canvas"), 700, 300)
  tab.pointer_down()
  wait(2s)
  expect 40 <= helmet(tab).x - start.x <= 60
}

test "Shift still slows her if it's been held since before she read the survey" {
  tab = underground()
  start = helmet(tab)
  tab.key_down("shift")
  tab.press("s")
  tab.click("Fold it up")
  hold(tab, "right", 2s)
  expect 40 <= helmet(tab).x - start.x <= 60
}

type Steering = arrows | mouse | finger
type Interruption = nothing | the_survey | another_window | a_new_trip

// How far she gets in two seconds of being steered east as hard as it allows.
fn distance_led(tab: BrowserTab, steering: Steering) -> F64 {
  start = helmet(tab)
  match steering {
    :arrows => hold(tab, "right", 2s)
    :mouse => {
      tab.point_at(css("canvas"), 700, 300)
      tab.pointer_down()
      wait(2s)
      tab.pointer_up()
    }
    :finger => {
      tab.finger_down(css("canvas"), 700, 300)
      wait(2s)
      tab.finger_up()
    }
  }

  helmet(tab).x - start.x
}

test "she creeps just while Shift is down, however she's steered and whenever it went down" {
  (steering, interruption) = (each(Steering.all), each(Interruption.all))

  // A test's finger never reports Shift, so nothing would tell the page that it's still down.
  if steering == :finger and interruption == :another_window { return }
  tab = underground()
  tab.key_down("shift")
  match interruption {
    :nothing => {}
    :the_survey => for label in ["Survey", "Fold it up"] { tab.click(label) }
    :a_new_trip => for label in ["Survey", "Start over", "Tear it up"] { tab.click(label) }
    :another_window => {
      tab.hide()
      tab.show()
    }
  }

  expect 40 <= distance_led(tab, steering) <= 60
  tab.key_up("shift")
  expect 90 <= distance_led(tab, steering) <= 120
}
