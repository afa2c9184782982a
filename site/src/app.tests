import test_tabs { css, open_tab, wait }
import ./player { helmet, hold }

with test_tabs

test "she waits at the title, and Space starts the trip without emptying her lungs" {
  tab = open_tab("/")
  tab.set_frame_rate(5)
  start = helmet(tab)
  hold(tab, "right", 1s)
  expect tab.texts(css("h1")) == ["Up Through the Cellar"] and helmet(tab) == start
  tab.press("space")
  wait(1s)
  expect tab.texts(css("h1")) == ["Badger Pot"] and tab.is_visible("Breathe out")
}

test "the sound stays off after a reload" {
  tab = open_tab("/")
  tab.click("Mute")
  tab.reload()
  expect tab.attribute("Mute", "aria-pressed") == "true"
}

test "every button fits on a phone" {
  tab = player.underground()
  tab.resize(360, 700)
  for label in ["Back out", "Breathe out", "Roll over", "Survey", "Mute"] {
    box = tab.bounding_box(label)
    expect box.x >= 0 and box.x + box.width <= 360 and box.y + box.height <= 700
  }
}
