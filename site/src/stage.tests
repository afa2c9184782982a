import test_tabs { BrowserTab, TestColor, css, wait }
import ./player { underground }

with test_tabs

// The color at a place that's given in centimeters from her shoulders, which the camera centers on.
fn color_near(tab: BrowserTab, east: F64, down: F64) -> TestColor {
  box = tab.bounding_box(css("canvas"))
  zoom = (box.width * box.height).sqrt() / 360
  tab.color_at(css("canvas"), box.width / 2 + east * zoom, box.height / 2 + down * zoom)
}

fn is_bib(color: TestColor) -> Bool { color.r > 235 and color.g > 195 and color.b < 110 }
fn is_suit(color: TestColor) -> Bool { color.r > 150 and color.g < 90 and color.b < 60 }

test "her yellow bib is underneath until she rolls over" {
  tab = underground()
  expect is_bib(color_near(tab, -10, 8)) and is_suit(color_near(tab, -10, -6))
  tab.press("r")
  wait(2s)
  expect is_suit(color_near(tab, -10, 8)) and is_bib(color_near(tab, -10, -6))
}

test "she's drawn thinner when she breathes out" {
  tab = underground()
  expect is_suit(color_near(tab, -1, -12.3))
  tab.press("space")
  wait(2s)
  expect not is_suit(color_near(tab, -1, -12.3)) and is_suit(color_near(tab, -1, -8))
}

test "the lamp lights the passage ahead, but not the rock or the passage far behind" {
  tab = underground()
  expect color_near(tab, 90, -5).r > 170
  expect color_near(tab, 90, 70).r < 110 and color_near(tab, -170, -40).r < 30
}

test "the painted beam ends 250 cm from her helmet, as the survey does" {
  tab = underground()
  tab.resize(1200, 400)
  wait(1s)

  // Her helmet is 22 cm ahead of her shoulders, and has a level view through the Doormat.
  expect color_near(tab, 22 + 246, -5.5).r > color_near(tab, 22 + 254, -5.5).r + 15
}
