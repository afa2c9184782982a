import test_tabs { BrowserTab, css, wait }
import ./player { crawl_beside, helmet, hold, is_still, underground }
import ./rules/trip { Trip }

with test_tabs

fn passages(tab: BrowserTab) -> List<Text> { tab.texts(css(".sheet li")) }

// Where something is drawn on the sheet, from west to east, in centimeters from her helmet.
fn span_of(tab: BrowserTab, selector: Str) -> (F64, F64) {
  per_cm = (tab.bounding_box(css(".sheet .scale")).width) / 100
  (box, her) = (tab.bounding_box(css(selector)), tab.bounding_box(css(".sheet .her")))
  west = box.x - (her.x + her.width / 2)
  (west / per_cm, (west + box.width) / per_cm)
}

test "the sheet grows as her lamp reaches farther, and marks the Letterbox where it is" {
  set_time_limit(120s)
  tab = underground()
  tab.click("Survey")
  expect passages(tab).map(line => Text(line.cut(',').0)) == ["Badger Pot", "The Doormat"]
  expect tab.count(css(".squeeze")) == 0 and tab.count(css(".goes-on")) == 2

  // Badger Pot goes on behind her, and the Doormat goes on ahead.
  (air, marks) = (tab.bounding_box(css(".sheet .air")), tab.bounding_boxes(css(".goes-on")))
  expect marks[0].x < air.x and marks[1].x > air.x + air.width
  tab.click("Fold it up")

  hold(tab, "right", 9s)
  tab.press("s")
  wait(1s)

  // The Letterbox runs from x = 505 to 690, and her lamp shines right through it.
  expect passages(tab)[2] == "The Letterbox, 1.9 m, 26 cm squeeze"
  expect passages(tab)[3].starts_with("Pancake Parlor")
  expect not passages(tab).any(line => line.contains("Coal Chute"))
  expect tab.texts(css(".squeeze text")) == ["26 cm"]
  expect span_of(tab, ".squeeze polyline").0.is_near(575 - helmet(tab).x, 10)
  expect span_of(tab, ".route").0.is_near(235 - helmet(tab).x, 10)

  // The beam is 250 cm long, and the chamber where it ends has a radius of about 50.
  expect span_of(tab, ".sheet .air").1.is_near(300, 20)

  listed = passages(tab).sum(line => line.split(' ').list().filter_map(word => word.to_float())[0])
  (total, rest) = tab.texts(css("figcaption strong"))[0].cut(' ')
  expect (total.to_float() else 0.0).is_near(listed, 0.25)
  expect rest == "m surveyed in {passages(tab).size} passages."
}

test "reading the survey stops the clock on her breath, and lets go of the keys" {
  tab = underground()
  tab.press("space")
  tab.key_down("right")
  tab.press("s")
  wait(6s)
  tab.press("escape")
  expect is_still(tab) and tab.is_visible("Breathe in")
}

test "starting over asks first, and then wipes the survey" {
  tab = underground()
  start = helmet(tab)
  hold(tab, "right", 4s)
  tab.press("s")
  tab.click("Start over")
  tab.click("Cancel")
  expect passages(tab).size > 2
  tab.click("Start over")
  tab.click("Tear it up")
  tab.press("s")
  expect helmet(tab) == start and passages(tab).size == 2
}

test "the sheet and its thumbnail draw each surveyed stretch once, and no other" {
  set_time_limit(120s)
  tab = underground()
  var trip = Trip(1)
  crawl_beside(tab, edit trip, 5)
  tab.press("s")
  outline = plan.outline(trip.survey.air(trip.cave()))
  for selector in [".sheet .air", ".sheet .walls", ".thumbnail .air"] {
    expect tab.attribute(css(selector), "d") == outline
  }
}

test "a short survey is legible on a phone, and stays so when the phone is turned" {
  set_time_limit(120s)
  tab = underground()
  tab.resize(390, 800)
  tab.click("Survey")
  wait(1s)
  player.expect_legible_sheet(tab)
  tab.resize(800, 390)
  wait(1s)
  player.expect_legible_sheet(tab)
}
