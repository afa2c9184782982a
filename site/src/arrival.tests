import test_tabs { BrowserTab, TestColor, becomes_true, css, wait }
import ./rules/badger
import ./art/camera { Camera }
import ./player { arrival_time, go_home, helmet, is_still, lead_along, underground }
import ./rules/caves { CaveNumber }
import ./rules/hollow { Cellar, Hollow, House }
import ./rules/pilot
import ./rules/vector { Vector, toward, xy }

with test_tabs

// This is the camera once it has settled, worked out from where the card is.
fn shot_of(tab: BrowserTab, house: House) -> Camera {
  (canvas, card) = (tab.bounding_box(css("canvas")), tab.bounding_box(css(".arrival")))
  camera.on_cellar(house, xy(canvas.width, canvas.height), canvas.height - card.y)
}

fn pixel_at(shot: Camera, place: Vector) -> Vector { (place - shot.top_left()) * shot.zoom }

fn color_at(tab: BrowserTab, shot: Camera, place: Vector) -> TestColor {
  tab.color_at(css("canvas"), pixel_at(shot, place).x, pixel_at(shot, place).y)
}

// She comes to rest with her helmet 6 cm east of the middle of the hatch, and 65 above it.
fn color_near_helmet(tab: BrowserTab, east: F64, down: F64) -> TestColor {
  color_at(
    tab,
    shot_of(tab, badger.house(:jam)),
    badger.house(:jam).hatch() + xy(6 + east, down - 65),
  )
}

test "a whole trip: she surfaces, hands over the survey, backs down and comes up again" {
  set_time_limit(10m)
  tab = underground()
  lead_along(tab, pilot.way_to(:jam))
  expect not tab.is_visible("Read the survey")
  wait(4s)

  // It's about 22 m at 57 cm a second, and then there's the backing out and the rolling.
  (heading, time) = (tab.texts(css("h1"))[0], arrival_time(tab))
  expect "0:45" < time < "1:30"
  expect tab.has_text(css(".arrival"), "Mrs. Pickering") and tab.is_focused("Read the survey")

  // She came up with her back to Mrs. Pickering, who is to the east. Her bib and face are that way
  // now.
  expect color_near_helmet(tab, 5, 45).g > 190 and color_near_helmet(tab, -5, 45).g < 90
  expect color_near_helmet(tab, 5, 8).b < 160 and color_near_helmet(tab, -4, -7).b > 230

  tab.click("Read the survey")
  expect tab.texts(css("h2")) == ["A survey for Mrs. Pickering"]
  names = tab.texts(css(".sheet li")).map(line => Text(line.cut(',').0))
  expect pilot.way_to(:jam).all(name => names.has(name)) and not names.has("The Corkscrew")
  expect tab.texts(css(".squeeze text")) == ["26 cm", "27 cm"]
  expect tab.count(css(".sheet .house")) == 1

  // Badger Pot, the Belfry, Fossil Alley and the Long Grovel all go on.
  expect tab.count(css(".goes-on")) == 4
  sheet = tab.texts(css(".sheet"))
  tab.press("escape")

  // Going home asks first, and nothing that's held or pressed meanwhile moves her.
  (surfaced_at, button) = (helmet(tab), tab.bounding_box("Go home"))
  for is_by_escape in [true, false] {
    tab.key_down("b")
    tab.click("Go home")
    tab.key_down("down")
    wait(2s)
    expect tab.is_visible("This trip and its survey will be lost. The logbook keeps the visit.")
    expect tab.bounding_box(css(".arrival button", text: "Go home")) == button
    tab.key_up("b")
    tab.key_up("down")
    if is_by_escape { tab.press("escape") } else { tab.click("Cancel") }
    wait(1s)
    expect tab.texts(css("h1")) == [heading] and helmet(tab) == surfaced_at
    tab.click("Read the survey")
    expect tab.texts(css(".sheet")) == sheet
    tab.press("escape")
  }

  tab.click("Back down for another cellar")
  wait(4s)
  expect tab.texts(css("h1")) == ["Pickle Chimney"] and helmet(tab).y == 320 and is_still(tab)

  player.hold(tab, "up", 6s)
  go_home(tab)
  expect tab.texts(css(".logbook .done")) == ["Mrs. Pickering {time}"]
  tab.click("Go underground")
  expect tab.texts(css("h1")) == ["Badger Pot"]
  tab.click("Survey")
  expect tab.count(css(".sheet li")) == 2
}

test "at each moment of the handover, B and a press behind her both back her out of the cellar" {
  set_time_limit(10m)
  tab = underground()
  lead_along(tab, pilot.way_to(:jam))
  for time_indoors in [200ms, 1s, 3s, 5s] {
    for is_by_key in [true, false] {
      while helmet(tab).y >= 250 { player.hold(tab, "up", 200ms) }
      wait(time_indoors)
      if is_by_key {
        player.hold(tab, "b", 2s)
      } else {
        tab.point_at(css("canvas"), 380, 590)
        tab.pointer_down()
        wait(2s)
        tab.pointer_up()
      }

      expect helmet(tab).y > 250 and tab.texts(css("h1")) == ["Pickle Chimney"]
    }
  }

  // A pointer that's held still as she rises to it doesn't send her back down.
  while helmet(tab).y > 280 { player.hold(tab, "up", 200ms) }
  tab.point_at(css("canvas"), 400, 210)
  tab.pointer_down()
  wait(10s)
  expect tab.is_visible("Read the survey") and helmet(tab).y <= 190
}

// A small window makes for a quick trip.
fn surfaced_in(cellar: Cellar) -> BrowserTab {
  tab = underground()
  tab.resize(400, 400)
  lead_along(tab, pilot.way_to(cellar))
  wait(4s)
  expect tab.has_text(css(".arrival"), cellar.owner)
  tab
}

fn expect_card_clear(tab: BrowserTab, house: House) {
  (shot, card) = (shot_of(tab, house), tab.bounding_box(css(".arrival")))

  // The owner is 165 cm tall. However she lies, her boots are within 134 cm of her helmet, and her
  // bag is within 208.
  (feet, head) = (house.hatch() + xy(92, 0), helmet(tab))
  for place in [feet + xy(-45, -165), feet + xy(45, 0), head + xy(-50, -40), head + xy(0, 208)] {
    pixel = pixel_at(shot, place)
    expect 0 < pixel.x < shot.screen.x and 0 < pixel.y < card.y
  }

  // They're painted where that camera has them: the owner's shoe is black, and her boots are green.
  expect color_at(tab, shot, feet + xy(-15, -4)) == TestColor { r: 29, g: 20, b: 32, a: 255 }
  shaft = List.filled_by(12, i => color_at(tab, shot, house.hatch() + xy(F64(i) * 4 - 22, 54)))
  expect shaft.any(color => color == TestColor { r: 47, g: 143, b: 107, a: 255 })

  // The dash and the name are on one line.
  expect tab.texts(css(".owner")) == ["— {house.cellar.owner}"]
  expect tab.bounding_box(css(".owner")).height < 25
}

// The paper has ink all along the way that she came, and none in the rock above and below it.
fn expect_own_survey_in_hand(tab: BrowserTab, cellar: Cellar) {
  tab.click("Read the survey")
  view_box = tab.attribute(css(".sheet .plan"), "viewBox") else panic("it has no frame")
  [x, y, width, height] =
    view_box.split(' ').list().filter_map(it => it.to_float())[..] else panic("{view_box}")
  tab.press("escape")

  // It's drawn to fit 46 by 24 cm, and is held at a tilt.
  (shot, scale) = (shot_of(tab, badger.house(cellar)), min(46 / width, 24 / height))
  way = pilot.line_along(badger.lay_out(), pilot.way_to(cellar))[22..].list()
  cave = badger.cave()
  for i in 0..way.size by 9 {
    for place in [way[i], way[i] + xy(0, 330), way[i] - xy(0, 330)] {
      is_clear = cave.air.all(it => it.room_at(place) * scale < -1.2)
      is_on_paper = x < place.x < x + width and y < place.y < y + height
      if place != way[i] and not (is_clear and is_on_paper) { continue }
      offset = (place - xy(x + width / 2, y + height / 2)) * scale
      held =
        badger.house(cellar).hatch() + xy(40, -114) + toward(-10) * offset.x + toward(80) * offset.y
      expect (place, color_at(tab, shot, held).b < 140) == (place, place == way[i])
    }
  }
}

fn expect_a_good_arrival(cellar: Cellar) {
  tab = surfaced_in(cellar)
  for (width, height) in [(1200, 750), (390, 800)] {
    tab.resize(width, height)
    wait(3s)
    expect_card_clear(tab, badger.house(cellar))
    if width == 1200 { expect_own_survey_in_hand(tab, cellar) }
  }

  tab.click("Read the survey")
  wait(1s)
  player.expect_legible_sheet(tab)
}

test "arriving in the jam cellar" {
  set_time_limit(15m)
  expect_a_good_arrival(:jam)
}

test "arriving in the beer cellar" {
  set_time_limit(15m)
  expect_a_good_arrival(:beer)
}

test "arriving in the railway room" {
  set_time_limit(15m)
  expect_a_good_arrival(:railway)
}

test "arriving in the crypt" {
  set_time_limit(15m)
  expect_a_good_arrival(:crypt)
}

test "on a phone, a finger that's held just ahead of her as she surfaces doesn't send her back down" {
  set_time_limit(10m)
  tab = surfaced_in(:jam)
  tab.resize(390, 800)
  for x in [170.0, 195.0] {
    tab.click("Back down for another cellar")
    wait(4s)
    while helmet(tab).y > 280 { player.hold(tab, "up", 200ms) }
    wait(2s)

    // Her helmet is about 36 pixels above the middle of the window.
    tab.finger_down(css("canvas"), x, 340)
    wait(10s)
    expect tab.is_visible("Read the survey") and helmet(tab).y <= 190
    tab.finger_up()
  }
}

test "wherever a held pointer leads her up, she stays in the cellar until it's dragged behind her" {
  set_time_limit(15m)
  tab = surfaced_in(:jam)
  player.hold(tab, "b", 2s)
  for (width, height) in [(320, 560), (390, 800), (800, 390)] {
    tab.resize(width, height)
    for way in [xy(-8, -14), xy(0, -20), xy(20, -40)] {
      while helmet(tab).y > 270 { player.hold(tab, "up", 200ms) }
      wait(2s)

      // Underground, the camera is on her shoulders, which are 23 cm behind her helmet.
      shot = camera.close_on(xy(0, 23), xy(F64(width), F64(height)))
      pointer = pixel_at(shot, way)
      tab.point_at(css("canvas"), pointer.x, pointer.y)
      tab.pointer_down()

      // The nearest pointer barely leads her, so how long she takes depends on how she lies.
      expect becomes_true(10s, () => helmet(tab).y < 250)
      wait(5s)
      expect (width, way, helmet(tab).y <= 190 and is_still(tab)) == (width, way, true)

      tab.point_at(css("canvas"), shot.screen.x / 2 - 20, shot.screen.y - 5)
      expect becomes_true(5s, () => helmet(tab).y > 260)
      tab.pointer_up()
    }
  }
}

// She goes to each cellar on one trip, and backs out only as far as where the ways part.
fn expect_good_arrivals_in(number: CaveNumber) {
  hollow = caves.numbered(number)
  tab = underground("/?cave={number}")
  for house in hollow.houses.sorted_by(it => it.hatch_x) {
    way = pilot.way_up(hollow, house.cellar)
    line = pilot.line_along(hollow, way)
    tab.resize(400, 400)
    while not is_well_on(line, helmet(tab), hollow) { player.hold(tab, "b", 1s) }
    lead_along(tab, way, number: number)
    wait(4s)
    expect tab.texts(css(".owner")) == ["— {house.cellar.owner}"]
    expect tab.texts(css(".arrival .cave-number")) == ["Cave {number}"]

    tab.resize(390, 800)
    wait(3s)
    expect_card_clear(tab, house)
    tab.click("Read the survey")
    wait(1s)
    expect tab.texts(css(".papers .cave-number")) == ["Cave {number}"]
    player.expect_legible_sheet(tab)
    tab.press("escape")
  }
}

// Whether she's on this line, and not in a chamber where she may be facing the wrong way out.
fn is_well_on(line: [Vector], place: Vector, hollow: Hollow) -> Bool {
  forks = hollow.cave.side_passages.map(i => hollow.passages[i].waypoints[0].disc.center)
  line.any(it => it.distance_to(place) < 40) and forks.all(it => it.distance_to(place) > 90)
}

test "arriving in each cellar of cave 2" {
  set_time_limit(30m)
  expect_good_arrivals_in(2)
}

test "arriving in each cellar of cave 26" {
  set_time_limit(30m)
  expect_good_arrivals_in(26)
}

test "arriving in each cellar of cave 50" {
  set_time_limit(30m)
  expect_good_arrivals_in(50)
}
