import test_tabs { BrowserTab, TestColor, css, wait }
import ./player { crawl_beside, rest_beside, underground }
import ./rules/likeness
import ./rules/trip { Trip }
import ./rules/vector { Vector, toward }

with test_tabs

// The color at a place that's given in centimeters from her shoulders, which the camera centers on.
fn color_near(tab: BrowserTab, east: F64, down: F64) -> TestColor {
  box = tab.bounding_box(css("canvas"))
  zoom = (box.width * box.height).sqrt() / 360
  tab.color_at(css("canvas"), box.width / 2 + east * zoom, box.height / 2 + down * zoom)
}

fn is_bib(color: TestColor) -> Bool { color.r > 235 and color.g > 195 and color.b < 110 }
fn is_suit(color: TestColor) -> Bool { color.r > 150 and color.g < 90 and color.b < 60 }

test "her yellow bib is underneath until she rolls over" {
  tab = underground()
  expect is_bib(color_near(tab, -10, 8)) and is_suit(color_near(tab, -10, -6))
  tab.press("r")
  wait(2s)
  expect is_suit(color_near(tab, -10, 8)) and is_bib(color_near(tab, -10, -6))
}

test "she's drawn thinner when she breathes out" {
  tab = underground()
  expect is_suit(color_near(tab, -1, -12.3))
  tab.press("space")
  wait(2s)
  expect not is_suit(color_near(tab, -1, -12.3)) and is_suit(color_near(tab, -1, -8))
}

test "the lamp lights the passage ahead, but not the rock or the passage far behind" {
  tab = underground()
  expect color_near(tab, 90, -5).r > 170
  expect color_near(tab, 90, 70).r < 110 and color_near(tab, -170, -40).r < 30
}

test "the painted beam ends 250 cm from her helmet, as the survey does" {
  tab = underground()
  tab.resize(1200, 400)
  wait(1s)

  // Her helmet is 22 cm ahead of her shoulders, and has a level view through the Doormat.
  expect color_near(tab, 22 + 246, -5.5).r > color_near(tab, 22 + 254, -5.5).r + 15
}

table Paint   | r: F64 | g: F64 | b: F64 {
  ink         | 29.0   | 20.0   | 32.0
  suit        | 229.0  | 72.0   | 45.0
  shaded_suit | 168.0  | 47.0   | 34.0
  bib         | 255.0  | 215.0  | 94.0
  knee_pad    | 57.0   | 48.0   | 74.0
  rubber      | 47.0   | 143.0  | 107.0
  skin        | 243.0  | 180.0  | 140.0
  helmet      | 246.0  | 247.0  | 251.0
  lamp        | 255.0  | 232.0  | 115.0
}

// Which of her colors is at a place in the cave. The gloom dims them by a tenth at her boots.
fn paint_at(tab: BrowserTab, trip: Trip, place: Vector) -> Paint? {
  offset = place - trip.caver.pose().parts()[1].center
  color = color_near(tab, offset.x, offset.y)
  gloom = 0.094 * place.distance_to(trip.lamp().position) / 127
  Paint.all.first_where(
    paint => [
      (color.r, paint.r, Paint.ink.r),
      (color.g, paint.g, Paint.ink.g),
      (color.b, paint.b, Paint.ink.b),
    ].all(((seen, full, dark)) => F64(seen).is_near(full + (dark - full) * gloom, 6))
  )
}

test "each part of her is painted where her pose has it, and nothing is painted outside her outline" {
  set_time_limit(5m)
  tab = underground()
  tab.resize(1600, 1200)
  var trip = Trip(1)
  (is_on_her_back, seconds) = each((false, 1), (true, 2))
  if is_on_her_back {
    tab.press("r")
    trip.start_roll()
    rest_beside(tab, edit trip)
  }

  crawl_beside(tab, edit trip, seconds)
  her = likeness.of(trip, 0)
  (some(near_arm), some(far_arm)) = (her.near_arm, her.far_arm) else panic("an arm is tucked away")
  parts = her.pose.parts()
  (ahead, front) = (toward(her.gaze()), her.pose.facing())
  chin = ahead.quarter_turn() * ahead.quarter_turn().dot(front).sign()
  for (place, paint) in [
    (parts[0].center - chin * 8, Paint.helmet),
    (parts[0].center + ahead * 6.3 - chin * 5.2, Paint.lamp),
    (parts[0].center + ahead * 9 + chin * 2, Paint.skin),
    (parts[2].center + front * 7, Paint.bib),
    (parts[3].center - front * 4, Paint.suit),
    (parts[4].center, Paint.knee_pad),
    (parts[5].center, Paint.rubber),
    (near_arm.hand, Paint.rubber),
  ] {
    expect paint_at(tab, trip, place) == paint
  }

  discs = her.pose.discs() + near_arm.discs() + far_arm.discs()
  rim = discs
    .flat_map(
      disc => List.filled_by(24, i => disc.center + toward(F64(i) * 15) * (disc.radius + 0.6))
    )
    .filter(place => discs.all(disc => disc.room_at(place) < -0.5))
  expect rim.size > 100
  expect rim.filter(place => paint_at(tab, trip, place) is not none) == []
}

test "the walls are painted where the rules have them" {
  tab = underground()
  tab.resize(1600, 1200)
  var trip = Trip(1)
  crawl_beside(tab, edit trip, 1)
  (cave, shoulders) = (trip.cave(), trip.caver.pose().parts()[1].center)
  ahead = cave.stretches.filter(it => 70 < it.middle().x - shoulders.x < 130)
  expect ahead.size >= 2
  for stretch in ahead {
    for side in [-1.0, 1.0] {
      way = stretch.direction().quarter_turn() * side
      wall = stretch.middle() + way * cave.sight(stretch.middle(), way, 100) - shoulders
      (inside, outside) = (wall - way, wall + way * 1.5)
      (air, rock) = (color_near(tab, inside.x, inside.y), color_near(tab, outside.x, outside.y))

      // Lamplight is orange, and the rock's edge is mauve.
      expect air.g > air.b and rock.g < rock.b
    }
  }
}
