import ./passage { elbow, via }

// A tube 40 wide, which runs east along y = 0 and then turns up at x = 200.
fn bent_tube() -> Cave {
  Cave([
    Passage { name: "Tube", waypoints: [via(0, 0, 40), elbow(200, 0, 40), via(200, -200, 40)] },
  ])
}

test "a disc fits until it touches the wall" {
  cave = bent_tube()
  expect cave.holds(Disc { center: xy(90, 5), radius: 14.9 })
  expect not cave.holds(Disc { center: xy(90, 5), radius: 15.1 })
  expect not cave.holds(Disc { center: xy(90, -100), radius: 1 })
}

test "light stops at the rock, and doesn't go round a corner" {
  cave = bent_tube()
  expect cave.sight(xy(50, 0), xy(0, 1), 500).is_near(20, 0.3)
  expect cave.sight(xy(50, 0), xy(1, 0), 100) == 100
  expect 160 < cave.sight(xy(50, 0), xy(1, 0), 500) < 170
}

test "a disc in the wall is nudged straight out" {
  moved = bent_tube().nudge_clear(Disc { center: xy(90, 24), radius: 5 }) else panic("no air")
  expect moved.distance_to(xy(90, 15)) < 0.001
}

test "the grid finds as much room as a search of every stretch" (x: u8, y: u8) {
  cave = bent_tube()
  point = xy(F64(x) - 25, 30 - F64(y))
  room = cave.stretches.map(stretch => stretch.air_around(point).room_at(point)).max() else 0.0
  expect if room > -search_depth { cave.room_at(point) == room } else { cave.room_at(point) < 0 }
}

test "no disc of a flaring stretch has more room than the one that's chosen" (x: i8, y: i8) {
  stretch = Stretch { passage: 0, from: via(0, 0, 20).disc, to: via(40, 10, 70).disc }
  point = xy(F64(x), F64(y))
  room = stretch.air_around(point).room_at(point)
  for i in 0..=50 {
    expect stretch.from.blend(stretch.to, F64(i) / 50).room_at(point) <= room + 1e-9
  }
}
