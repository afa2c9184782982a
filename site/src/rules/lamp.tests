import ./badger
import ./fixtures { along_rays, tube }
import ./survey { Survey }
import ./vector { xy }

// A lamp in the middle of a stretch, or with her helmet against one of its walls.
fn lamp_in(stretch: cave.Stretch, side: F64, aim: F64) -> Lamp {
  slack = min(stretch.from.radius, stretch.to.radius) - 11.5
  Lamp { position: stretch.middle() + stretch.direction().quarter_turn() * side * slack, aim }
}

// One in every stretch, with all sorts of aims.
fn lamps_all_through(cave: Cave) -> List<Lamp> {
  List.filled_by(cave.stretches.size, i => lamp_in(cave.stretches[i], F64(i % 3 - 1), F64(i) * 47))
}

// How far a point is inside a polygon's edge. It's negative outside.
fn depth_in(corners: [Vector], point: Vector) -> F64 {
  var is_inside = false, nearest = F64.infinity()
  for i, from in corners {
    edge = corners[(i + 1) % corners.size] - from
    offset = point - from
    if (offset.y < 0) != (offset.y < edge.y) and offset.x < edge.x * offset.y / edge.y {
      is_inside = not is_inside
    }

    nearest =
      min(nearest, offset.distance_to(edge * (offset.dot(edge) / edge.dot(edge)).clamp(0, 1)))
  }

  if is_inside { nearest } else { -nearest }
}

// The least room on a straight line, tried every centimeter.
fn clearance(cave: Cave, from: Vector, to: Vector) -> F64 {
  steps = from.distance_to(to).to_int_clamped() + 1
  List.filled_by(steps + 1, i => cave.room_at(from.blend(to, F64(i) / F64(steps)))).min() else 0.0
}

fn room_in(stretch: cave.Stretch, place: Vector) -> F64 { stretch.air_around(place).room_at(place) }

test "in open air, it paints and finds things to 250 cm ahead, and fades to 80 at the sides and behind" {
  (turn, range) = each((0.0, 250.0), (27.0, 250.0), (44.0, 165.0), (60.0, 80.0), (177.0, 80.0))
  (cave, lamp) = (tube(600), Lamp { position: xy(100, 0), aim: 730 })
  way = toward(10 + turn * each(-1.0, 1.0))
  (lit, dark) = (lamp.position + way * (range - 1), lamp.position + way * (range + 1))
  expect lamp.reaches(cave, lit) and depth_in(lamp.outline(cave), lit) > 0
  expect not lamp.reaches(cave, dark) and depth_in(lamp.outline(cave), dark) < 0
}

test "all through the cave, it reaches what's in range and in plain sight, and nothing behind rock" {
  set_time_limit(240s)
  cave = badger.cave()
  for lamp in lamps_all_through(cave) {
    for stretch in cave.stretches {
      offset = stretch.middle() - lamp.position
      is_in_range = offset.length() <= lamp.range_toward(offset.degrees())
      if lamp.reaches(cave, stretch.middle()) {
        expect is_in_range and clearance(cave, lamp.position, stretch.middle()) >= 0
      } else {
        // Light stops 2 mm from rock, and the nearest place that's tried may be 5 mm from there.
        expect not is_in_range or clearance(cave, lamp.position, stretch.middle()) < 0.7
      }
    }
  }
}

// The beam's rays are 6.6 cm apart at its end, so a shadow's edge can be painted that far out.
test "all through the cave, it finds things just where it's painted, but for the edge of a shadow" {
  set_time_limit(240s)
  cave = badger.cave()
  var reached = 0, disputed = 0
  for lamp in lamps_all_through(cave) {
    outline = lamp.outline(cave)
    for stretch in cave.stretches.filter(it => it.middle().distance_to(lamp.position) < 300) {
      depth = depth_in(outline, stretch.middle())
      is_reached = lamp.reaches(cave, stretch.middle())
      expect is_reached == (depth > 0) or depth.abs() < 6.6
      if is_reached { reached += 1 }
      if is_reached != (depth > 0) { disputed += 1 }
    }
  }

  expect disputed * 100 < reached
}

test "all through the cave, the survey draws all the air that's painted lit, and none that's all dark" {
  set_time_limit(240s)
  cave = badger.cave()
  for lamp in lamps_all_through(cave) {
    var seen = Survey()
    seen.record(cave, lamp)
    (listed, drawn) = (seen.stretches(cave), seen.air(cave))
    lit = along_rays(lamp, cave, 3)
    expect lit.first_where(place => drawn.all(it => room_in(it, place) < 0)) == none
    expect listed.first_where(it => lit.all(place => room_in(it, place) < 0)) == none
  }
}
