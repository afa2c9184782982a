import ./body { Side }
import ./caves
import ./hollow { Hollow }
import ./pilot
import ./steering
import ./trail { Trail }
import ./vector { toward, turn_between, xy }

// Her try at a corner. It leaves out her lamp, which would take most of the time.
type Approach { passages: List<Passage>, caver: Caver, attempt: Attempt? = none }

fn Approach.steer(edit self, way: Vector) -> Effort {
  effort = steering.along(@caver.pose(), way)
  @caver.tick(effort)
  @attempt = attempt_after(@attempt, @passages, @caver, effort)
  effort
}

fn Approach.is_held(self) -> Bool { @attempt?.is_held else false }

// These go by the passages' shapes: a corner is where one that's 38 cm wide turns square.
fn corners_of(hollow: Hollow) -> List<Corner> {
  var found = List<Corner>()
  for passage in hollow.passages {
    discs = passage.waypoints.map(it => it.disc)
    for i in 1..discs.size - 1 {
      tip = discs[i].center
      (way_in, way_out) = ((tip - discs[i - 1].center).unit(), (discs[i + 1].center - tip).unit())
      if discs[i].radius == 19 and way_in.dot(way_out).abs() < 0.01 {
        found.push(Corner { tip, way_in, way_out })
      }
    }
  }

  found
}

// She lies straight, as far short of the corner as she fits, up to 60 cm.
fn short_of(corner: Corner, hollow: Hollow, is_right_way_up: Bool) -> Approach {
  heading = corner.way_in.degrees()
  turns_right = turn_between(heading, corner.way_out.degrees()) > 0
  belly: Side = if turns_right == is_right_way_up { :right } else { :left }
  poses = List.filled_by(13, i => Pose {
    helmet: corner.tip - corner.way_in * F64(60 - 5 * i),
    heading,
    belly,
  })

  trail = poses.filter_map(it => Trail.starting_at(hollow.cave, it)).first() else panic("no room")
  Approach { passages: hollow.passages, caver: Caver(trail) }
}

// Crawls straight on until her helmet is nearly at the tip. Nothing has held her yet.
fn arrived_at(corner: Corner, hollow: Hollow, is_right_way_up: Bool) -> Approach {
  var approach = short_of(corner, hollow, is_right_way_up)
  while (corner.tip - approach.caver.pose().helmet).dot(corner.way_in) > 10 {
    _ = approach.steer(corner.way_in)
    expect not approach.is_held()
  }

  approach
}

// Steers her for four seconds, or until that takes her away from the corner. If she has been
// pressing on, she's told within three seconds of arriving, and from then on.
fn expect_told(corner: Corner, arrived: Approach, way: fn(Int, Vector) -> Vector) {
  var approach = copy arrived, was_told = false, recent_presses = 0
  for tick in 0..240 {
    wanted = way(tick, approach.caver.pose().helmet)
    effort = approach.steer(wanted)
    if approach.caver.pose().helmet.distance_to(corner.tip) > 65 { return }
    is_pressing_on =
      effort is :crawl(_) or (effort is not :back_out and wanted.dot(corner.way_out) > 0.01)
    if is_pressing_on and tick >= 120 { recent_presses += 1 }
    if was_told or (tick >= 179 and recent_presses >= 30) {
      expect (corner.tip, tick, approach.is_held()) == (corner.tip, tick, true)
    }

    was_told = approach.is_held()
  }
}

test "at every corner, switching between two arrow keys every half second gets the tip" {
  set_time_limit(10m)
  hollow = caves.numbered(each(1..=50))
  expect not corners_of(hollow).is_empty()
  for corner in corners_of(hollow) {
    arrived = arrived_at(corner, hollow, false)
    keys = List.filled_by(8, i => toward(F64(i) * 45))
    onward = keys.filter(it => it.dot(corner.way_in + corner.way_out) > 0)
    for i, first in onward {
      for second in onward[..i] {
        expect_told(corner, arrived, (tick, _) => if tick / 30 % 2 == 0 { first } else { second })
      }
    }
  }
}

test "at every corner, steering toward the way out gets the tip, unless it backs her out" {
  set_time_limit(10m)
  hollow = caves.numbered(each(1..=50))
  for corner in corners_of(hollow) {
    arrived = arrived_at(corner, hollow, false)
    for way in List.filled_by(24, i => toward(F64(i) * 15)) {
      if way.dot(corner.way_out) > 0.01 { expect_told(corner, arrived, (_, _) => way) }
    }
  }
}

test "at every corner, a pointer that's led 32 cm ahead gets the tip, however it wavers" {
  set_time_limit(10m)
  hollow = caves.numbered(each(1..=50))
  for corner in corners_of(hollow) {
    passage = pilot.passage_at(hollow.cave, corner.tip)
    line = hollow.passages[passage].stations().map(it => it.center)
    var approach = short_of(corner, hollow, false), way = corner.way_in

    // As in the page's tests, it's moved every 400 ms, by her place to the nearest 10 cm. She has
    // a second to get there, and three more to be told.
    for tick in 0..240 {
      helmet = approach.caver.pose().helmet / 10
      if tick % 24 == 0 {
        way = pilot.way_on(line, xy(helmet.x.round(), helmet.y.round()) * 10) else panic("through")
      }

      _ = approach.steer(way)
    }

    expect (corner.tip, approach.is_held()) == (corner.tip, true)
  }
}

test "however she's steered, she's told to roll only if she's the wrong way up" (
  number: caves.CaveNumber,
  choice: u8,
  turns: [u8; 16],
) {
  set_time_limit(10m)
  hollow = caves.numbered(number)
  corners = corners_of(hollow)
  corner = corners[Int(choice) % corners.size]
  ways = turns.map(it => toward(corner.way_in.degrees() + F64(Int(it) * 47 % 240 - 120)))
  expect_told(corner, arrived_at(corner, hollow, false), (tick, _) => ways[tick / 15])

  var approach = arrived_at(corner, hollow, true)
  for tick in 0..240 {
    _ = approach.steer(ways[tick / 15])
    expect not approach.is_held()
  }
}

test "she isn't told while she's resting short of a corner, or creeping up to it" {
  hollow = caves.numbered(36)
  corner = each(corners_of(hollow))
  var approach = short_of(corner, hollow, false)
  for tick in 0..600 {
    _ = approach.steer(corner.way_in * (if tick < 240 { 0.0 } else { 0.12 }))
    expect not approach.is_held()
  }
}

test "a corner that she comes to from its far side turns the other way" {
  hollow = caves.numbered(36)
  (ahead, is_right_way_up) = (each(corners_of(hollow)), each(true, false))
  corner = Corner { tip: ahead.tip, way_in: -ahead.way_out, way_out: -ahead.way_in }
  var approach = arrived_at(corner, hollow, is_right_way_up)
  for _ in 0..150 { _ = approach.steer(corner.way_out) }
  is_through = approach.caver.pose().helmet.distance_to(corner.tip) > 80
  expect (is_through, approach.is_held()) == (is_right_way_up, not is_right_way_up)
}
