// These go by each cave's shape, and not by how it was dug.
import ./fixtures { tape_across }
import ./pilot { line_along, way_along, way_up }
import ./survey
import ./vector { Disc }
import ./plan

fn dug_caves() -> List<Hollow> { List.filled_by(49, i => numbered(i + 2)) }

fn parents(hollow: Hollow) -> List<Int?> {
  List.filled_by(hollow.passages.size, i => pilot.parent(hollow.cave, i))
}

fn is_dead_end(hollow: Hollow, passage: Int) -> Bool {
  hollow.cave.side_passages.has(passage)
    and not parents(hollow).has(passage)
    and hollow.passages[passage].waypoints.all(it => it.disc.center.y > 250)
}

// What's along a line through the cave, in order. It says "left" or "right" for a corner.
fn obstacles_along(hollow: Hollow, line: [Vector]) -> List<Text> {
  var met = List<Text>()
  for i in 1..line.size - 4 {
    (from, to) = (line[i - 1], line[i])
    if hollow.cave.room_at(from) >= 14.5 and hollow.cave.room_at(to) < 14.5 { met.push("squeeze") }
    if hollow.roots.any(
      root => line.min_by(it => it.distance_to(root)) == to and to.distance_to(root) < 20
    ) {
      met.push("root")
    }

    // A corner is where the passage is 38 cm wide, and turns square within 40 cm.
    turn = vector.turn_between(
      (to - from).degrees(),
      (line[min(i + 5, line.size - 1)] - line[i + 4]).degrees(),
    )
    if turn.abs() > 89 and hollow.cave.room_at(to).is_near(19, 0.5) {
      met.push(if turn > 0 { "right" } else { "left" })
    }
  }

  met
}

fn obstacles_before(hollow: Hollow, cellar: Cellar) -> List<Text> {
  obstacles_along(hollow, line_along(hollow, way_up(hollow, cellar)))
}

test "cave 1 is Badger Pot, and has the obstacles that it was laid out with" {
  expect numbered(1).passages == badger.lay_out().passages
  expect obstacles_before(numbered(1), :crypt)
    == ["squeeze", "root", "left", "root", "right", "squeeze", "left", "right", "root"]
}

test "each cave has 14 to 26 passages with different names, four cellars and four finds" {
  hollow = numbered(each(2..=50))
  expect 14 <= hollow.passages.size <= 26 and Set.of(hollow.cave.names).size == hollow.passages.size
  expect hollow.houses.map(it => it.cellar).sorted_by(it => Int(it)) == Cellar.all.list()
  expect hollow.spots.map(it => it.find).sorted_by(it => Int(it)) == Find.all.list()

  // Each find, and the slot, is in a dead end of its own.
  places = hollow.spots.map(it => it.position) + [hollow.slot else panic("it has no slot")]
  homes = places.map(place => pilot.passage_at(hollow.cave, place))
  expect Set.of(homes).size == 5 and homes.all(home => is_dead_end(hollow, home))
}

test "the way to each cellar has its obstacles, and more of them from cave 26 on" {
  set_time_limit(120s)
  number = each(2..=50)
  hollow = numbered(number)
  for cellar in Cellar.all {
    met = obstacles_before(hollow, cellar)
    expect met.has("squeeze") and met.has("root") and (met.has("left") or met.has("right"))
    if number >= 26 {
      expect met.count(it => it == "squeeze") >= 2 and met.has("left") and met.has("right")
    }
  }
}

expect not is_sporting(1) and not is_sporting(25) and is_sporting(26) and is_sporting(50)

test "each squeeze has a mark that agrees with a tape, and only the slot's is under 25 cm" {
  set_time_limit(120s)
  hollow = numbered(each(2..=50))
  cave = hollow.cave
  slot = pilot.passage_at(cave, hollow.slot else panic("it has no slot"))
  for passage in 0..cave.names.size {
    narrowings =
      cave.air.count(it => it.passage == passage and it.from.radius >= 15 and it.to.radius < 15)
    squeeze = survey.squeeze_in(cave.stretches, passage) else {
      expect narrowings == 0 and passage != slot
      continue
    }

    width = tape_across(cave, squeeze)
    expect narrowings == 1 and width == survey.width(squeeze)
    expect if passage == slot { 16 <= width <= 20 } else { 25 <= width <= 27 }
  }
}

// A station, and the way to it. That has each passage, and how far she has come as she leaves it.
data Station { disc: Disc, way: List<(Int, F64)> }

fn stations_of(hollow: Hollow) -> List<Station> {
  var all = List<Station>()
  for index, passage in hollow.passages {
    discs = passage.stations()
    var way: List<(Int, F64)> = all
        .filter(it => it.way.last()?.0 == pilot.parent(hollow.cave, index))
        .min_by(it => it.disc.center.distance_to(discs[0].center))?.way
      else []
    way.push((index, way.last()?.1 else 0.0))
    for i, disc in discs {
      way[way.size - 1].1 += disc.center.distance_to(discs[max(i - 1, 0)].center)
      all.push(Station { disc, way })
    }
  }

  all
}

fn crawl_between(first: Station, second: Station) -> F64 {
  var shared = 0.0
  for i in 0..min(first.way.size, second.way.size) {
    if first.way[i].0 == second.way[i].0 { shared = min(first.way[i].1, second.way[i].1) }
  }

  first.way[first.way.size - 1].1 + second.way[second.way.size - 1].1 - 2 * shared
}

// Stations are up to 22 cm apart, so this asks for 25 cm between those.
test "there's 20 cm of rock between any two places, unless one is just round a corner from the other" {
  set_time_limit(240s)
  all = stations_of(numbered(each(2..=50)))
  for i, first in all {
    for second in all[..i] {
      reach = first.disc.radius + second.disc.radius + 25
      if first.disc.center.distance_to(second.disc.center) >= reach { continue }
      expect (first.disc, crawl_between(first, second) < 1.5 * reach) == (first.disc, true)
    }
  }
}

test "only its shaft comes near a cellar, only the entrance nears the street, and houses are apart" {
  set_time_limit(120s)
  hollow = numbered(each(2..=50))
  for house in hollow.houses {
    // A cellar is painted from 145 cm west of its hatch to 265 east, and its roof is 470 wide.
    room = plan.Frame { corner: xy(house.hatch_x - 145, 0), size: xy(410, 262) }
    near = hollow.cave.air.filter(it => it.to.room_at(room.nearest_to(it.to.center)) > -20)
    expect not near.is_empty() and near.all(it => it.passage == near[0].passage)
    expect near.all(it => it.to.center.x.is_near(house.hatch_x, 0.001))
    expect near.all(it => it.to.center.y < 240 or it.to.radius < 24.5)
    expect hollow.houses.count(other => other.hatch_x.is_near(house.hatch_x, 470)) == 1
  }

  expect hollow.cave.air.all(it => it.passage == 0 or it.to.center.y - it.to.radius > 20)
  expect hollow.cave.room_at(xy(0, 0.1)) > 0
}

test "each passage starts at the end of another, or else at the wall of a chamber" {
  set_time_limit(240s)
  hollow = numbered(each(2..=50))
  cave = hollow.cave
  for index in 1..cave.names.size {
    parent = pilot.parent(cave, index) else panic("{cave.names[index]} is cut off")
    start = cave.stretches.first_where(it => it.passage == index)?.from.center else panic("no air")
    if not cave.side_passages.has(index) {
      expect hollow.passages[parent].ends_at(start)
      continue
    }

    chamber = cave.air.filter(it => it.passage == parent and it.middle().distance_to(start) < 200)
    expect (chamber.map(it => it.room_at(start)).max() else 1.0).is_near(0, 0.001)
    for i in 0..21 * 21 {
      place = start + xy(F64(i % 21) - 10.1, F64(i / 21) - 10.1) * 4
      if cave.room_at(place) < 0 { continue }
      is_in_chamber = chamber.any(it => it.room_at(place) >= 0)
      expect pilot.passage_at(cave, place) == (if is_in_chamber { parent } else { index })
    }
  }
}

test "no two caves have the same entrance, course or obstacles, and neighbors' streets differ" {
  set_time_limit(240s)
  all = [numbered(1)] + dug_caves()
  streets = all.map(it => it.houses.sorted_by(house => house.hatch_x).map(house => house.cellar))
  expect Set.of(streets).size == 24 and 49.all_below(i => streets[i] != streets[i + 1])
  expect Set.of(all.map(it => it.cave.names[0])).size == 50

  // These are in order along the street, so that it doesn't matter who lives where.
  ways = all.map(it => it.houses.map(house => obstacles_before(it, house.cellar)).sorted())
  expect Set.of(ways).size == 50
  for i, hollow in all {
    expect (i + 1, is_new_ground(hollow, all[..i])) == (i + 1, true)
  }
}

// Whether two thirds of it is where each of the others has rock.
fn is_new_ground(hollow: Hollow, others: [Hollow]) -> Bool {
  air = hollow.cave.air.filter(it => it.passage > 0)
  others.all(other => air.count(it => other.cave.room_at(it.middle()) > 0) * 3 < air.size)
}

// This changes if any digit of the cave does.
fn fingerprint(hollow: Hollow) -> Int {
  places = hollow.spots.map(it => it.position) + hollow.roots + [hollow.start.helmet]
  words = hollow.cave.names
    + hollow.cave.air.map(it => "{it.to.center.x} {it.to.center.y} {it.to.radius}")
    + hollow.houses.map(it => "{it.cellar.name} {it.hatch_x}")
    + hollow.spots.map(it => it.find.name)
    + places.map(it => "{it.x} {it.y}")
  var sum = 0
  for byte in words.join(" ").bytes { sum = (sum * 31 + byte) % 99_991 }
  sum
}

// People's best times, and the links that they've shared, rely on these.
const fingerprints: List<Int> = [
  96255, 36184, 81847, 90823, 4727, 8413, 13007, 9507, 87256, 87989, 97456, 6285, 29425, 24661,
  5892, 33967, 77497, 5674, 79643, 75223, 71170, 25996, 90554, 1916, 77779, 4210, 19648, 67297,
  94261, 91763, 51613, 949, 21250, 45771, 8107, 41865, 58996, 31110, 61879, 74376, 65974, 39508,
  34096, 67799, 72889, 8715, 19111, 69261, 13342, 88449,
]

test "each number gives the cave that it always has" {
  set_time_limit(120s)
  number = each(1..=50)
  expect fingerprint(numbered(number)) == fingerprints[number - 1]
}
