// A player for the tests. It heads along a route, knows nothing of what's ahead, and
// gets out of trouble only in the ways that the page advises.
import ./advice
import ./cave { Cave }
import ./caver { Effort }
import ./hollow { Cellar, Hollow, House }
import ./trip { Trip }
import ./vector { Vector, toward }

pub const to_parlor: List<Text> = ["Badger Pot", "The Doormat", "The Letterbox", "Pancake Parlor"]

const to_piccadilly: List<Text> =
  to_parlor + ["The Coal Chute", "The Waiting Room", "The Deckchair", "Piccadilly"]

pub const to_grovel: List<Text> = to_piccadilly + ["The Long Grovel"]
pub const to_ballroom: List<Text> = to_grovel + ["The Plughole", "The Ballroom"]

pub fn way_to(cellar: Cellar) -> List<Text> {
  match cellar {
    :jam => to_piccadilly + ["Pickle Chimney"]
    :beer => to_grovel + ["The Corkscrew"]
    :railway => to_ballroom + ["The Branch Line"]
    :crypt => to_ballroom + ["The Mangle", "The Back Stairs"]
  }
}

pub fn passage_at(cave: Cave, place: Vector) -> Int {
  cave.stretches[cave.stretch_at(place) else panic("that's in the rock")].passage
}

// The passage that this one leads on from.
pub fn parent(cave: Cave, passage: Int) -> Int? {
  first = try cave.stretches.find_where(it => it.passage == passage)
  cave.stretches[try cave.stretch_before(first)].passage
}

// The names of the passages from the entrance to this one.
pub fn way_along(cave: Cave, passage: Int) -> List<Text> {
  (parent(cave, passage).map(it => way_along(cave, it)) else []) + [cave.names[passage]]
}

pub fn way_up(hollow: Hollow, cellar: Cellar) -> List<Text> {
  way_along(hollow.cave, passage_at(hollow.cave, house_of(hollow, cellar).hatch()))
}

pub fn house_of(hollow: Hollow, cellar: Cellar) -> House {
  hollow.houses.first_where(it => it.cellar == cellar) else panic("no such house")
}

// The middle of each passage, as far as where the next one branches from it.
pub fn line_along(hollow: Hollow, names: [Text]) -> List<Vector> {
  var line = List<Vector>()
  for name in names {
    passage = hollow.passages.first_where(it => it.name == name) else panic("no such passage")
    stations = passage.stations().map(station => station.center)
    if not line.is_empty() { line.truncate(nearest(line, stations[0])) }
    line.extend(stations)
  }

  line
}

fn nearest(line: [Vector], point: Vector) -> Int {
  List.filled_by(line.size, i => i).min_by(i => line[i].distance_to(point)) else panic("no line")
}

// The direction to go in, which is none at the end of the line.
pub fn way_on(line: [Vector], helmet: Vector) -> Vector? {
  next = try line[nearest(line, helmet)..].first_where(point => point.distance_to(helmet) > 32)
  (next - helmet).unit()
}

// A clumsy player steers `veer` degrees off the line, and so scrapes along one wall.
pub fn follow(edit trip: Trip, names: [Text], veer: F64 = 0.0, pace: F64 = 1.0) {
  line = line_along(trip.hollow, names)
  for _ in 0..15_000 {
    if trip.cellar() is not none { return }
    way = way_on(line, trip.caver.pose().helmet) else return
    trip.tick(:crawl(toward(way.degrees() + veer) * pace))
    match advice.tip(trip) {
      some(:snagged) => while trip.bag.snagged_on is not none { trip.tick(:back_out) }
      some(:trouble(:chest_too_thick)) => trip.toggle_breath()
      some(:trouble(:out_of_breath)) => back_out_for_breath(edit trip)
      some(:trouble(:held_at_corner)) => back_out_and_roll(edit trip)
      some(:too_tight) => return
      else => {}
    }
  }

  helmet = trip.caver.pose().helmet
  panic(
    "she's stuck in {trip.passage_name()}, at {helmet.x}, {helmet.y}: {trip.trouble()?.name else ""}"
  )
}

fn back_out_for_breath(edit trip: Trip) {
  while not trip.caver.has_room_to_roll() { trip.tick(:back_out) }
  spend(edit trip, 60, :rest)
}

fn back_out_and_roll(edit trip: Trip) {
  while not trip.caver.has_room_to_roll() { trip.tick(:back_out) }
  trip.start_roll()
  spend(edit trip, 80, :rest)
}

pub fn spend(edit trip: Trip, ticks: Int, effort: Effort) {
  for _ in 0..ticks { trip.tick(effort) }
}

pub fn in_jam_cellar() -> Trip {
  var trip = Trip(1)
  follow(edit trip, way_to(:jam))
  spend(edit trip, 240, :rest)
  trip
}
