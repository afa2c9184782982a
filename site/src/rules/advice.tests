// A pilot who does what the tips say goes all through each cave.
import ./caves
import ./hollow { Cellar }
import ./pilot { follow, spend }
import ./survey
import ./vector { toward }

// A trip to the end of each way that goes on from this passage. She's near its start. The trips
// are copied where they part, which is the same as making each from the entrance.
fn trips_through(passage: Int, trip: Trip, veer: F64) -> List<Trip> {
  cave = trip.cave()
  onward = List.filled_by(cave.names.size, i => i).filter(it => pilot.parent(cave, it) == passage)
  var at_end = copy trip
  follow(edit at_end, pilot.way_along(cave, passage), veer: veer)
  further = onward.flat_map(
    next => trips_through(next, if cave.side_passages.has(next) { trip } else { at_end }, veer)
  )

  if onward.all(next => cave.side_passages.has(next)) { further + [at_end] } else { further }
}

fn expect_all_within_reach(fresh: Trip, veer: F64) {
  trips = trips_through(0, fresh, veer)
  expect trips.size == 9
  for cellar in Cellar.all {
    var trip =
      copy trips.first_where(it => it.cellar() == cellar) else panic("she missed {cellar.name}")
    expect trip.finds.is_empty()
    if veer == 0 { expect not trip.bag.snapped_roots.is_empty() }
    expect_no_gap_in_survey(trip)
    spend(edit trip, 150, :rest)
    expect trip.is_facing_owner()
      and trip.caver.pose().twist == 0
      and trip.caver.pose().helmet.y < 190
  }

  for spot in fresh.hollow.spots { expect trips.count(it => it.finds == [spot.find]) == 1 }
  expect_stopped_by_slot(trips.first_where(it => tip(it) == :too_tight) else panic("no slot"))
}

// A gap would leave a "?" where she has already been.
fn expect_no_gap_in_survey(trip: Trip) {
  (cave, route) = (trip.cave(), trip.route())
  unlit = List.filled_by(cave.stretches.size, i => i).filter(i => not trip.survey.lit.has(i))
  for middle in unlit.map(i => cave.stretches[i].middle()).filter(it => it.y > 250) {
    expect (middle, route.any(it => it.distance_to(middle) < 15)) == (middle, false)
  }
}

fn expect_stopped_by_slot(take arrived: Trip) {
  var trip = arrived
  (cave, slot) = (trip.cave(), trip.hollow.slot else panic("no slot"))
  passage = pilot.passage_at(cave, slot)
  beyond = cave.stretches.last_where(it => it.passage == passage) else panic("no air")
  for tick in 0..420 {
    if tick == 90 { trip.toggle_breath() }
    trip.tick(:crawl(toward(beyond.direction().degrees() + F64(tick / 30 % 3 - 1) * 25)))
    expect tip(trip) == :too_tight
    expect (slot - trip.caver.pose().helmet).dot(beyond.direction()) > 10
  }

  // Her light has gone through to the very end.
  entry = trip.survey.entries(cave).first_where(it => it.passage == passage) else panic("unlisted")
  expect entry.stretches.last() == beyond and 16 <= (entry.squeeze.map(survey.width) else 0) <= 20

  var caver = copy trip.caver
  for _ in 0..60 * 60 { caver.tick(:back_out) }
  expect caver.trail.poses == [trip.hollow.start]
}

test "in caves 2 to 25, the tips take her to each cellar and find, and turn her back at the slot" {
  set_time_limit(20m)
  expect_all_within_reach(Trip(each(2..=25)), 0)
}

test "in the sporting caves, the tips take her to each cellar and find, and turn her back at the slot" {
  set_time_limit(20m)
  expect_all_within_reach(Trip(each(26..=50)), 0)
}

test "a player who scrapes along one wall of a dug cave still gets everywhere" {
  set_time_limit(20m)
  expect_all_within_reach(Trip(each(2, 26, 50)), each(-25.0, 25.0))
}

test "the slot's tip can't show in another passage" {
  hollow = caves.numbered(each(2..=50))
  slot = hollow.slot else panic("no slot")
  near = hollow.cave.air.filter(it => it.room_at(slot) > -slot_reach)
  expect near.all(it => it.passage == pilot.passage_at(hollow.cave, slot))
}
