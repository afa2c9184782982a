import ./pilot
import ./vector { toward, xy }
import ./caver

// A trip, and the files that it's kept in.
type Kept { trip: Trip, cutter: Cutter = Cutter {}, files: Map<Text, List<u8>> = Map() }

fn Kept.play(edit self, ticks: Int, effort: caver.Effort) {
  for _ in 0..ticks {
    @trip.tick(effort)
    @cutter.follow(@trip)
  }
}

// Returns how many bytes it wrote.
fn Kept.keep(edit self) -> Int {
  var size = 0
  while @cutter.next_piece(@trip, Set.of(@files.keys())) is some((key, contents)) {
    size += contents.size
    @files[key] = contents
  }

  head = @cutter.head(@trip, Clock.now()).written()
  @files[head_key] = head
  size + head.size
}

fn carried_on(files: Map<Text, List<u8>>) -> Trip? {
  head = try read_head(try files.get(head_key))
  head.carried_on(head.piece_keys().filter_map(key => files.get(key)))
}

// She has crept for nine seconds, which fills two pieces.
fn two_pieces_in() -> Kept {
  var kept = Kept { trip: Trip(1) }
  kept.play(540, :crawl(xy(0.4, 0)))
  _ = kept.keep()
  expect kept.files.size == 3
  kept
}

test "the files give the trip back, on either side of a piece's end" {
  var kept = Kept { trip: Trip(each(1, 36)) }
  for ticks in [0, 254, 1, 1] {
    kept.play(ticks, :crawl(xy(0.4, 0)))
    _ = kept.keep()
    expect carried_on(kept.files) == kept.trip
  }

  expect kept.trip.caver.trail.poses.size == 257
}

test "if she backs out and comes another way between two keepings, it's the new way that's kept" {
  set_time_limit(120s)
  var kept = two_pieces_in()
  kept.play(each(20, 100, 300), :back_out)
  kept.play(560, :crawl(toward(20) * 0.3))
  _ = kept.keep()
  expect kept.cutter.sums.size >= 2 and carried_on(kept.files) == kept.trip
}

test "a piece is written once, and again only if it has gone" {
  var kept = two_pieces_in()
  expect kept.cutter.next_piece(kept.trip, Set.of(kept.files.keys())) is none
  _ = kept.files.swap_remove(kept.files.keys()[each(0, 1)])
  expect carried_on(kept.files) is none
  _ = kept.keep()
  expect carried_on(kept.files) == kept.trip
}

test "a file that's cut short, or has any byte changed, isn't read" {
  set_time_limit(120s)
  var kept = two_pieces_in()
  key = kept.files.keys()[each(0..3)]
  whole = copy kept.files[key]
  for at in 0..whole.size by (if key == head_key { 1 } else { 97 }) {
    kept.files[key] = whole[..at]
    expect carried_on(kept.files) is none
    kept.files[key] = whole
    kept.files[key][at] ^= 1
    expect (at, carried_on(kept.files) is none) == (at, true)
  }
}

test "nonsense isn't read" (file: List<u8>) { expect read_head(file) is none }

test "a trip to a cellar comes back with its find and snapped root, and backs out to the entrance" {
  set_time_limit(240s)
  var kept = Kept { trip: Trip(1) }
  pilot.follow(edit kept.trip, pilot.to_parlor + ["The Belfry"])
  while kept.trip.passage_name() != "The Letterbox" { kept.play(1, :back_out) }
  kept.trip.toggle_breath()
  pilot.follow(edit kept.trip, pilot.way_to(:jam))
  _ = kept.keep()
  kept.play(60, :rest)

  // The whole trail would take some 200 KB.
  expect kept.keep() < 50_000
  var trip = carried_on(kept.files) else panic("it was refused")
  expect trip == kept.trip and trip.cellar() == :jam
  expect trip.finds == [:bats] and trip.bag.snapped_roots.size == 1
  pilot.spend(edit trip, 30 * 60, :back_out)
  expect trip.caver.trail.poses == [trip.hollow.start]
}
