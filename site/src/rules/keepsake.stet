// A kept trip, as files. Her trail gains up to 60 poses a second, so most of it goes in pieces that
// are each written once. The head has the rest of the trip, and names its pieces by their
// checksums. So writing it last changes one whole trip for another.
import bytes { Bytes }
import crc { crc32 }
import ./body { Pose }
import ./trip { KeptTrip, Trip }

pub const folder = "trip/"
pub const head_key = "trip/head"

const poses_a_piece = 256

data Piece { poses: List<Pose> }
Piece is Bytes

pub data Head { played_at: Moment, trip: KeptTrip, sums: List<u32>, last_poses: List<Pose> }
Head is Bytes

// Damage that could still be read might otherwise put a false time in the logbook.
data Checked { sum: u32, contents: List<u8> }
Checked is Bytes

fn piece_key(index: Int, sum: u32) -> Text { "{folder}{index}-{sum}" }

pub fn Head.piece_keys(self) -> List<Text> {
  List.filled_by(@sums.size, i => piece_key(i, @sums[i]))
}

pub fn Head.written(self) -> List<u8> {
  claim if read_head(result) returns again { identical(again, some(self)) }

  proof maps_go_by_entries()
  contents = bytes.encode(self)
  bytes.encode(Checked { sum: crc32(0, contents), contents })
}

pub fn read_head(file: [u8]) -> Head? {
  checked = try bytes.try_decode<Checked>(file)
  if crc32(0, checked.contents) != checked.sum { return none }
  bytes.try_decode<Head>(checked.contents)
}

// Whether these are the files that its keys name, as they were written.
pub fn Head.owns(self, pieces: [List<u8>]) -> Bool { pieces.map(it => crc32(0, it)) == @sums }

pub fn Head.carried_on(self, pieces: [List<u8>]) -> Trip? {
  // Whatever the pieces hold, she gets the cave, survey and time that the head has.
  claim if result is some(trip) { identical(trip.kept(), @trip) }

  if not @owns(pieces) { return none }
  var poses = List<Pose>()
  for piece in pieces { poses.extend((try bytes.try_decode<Piece>(piece)).poses) }
  @trip.carried_on(poses + @last_poses)
}

// Cuts a trail into pieces as it grows. It has the checksums of those that it has cut so far.
pub data Cutter { sums: List<u32> = [] }

// This has to see the trip after every tick, to forget each piece that she backs into.
pub fn Cutter.follow(edit self, trip: Trip) { @sums.truncate(piece_count(trip)) }

fn piece_count(trip: Trip) -> Int { trip.caver.trail.poses.size / poses_a_piece }

// The key and contents of the first piece that's new, or isn't among the stored keys.
pub fn Cutter.next_piece(edit self, trip: Trip, stored: Set<Text>) -> (Text, List<u8>)? {
  for i in 0..piece_count(trip) {
    if i < @sums.size and stored.has(piece_key(i, @sums[i])) { continue }
    poses = trip.caver.trail.poses[i * poses_a_piece..(i + 1) * poses_a_piece]
    contents = bytes.encode(Piece { poses })
    if i == @sums.size { @sums.push(crc32(0, contents)) }
    return (piece_key(i, @sums[i]), contents)
  }

  none
}

pub fn Cutter.head(self, trip: Trip, played_at: Moment) -> Head {
  Head {
    played_at,
    trip: trip.kept(),
    sums: @sums,
    last_poses: trip.caver.trail.poses[@sums.size * poses_a_piece..],
  }
}
