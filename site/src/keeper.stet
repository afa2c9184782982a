// Keeps the trip in the browser, so that she can carry on after a reload. It goes among the
// browser's files, since a long trail would fill the small storage that the logbook is in.
import ./game
import ./rules/caves { CaveNumber }
import ./rules/keepsake { Cutter, Head, head_key }
import ./rules/trip { Trip }

// This is none unless a trip is under way in this tab.
var begun_at: Moment? = none
var cutter = Cutter {}

pub fn begin(take pieces: Cutter) { (@begun_at, @cutter) = (Clock.now(), pieces) }

pub fn follow_tick() { @cutter.follow(game.trip) }

task keep_up {
  run while @begun_at is not none
  restart on @begun_at

  loop {
    _ = await keep()

    // A phone may freeze the page as soon as it's hidden.
    await race(() => await sleep(1s), () => await Window.wait_for(["visibilitychange"]))
  }
}

// She plays on during each wait, so the pieces and the head are cut from the trip as it is by then.
fn keep() -> Bool {
  files = await list() else return false
  var stored = Set.of(files.keys())
  while @cutter.next_piece(game.trip, stored) is some((key, contents)) {
    if not await write(key, contents) { return false }
    stored.add(key)
  }

  head = @cutter.head(game.trip, Clock.now())
  if not await write(head_key, head.written()) { return false }
  wanted = Set.of(head.piece_keys() + [head_key])
  for key in stored {
    if not wanted.has(key) { _ = await Storage.set_file(key, none) }
  }

  true
}

fn write(key: Str, contents: [u8]) -> Bool {
  await Storage.set_file(key, Files.from_bytes("trip", "application/octet-stream", contents))
}

fn list() -> Map<Text, File>? { Map.of(try await Storage.files(keepsake.folder), it => it) }

fn head_in(files: Map<Text, File>) -> Head? {
  keepsake.read_head(try await Files.read_bytes(try files.get(head_key)))
}

fn pieces_in(files: Map<Text, File>, head: Head) -> List<List<u8>>? {
  var pieces = List<List<u8>>()
  for key in head.piece_keys() { pieces.push(try await Files.read_bytes(try files.get(key))) }
  pieces
}

pub fn kept_cave() -> CaveNumber? { (try await head_in(try await list())).trip.number }

pub fn kept_trip() -> (Trip, Cutter)? {
  files = try await list()
  head = try await head_in(files)
  (try head.carried_on(try await pieces_in(files, head)), Cutter { sums: head.sums })
}

pub fn drop() {
  @begun_at = none
  _ = await Storage.set_file(head_key, none)
  for key, _ in await list() else Map() { _ = await Storage.set_file(key, none) }
}
