// Keeps the trip in the browser, so that she can carry on after a reload. It goes among the
// browser's files, since a long trail would fill the small storage that the logbook is in.
import widgets/toasts
import ./game
import ./rules/caves { CaveNumber }
import ./rules/keepsake { Cutter, Head, head_key }
import ./rules/trip { Trip }

// This is none unless a trip is under way in this tab.
var begun_at: Moment? = none
var cutter = Cutter {}

// When the player last did something to this tab's trip, and whether that has yet to be kept.
var played_at = Clock.now()
var has_news = false
var has_warned = false

pub fn begin(take pieces: Cutter) {
  (@begun_at, @cutter) = (Clock.now(), pieces)
  note_play()
}

pub fn note_play() { (@played_at, @has_news) = (Clock.now(), true) }

pub fn follow_tick() { @cutter.follow(game.trip) }

task keep_up {
  run while @begun_at is not none
  restart on @begun_at

  loop {
    if not await keep() and not @has_warned {
      @has_warned = true
      toasts.show("This browser won't keep the trip, so a reload will lose it.", kind: :warning)
    }

    // A phone may freeze the page as soon as it's hidden.
    await race(() => await sleep(1s), () => await Window.wait_for(["visibilitychange"]))
  }
}

// Returns false if the browser refused. It goes by what's stored now, and not by what this tab last
// wrote, so it also mends what two tabs may leave if they write at once.
fn keep() -> Bool {
  files = await list() else return false
  earlier = await head_in(files)
  if not is_played_last(earlier) {
    @has_news = false
    return true
  }

  // She plays on during each wait, so the pieces and the head are cut from the trip as it is by
  // then.
  var stored = Set.of(files.keys())
  while @cutter.next_piece(game.trip, stored) is some((key, contents)) {
    if not await write(key, contents) { return false }
    stored.add(key)
  }

  head = @cutter.head(game.trip, @played_at)
  if head != earlier and not await write(head_key, head.written()) { return false }
  @has_news = @played_at != head.played_at
  wanted = Set.of(head.piece_keys() + [head_key])
  for key in stored {
    if not wanted.has(key) { _ = await Storage.set_file(key, none) }
  }

  true
}

// If nothing is kept, another tab may have dropped it, and a tab that's left open mustn't undo
// that.
fn is_played_last(kept: Head?) -> Bool {
  kept.map(head => head.gives_way_to(@played_at, Clock.now())) else @has_news
}

fn write(key: Str, contents: [u8]) -> Bool {
  await Storage.set_file(key, Files.from_bytes("trip", "application/octet-stream", contents))
}

// A browser that never answers counts as refusing, or it would keep her from going underground.
fn list() -> Map<Text, File>? {
  files = await race(
    () => await Storage.files(keepsake.folder),
    () => {
      await sleep(5s)
      none
    },
  )

  Map.of(try files, it => it)
}

fn head_in(files: Map<Text, File>) -> Head? {
  keepsake.read_head(try await Files.read_bytes(try files.get(head_key)))
}

fn pieces_in(files: Map<Text, File>, head: Head) -> List<List<u8>>? {
  var pieces = List<List<u8>>()
  for key in head.piece_keys() { pieces.push(try await Files.read_bytes(try files.get(key))) }
  pieces
}

pub fn kept_cave() -> CaveNumber? { (try await head_in(try await list())).trip.number }

// This finds damage without the work of leading her along her trail.
pub fn drop_if_damaged() {
  _ = await read((head, pieces) => if head.owns(pieces) { some(head) } else { none })
}

pub fn kept_trip() -> (Trip, Cutter)? {
  await read((head, pieces) => (try head.carried_on(pieces), Cutter { sums: head.sums }))
}

// Drops the kept trip, if there is one, unless `make` can make something of it. It tries twice,
// since another tab may replace a file just as it's being read.
fn read<T: Owned>(make: fn(Head, [List<u8>]) -> T?) -> T? {
  for is_last_try in [false, true] {
    files = try await list()
    if not files.has(head_key) { return none }
    if await head_in(files) is some(head) and await pieces_in(files, head) is some(pieces) {
      if make(head, pieces) is some(made) { return made }
    }

    if is_last_try {
      await erase(files)
      toasts.show("The kept trip couldn't be read, so it has been dropped.", kind: :warning)
    }
  }

  none
}

// Ends the keeping of this tab's trip. What has been played since, in another tab, stays.
pub fn drop() {
  @begun_at = none
  files = await list() else return
  if await head_in(files) is some(head) and not is_played_last(head) { return }
  await erase(files)
}

fn erase(files: Map<Text, File>) {
  for key in [head_key].list() + files.keys() { _ = await Storage.set_file(key, none) }
}
