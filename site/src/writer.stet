// Brings the kept trip's files up to date with the trip that's under way.
import storage
import ./device { TripFiles }
import ./game
import ./patience { in_time }
import ./remover
import ./rules/keepsake { Cutter, Head, head_key }
import ./turns

// Why a trip wasn't written: the files aren't this tab's to replace, or the browser wouldn't have
// it. A browser that doesn't answer in time counts as refusing.
pub type Setback = gave_way | refused

var cutter = Cutter {}

// Listing a long trail's pieces would drop frames, so the head's word is taken for them until
// something may have gone wrong, as it can if two tabs write at once.
var should_list = true
live other_tabs = storage.watch(keepsake.folder, on.outside_change: doubt_pieces())

pub fn doubt_pieces() { @should_list = true }

pub fn begin(take cutter: Cutter) { (@cutter, @should_list) = (cutter, true) }

pub fn follow_tick() { @cutter.follow(game.trip) }

// The head is written after its pieces, and the old pieces go after that, so a whole trip is kept
// wherever this stops.
pub fn write_trip() fails Setback {
  // The logbook is among the texts in storage, and this writes only the files.
  claim never uses Storage except [TripFiles, Storage.get]
  claim before put { last turns.may_replace returned true }

  if turns.current() == :theirs { fail Setback.gave_way }
  earlier = await stored_head()
  if earlier?.played_at == turns.played_at() { turns.settle_play() }

  var stored = await stored_keys(earlier)
  while @cutter.next_piece(game.trip, stored) is some((key, contents)) {
    await write(key, contents, earlier)
    stored.add(key)
  }

  head = @cutter.head(game.trip, turns.played_at())
  if head != earlier { await write(head_key, head.written(), earlier) }
  await remove_leftovers(stored, head)
}

fn stored_head() -> Head? {
  if await ask(() => await TripFiles.get(head_key)) is :found(file) {
    keepsake.read_head(file)
  } else {
    none
  }
}

fn stored_keys(kept: Head?) -> Set<Text> {
  check_turn(kept?.played_at)
  if not @should_list { return Set.of(kept?.piece_keys() else []) }
  @should_list = false
  :listed(keys) = await ask(() => await TripFiles.keys()) else fail Setback.refused
  Set.of(keys)
}

fn write(key: Str, contents: [u8], kept: Head?) {
  check_turn(kept?.played_at)
  await put(key, contents)
}

// This is apart from `write` so that the claim above can name it.
fn put(key: Str, contents: [u8]) {
  if await ask(() => await TripFiles.put(key, contents)) is not :done { fail Setback.refused }
}

fn remove_leftovers(stored: Set<Text>, kept: Head) {
  check_turn(kept.played_at)
  wanted = Set.of(kept.piece_keys() + [head_key])
  leftovers = stored.keys().filter(key => not wanted.has(key))
  if not await remover.remove_files(leftovers) { fail Setback.refused }
}

// She plays on during each wait, here or in another tab, so each step begins with this. `kept` is
// the date on the stored head.
fn check_turn(kept: Moment?) {
  if not turns.may_replace(kept) { fail Setback.gave_way }
}

fn ask<T: Owned>(call: fn() -> T) -> T {
  await in_time(patience.for_each_call, () => await call()) else fail Setback.refused
}
