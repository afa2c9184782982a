// Keeps the trip in the browser, so that she can carry on after a reload. It goes among the
// browser's files, since a long trail would fill the small storage that the logbook is in.
import storage
import widgets/toasts
import ./device { TripFiles, WallClock }
import ./game
import ./patience { in_time }
import ./remover
import ./rules/keepsake { Cutter, head_key }
import ./turns

// This is none unless a trip is under way in this tab.
var begun_at: Moment? = none
var cutter = Cutter {}

// Whether the trip that she went home from may still be among the browser's files.
pub var is_dropping = false

var was_ever_refused = false

// Listing a long trail's pieces would drop frames, so the head's word is taken for them until
// something may have gone wrong, as it can if two tabs write at once.
var should_list = true
live other_tabs = storage.watch(keepsake.folder, on.outside_change: @should_list = true)

pub fn begin(take pieces: Cutter) {
  (@begun_at, @cutter, @should_list) = (WallClock.now(), pieces, true)
  @is_dropping = false
  note_play()
}

pub fn note_play() {
  if @begun_at is not none { turns.note_play() }
}

pub fn follow_tick() { @cutter.follow(game.trip) }

task keep_up {
  run while @begun_at is not none

  loop {
    _ = await all(() => if not await keep() { note_refusal() }, () => await wait_until_due())
  }
}

task warn {
  run while @was_ever_refused

  toasts.show("This browser won't keep the trip, so a reload will lose it.", kind: :warning)
}

// A phone may freeze the page as soon as it's hidden.
fn wait_until_due() {
  begun = @begun_at
  await race(
    () => await sleep(1s),
    () => await Window.wait_for(["visibilitychange"]),
    () => { await until @begun_at != begun },
  )
}

fn note_refusal() { (@should_list, @was_ever_refused) = (true, true) }

// Returns false if the browser refused, or didn't answer.
fn keep() -> Bool {
  // The logbook is among the texts in storage, and this writes only the files.
  claim never uses Storage except [TripFiles, Storage.get]
  claim before write { last turns.may_replace returned true }

  if turns.current() == :theirs { return give_way() }
  answer =
    await in_time(patience.for_each_call, () => await TripFiles.get(head_key)) else return false
  earlier = if answer is :found(file) { keepsake.read_head(file) } else { none }
  date = earlier?.played_at
  if date == turns.played_at() { turns.settle_play() }
  if not turns.may_replace(date) { return give_way() }

  var stored = Set.of(earlier?.piece_keys() else [])
  if @should_list {
    @should_list = false
    some(:listed(keys)) =
      await in_time(patience.for_each_call, () => await TripFiles.keys()) else return false
    stored = Set.of(keys)
  }

  // She plays on during each wait, here or in another tab, so each write goes by how things stand.
  while @cutter.next_piece(game.trip, stored) is some((key, contents)) {
    if not turns.may_replace(date) { return give_way() }
    if not await write(key, contents) { return false }
    stored.add(key)
  }

  if not turns.may_replace(date) { return give_way() }
  head = @cutter.head(game.trip, turns.played_at())
  if head != earlier and not await write(head_key, head.written()) { return false }
  if not turns.may_replace(head.played_at) { return give_way() }
  wanted = Set.of(head.piece_keys() + [head_key])
  await remover.remove_files(stored.keys().filter(key => not wanted.has(key)))
}

// Leaving the files to another tab isn't a refusal, so this returns true.
fn give_way() -> Bool {
  turns.settle_play()
  true
}

fn write(key: Str, contents: [u8]) -> Bool {
  await in_time(patience.for_each_call, () => await TripFiles.put(key, contents)) is some(:done)
}

// Ends the keeping of this tab's trip at once. Its files go when the browser allows, unless a new
// trip has begun by then, which replaces them.
pub fn drop() { (@begun_at, @is_dropping) = (none, true) }

task finish_dropping {
  run while @is_dropping

  while not await remover.remove_trip() { await sleep(patience.between_tries) }
  @is_dropping = false
}
