// Keeps the trip in the browser, so that she can carry on after a reload. It goes among the
// browser's files, since a long trail would fill the small storage that the logbook is in.
import storage
import widgets/toasts
import ./device { TripFiles, WallClock }
import ./game
import ./patience { in_time }
import ./rules/caves { CaveNumber }
import ./rules/keepsake { Cutter, Head, head_key }
import ./rules/trip { Trip }
import ./turns

// This is none unless a trip is under way in this tab.
var begun_at: Moment? = none
var cutter = Cutter {}

// Whether the trip that she went home from may still be among the browser's files.
pub var is_dropping = false

var was_ever_refused = false

// Listing a long trail's pieces would drop frames, so the head's word is taken for them until
// something may have gone wrong, as it can if two tabs write at once.
var should_list = true
live other_tabs = storage.watch(keepsake.folder, on.outside_change: @should_list = true)

pub fn begin(take pieces: Cutter) {
  (@begun_at, @cutter, @should_list) = (WallClock.now(), pieces, true)
  @is_dropping = false
  note_play()
}

pub fn note_play() {
  if @begun_at is not none { turns.note_play() }
}

pub fn follow_tick() { @cutter.follow(game.trip) }

task keep_up {
  run while @begun_at is not none

  loop {
    _ = await all(() => if not await keep() { note_refusal() }, () => await wait_until_due())
  }
}

task warn {
  run while @was_ever_refused

  toasts.show("This browser won't keep the trip, so a reload will lose it.", kind: :warning)
}

// A phone may freeze the page as soon as it's hidden.
fn wait_until_due() {
  begun = @begun_at
  await race(
    () => await sleep(1s),
    () => await Window.wait_for(["visibilitychange"]),
    () => { await until @begun_at != begun },
  )
}

fn note_refusal() { (@should_list, @was_ever_refused) = (true, true) }

// Returns false if the browser refused, or didn't answer.
fn keep() -> Bool {
  // The logbook is among the texts in storage, and this writes only the files.
  claim never uses Storage except [TripFiles, Storage.get]
  claim before write { last turns.may_replace returned true }

  if turns.current() == :theirs { return give_way() }
  answer =
    await in_time(patience.for_each_call, () => await TripFiles.get(head_key)) else return false
  earlier = if answer is :found(file) { keepsake.read_head(file) } else { none }
  date = earlier?.played_at
  if date == turns.played_at() { turns.settle_play() }
  if not turns.may_replace(date) { return give_way() }

  var stored = Set.of(earlier?.piece_keys() else [])
  if @should_list {
    @should_list = false
    some(:listed(keys)) =
      await in_time(patience.for_each_call, () => await TripFiles.keys()) else return false
    stored = Set.of(keys)
  }

  // She plays on during each wait, here or in another tab, so each write goes by how things stand.
  while @cutter.next_piece(game.trip, stored) is some((key, contents)) {
    if not turns.may_replace(date) { return give_way() }
    if not await write(key, contents) { return false }
    stored.add(key)
  }

  if not turns.may_replace(date) { return give_way() }
  head = @cutter.head(game.trip, turns.played_at())
  if head != earlier and not await write(head_key, head.written()) { return false }
  if not turns.may_replace(head.played_at) { return give_way() }
  wanted = Set.of(head.piece_keys() + [head_key])
  await remove(stored.keys().filter(key => not wanted.has(key)))
}

// Leaving the files to another tab isn't a refusal, so this returns true.
fn give_way() -> Bool {
  turns.settle_play()
  true
}

fn write(key: Str, contents: [u8]) -> Bool {
  await in_time(patience.for_each_call, () => await TripFiles.put(key, contents)) is some(:done)
}

// Returns false if the browser went silent. They go one at a time, since a long trail's would hold
// up every other call for so long that it seemed to have.
fn remove(keys: [Text]) -> Bool {
  for key in keys {
    if await in_time(patience.for_each_call, () => await TripFiles.remove(key)) is none {
      return false
    }
  }

  true
}

// What a look for the kept trip finds. A look waits for as long as the browser does.
pub type Kept<T> = found(T) | nothing | unknown

pub fn kept_cave() -> Kept<CaveNumber> {
  await until not @is_dropping
  match await TripFiles.get(head_key) {
    :found(file) => :found(keepsake.read_head(file)?.trip.number else return :unknown)
    :missing => :nothing
    else => :unknown
  }
}

// The same, but it drops a trip whose files are damaged.
pub fn checked_cave() -> Kept<CaveNumber> {
  claim never uses Storage except [TripFiles]

  await read((head, pieces) => if head.owns(pieces) { some(head.trip.number) } else { none })
}

pub fn kept_trip() -> Kept<(Trip, Cutter)> {
  claim never uses Storage except [TripFiles]

  await read((head, pieces) => (try head.carried_on(pieces), Cutter { sums: head.sums }))
}

// Drops the kept trip if the browser gives its files, and `make` can make nothing of them. It tries
// twice, since another tab may replace a file just as it's being read.
fn read<T: Owned>(make: fn(Head, [List<u8>]) -> T?) -> Kept<T> {
  await until not @is_dropping
  for is_last_try in [false, true] {
    :found(files) = await TripFiles.get_all() else continue
    head_file = files.get(head_key) else return :nothing
    if keepsake.read_head(head_file else continue) is some(head) {
      pieces = head.piece_keys().filter_map(key => files.get(key))
      if pieces.any(it => it is none) { continue }
      if make(head, pieces.filter_map(it => it)) is some(made) { return :found(made) }
    }

    if is_last_try {
      _ = await remove(files.keys().sorted_by(key => key != head_key))
      toasts.show("The kept trip couldn't be read, so it has been dropped.", kind: :warning)
      return :nothing
    }
  }

  :unknown
}

// Ends the keeping of this tab's trip at once. Its files go when the browser allows, unless a new
// trip has begun by then, which replaces them.
pub fn drop() { (@begun_at, @is_dropping) = (none, true) }

task finish_dropping {
  run while @is_dropping

  while not await remove_trip() { await sleep(patience.between_tries) }
  @is_dropping = false
}

// Returns false if it has to be tried again. What has been played since, in another tab, stays.
fn remove_trip() -> Bool {
  claim never uses Storage except [TripFiles, Storage.get]

  :listed(keys) = await TripFiles.keys() else return false
  if not keys.has(head_key) { return true }
  :found(file) = await TripFiles.get(head_key) else return false
  if keepsake.read_head(file) is some(head) and not turns.may_replace(head.played_at) {
    // If it's still this trip's head, the other tab has yet to replace it.
    return head.played_at != turns.played_at()
  }

  if await TripFiles.remove(head_key) is not :done { return false }
  _ = await remove(keys.filter(key => key != head_key))
  true
}
