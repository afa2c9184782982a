// Looks for the kept trip, for the first screen. A look waits for as long as the browser does, and
// comes after any drop, so that it never finds the trip that she has just gone home from.
import widgets/toasts
import ./device { TripFiles }
import ./keeper
import ./patience
import ./remover
import ./rules/caves { CaveNumber }
import ./rules/keepsake { Cutter, Head, head_key }
import ./rules/trip { Trip }

// What a look finds. It's `unknown` if the browser wouldn't say.
pub type Kept<T> = found(T) | nothing | unknown

// If she has just gone home, there's unlikely to be a trip to wait for.
pub fn time_for_first_look() -> Duration {
  if keeper.is_dropping {
    patience.for_first_look_after_going_home
  } else {
    patience.for_first_look
  }
}

// This is quick, since it reads only the head.
pub fn kept_cave() -> Kept<CaveNumber> {
  await until not keeper.is_dropping
  match await TripFiles.get(head_key) {
    :found(file) => :found(keepsake.read_head(file)?.trip.number else return :unknown)
    :missing => :nothing
    else => :unknown
  }
}

// This reads all the files, and drops a trip that's damaged.
pub fn checked_cave() -> Kept<CaveNumber> {
  claim never uses Storage except [TripFiles]

  await find_or_drop((head, pieces) => if head.owns(pieces) {
    some(head.trip.number)
  } else {
    none
  })
}

// So does this, which also checks her whole trail against the rock.
pub fn kept_trip() -> Kept<(Trip, Cutter)> {
  claim never uses Storage except [TripFiles]

  await find_or_drop((head, pieces) => (try head.carried_on(pieces), Cutter { sums: head.sums }))
}

// It reads twice before it gives up, since another tab may replace a file just as it's being read.
fn find_or_drop<T: Owned>(make: fn(Head, [List<u8>]) -> T?) -> Kept<T> {
  await until not keeper.is_dropping
  for is_last_try in [false, true] {
    match await read(make) {
      :sound(made) => return :found(made)
      :missing => return :nothing
      :damaged(keys) if is_last_try => {
        await drop_damaged(keys)
        return :nothing
      }
      :damaged(_) | :refused => {}
    }
  }

  :unknown
}

// A trip is damaged if the browser gives its files, and `make` can make nothing of them.
type Reading<T> = sound(T) | missing | damaged(keys: List<Text>) | refused

fn read<T: Owned>(make: fn(Head, [List<u8>]) -> T?) -> Reading<T> {
  :found(files) = await TripFiles.get_all() else return :refused
  head_file = files.get(head_key) else return :missing
  head = keepsake.read_head(head_file else return :refused) else return :damaged(files.keys())
  pieces = head.piece_keys().filter_map(key => files.get(key))
  if pieces.any(it => it is none) { return :refused }
  :sound(make(head, pieces.filter_map(it => it)) else return :damaged(files.keys()))
}

fn drop_damaged(keys: [Text]) {
  _ = await remover.remove_files(keys.sorted_by(key => key != head_key))
  toasts.show("The kept trip couldn't be read, so it has been dropped.", kind: :warning)
}
