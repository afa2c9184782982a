// Keeps the trip in the browser, so that she can carry on after a reload. It goes among the
// browser's files, since a long trail would fill the small storage that the logbook is in.
//
// This file says when each job is done. writer.stet writes the trip, and remover.stet removes it.
import widgets/toasts
import ./patience
import ./remover
import ./rules/keepsake { Cutter }
import ./turns
import ./writer

const time_between_writes = 1s

type State =
  // She's at the first screen, and there's nothing to do.
  | idle
  // A trip is under way in this tab, and is written every second.
  | keeping
  // She has gone home, and that trip may still be among the browser's files.
  | dropping

var state = State.idle
pub live is_dropping = @state == :dropping

// A trip that has just begun is written without waiting out the second.
var is_due = false
var was_ever_refused = false

// This also calls off a drop, since the new trip replaces the old one's files.
pub fn begin(take cutter: Cutter) {
  (@state, @is_due) = (:keeping, true)
  writer.begin(cutter)
  turns.note_play()
}

// Ends the keeping of this tab's trip at once. Its files go when the browser allows.
pub fn drop() { @state = :dropping }

pub fn note_play() {
  if @state == :keeping { turns.note_play() }
}

pub fn follow_tick() { writer.follow_tick() }

task keep_up {
  run while @state == :keeping

  loop {
    @is_due = false
    _ = await all(() => await keep(), () => await wait_until_due())
  }
}

fn keep() {
  await writer.write_trip() catch setback {
    match setback {
      :gave_way => turns.settle_play()
      :refused => {
        writer.doubt_pieces()
        @was_ever_refused = true
      }
    }
  }
}

// A phone may freeze the page as soon as it's hidden.
fn wait_until_due() {
  await race(
    () => await sleep(time_between_writes),
    () => await Window.wait_for(["visibilitychange"]),
    () => { await until @is_due },
  )
}

task warn {
  run while @was_ever_refused

  toasts.show("This browser won't keep the trip, so a reload will lose it.", kind: :warning)
}

task finish_dropping {
  run while @state == :dropping

  while not await remover.remove_trip() { await sleep(patience.between_tries) }
  @state = :idle
}
