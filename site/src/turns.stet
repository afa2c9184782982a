// Which tab was played in last. The tabs share a count, which goes up whenever play moves to
// another of them. It isn't among the trip's files, since it has to answer at once when those
// don't.
import ./rules/keepsake { Turn }

const key = "turn"

// The count as it stood when this tab was last played in, and whether this tab had written it.
var count: Text? = none
var is_ours = false

pub fn note_play() {
  // The logbook is in the same storage.
  claim before Storage.set(_, written, _) { written == "turn" }

  stored = Storage.get(:local, key)
  if @is_ours and stored == @count { return }
  next = "{(stored?.to_int() else 0) +% 1}"
  @is_ours = Storage.set(:local, key, next)
  @count = if @is_ours { next } else { stored }
}

pub fn current() -> Turn {
  stored = Storage.get(:local, key) else return :unknown
  if stored != @count { :theirs } else if @is_ours { :ours } else { :unknown }
}
