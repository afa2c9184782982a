// Which tab was played in last, and so may write the kept trip. The tabs share a count, which goes
// up whenever play moves to another of them. It isn't among the trip's files, since it has to
// answer at once when those don't.
import ./device { WallClock }
import ./rules/play { Play, Turn }

const key = "turn"

var last_play = Play { at: WallClock.now(), is_news: false }

// The count as it stood when this tab was last played in, and whether this tab had written it.
var count: Text? = none
var is_ours = false

pub fn note_play() {
  // The logbook is in the same storage.
  claim before Storage.set(_, written, _) { written == "turn" }

  @last_play = Play { at: WallClock.now(), is_news: true }
  stored = Storage.get(:local, key)
  if @is_ours and stored == @count { return }
  next = "{(stored?.to_int() else 0) +% 1}"
  @is_ours = Storage.set(:local, key, next)
  @count = if @is_ours { next } else { stored }
}

// The date that this tab puts on a head, and knows its own by.
pub fn played_at() -> Moment { @last_play.at }

// This tab's last play has been kept, or has come too late. Either way, it's no longer news.
pub fn settle_play() { @last_play.is_news = false }

pub fn current() -> Turn {
  stored = Storage.get(:local, key) else return :unknown
  if stored != @count { :theirs } else if @is_ours { :ours } else { :unknown }
}

// `kept` is the date on the kept trip's head, if there is one.
pub fn may_replace(kept: Moment?) -> Bool {
  @last_play.may_replace(kept, current(), WallClock.now())
}
