// The rule for which of several tabs may write the one kept trip. turns.stet gives it its facts.

// Whether this tab was played in last, or another. It's unknown if the browser won't keep a count.
pub type Turn = ours | theirs | unknown

// The last thing that the player did to a tab's trip. It's news until that tab has read back a head
// with its date, or has found that it's too late.
pub data Play { at: Moment, is_news: Bool }

// `kept` is the date on the kept trip's head. The clock can be changed, so a date mostly just tells
// one play from another.
pub fn Play.may_replace(self, kept: Moment?, turn: Turn, now: Moment) -> Bool {
  // A tab that has only been left open writes over no trip but its own, and brings none back.
  claim if result and not @is_news { kept == @at }

  // Whatever the dates say, the tab that was played in last has its way, and no other does.
  claim if turn == :theirs { not result }
  claim if turn == :ours and (@is_news or kept == @at) { result }

  // With no count, a fresh play always gets in, and one that has waited gives way to a later one.
  claim if turn == :unknown and @is_news and @at == now { result }
  claim if turn == :unknown and kept is some(date) and @at < date <= now { not result }

  if turn == :theirs { return false }
  date = kept else return @is_news
  date == @at or (@is_news and (turn == :ours or date < @at or date > now))
}
