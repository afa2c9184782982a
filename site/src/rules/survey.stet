// The survey: which stretches of the cave her lamp has reached, and the squeezes among them.
import ./cave { Cave, Stretch }
import ./lamp { Lamp }
import ./vector { Disc }

// Anything narrower than this is marked as a squeeze. Her chest needs 29 cm.
pub const squeeze_width = 30

// `lit` has positions in the cave's list of stretches.
pub type Survey { pub readonly lit: Set<Int> }

pub fn Survey.new() -> Survey {
  claim result.lit.size == 0

  Survey { lit: Set() }
}

// A stretch counts as reached when light falls on its middle.
pub fn Survey.record(edit self, cave: Cave, lamp: Lamp) {
  claim every i, stretch in cave.stretches {
    @lit.has(i) == ((old @lit).has(i) or lamp.reaches(cave, stretch.middle()))
  }

  for i, stretch in cave.stretches {
    invariant every k, other in cave.stretches {
      @lit.has(k) == ((old @lit).has(k) or (k < i and lamp.reaches(cave, other.middle())))
    }

    if not @lit.has(i) and lamp.reaches(cave, stretch.middle()) { @lit.add(i) }
  }
}

// The stretches that go on the sheet.
pub fn Survey.stretches(self, cave: Cave) -> List<Stretch> {
  claim every i, stretch in cave.stretches {
    if @lit.has(i) {
      any drawn in result { identical(drawn, stretch) }
    }
  }

  claim every drawn in result {
    any i, stretch in cave.stretches { @lit.has(i) and identical(drawn, stretch) }
  }

  var drawn = List<Stretch>()
  for i, stretch in cave.stretches {
    if @lit.has(i) { drawn.push(stretch) }
  }

  drawn
}

pub fn narrow_end(stretch: Stretch) -> Disc {
  if stretch.to.radius < stretch.from.radius { stretch.to } else { stretch.from }
}

// The least distance from wall to wall, to the nearest centimeter.
pub fn width(stretch: Stretch) -> Int {
  (narrow_end(stretch).radius * 2.0).round().to_int_clamped()
}

// Where to mark a passage as a squeeze, going only by what has been surveyed of it.
pub fn squeeze_in(surveyed: [Stretch], passage: Int) -> Stretch? {
  claim (result is none)
    == (every seen in surveyed { seen.passage != passage or width(seen) >= 30 })
  claim if result is some(marked) {
    marked.passage == passage
      and (any seen in surveyed { identical(seen, marked) })
      and (every seen in surveyed { seen.passage != passage or width(marked) <= width(seen) })
  }

  var tightest: Stretch? = none
  for seen in surveyed {
    to_beat = if tightest is some(other) { width(other) } else { squeeze_width }
    if seen.passage == passage and width(seen) < to_beat { tightest = seen }
  }

  tightest
}

pub fn meters(stretches: [Stretch]) -> F64 { stretches.sum(stretch => stretch.length()) / 100.0 }

// What the survey has of one passage. It goes on if her lamp hasn't reached its far end.
pub data Entry { key name: Text, stretches: List<Stretch>, squeeze: Stretch?, goes_on: Bool }

pub fn Survey.entries(self, cave: Cave) -> List<Entry> {
  surveyed = @stretches(cave)
  var entries = List<Entry>()
  for passage, name in cave.names {
    stretches = surveyed.filter(stretch => stretch.passage == passage)
    if stretches.is_empty() { continue }
    goes_on = stretches.last() != cave.stretches.last_where(stretch => stretch.passage == passage)
    entries.push(Entry { name, stretches, squeeze: squeeze_in(surveyed, passage), goes_on })
  }

  entries
}
