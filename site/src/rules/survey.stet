// The survey: which stretches of the cave her lamp has reached, and the squeezes among them.
import bytes { Bytes }
import ./cave { Cave, Stretch }
import ./lamp { Lamp }
import ./vector { Disc }

// Anything narrower than this is marked as a squeeze. Her chest needs 29 cm.
pub const squeeze_width = 30

// `lit` has positions in the cave's list of stretches.
pub type Survey { pub readonly lit: Set<Int> }
pub Survey is Bytes

pub fn Survey.new() -> Survey {
  claim result.lit.size == 0

  Survey { lit: Set() }
}

// A stretch counts as reached when a painted ray of her light goes into it.
pub fn Survey.record(edit self, cave: Cave, lamp: Lamp) {
  claim every i: Int {
    @lit.has(i) == ((old @lit).has(i) or lamp.lit_stretches(cave).has(i))
  }

  // Wherever she's seen to light a wall, or her light is seen to fade, the place is on the survey.
  claim every corner in lamp.outline(cave) {
    if cave.stretch_at(corner) is some(i) { @lit.has(i) }
  }

  for i in lamp.lit_stretches(cave) { @lit.add(i) }
}

// The stretches that go on the sheet.
pub fn Survey.stretches(self, cave: Cave) -> List<Stretch> {
  // Each is there once, so that none is counted twice in the sheet's lengths.
  claim identical(
    result[..],
    range_list(0, cave.stretches.size).filter(i => @lit.has(i)).map(i => cave.stretches[i]),
  )
  claim every i, stretch in cave.stretches {
    if @lit.has(i) {
      any drawn in result { identical(drawn, stretch) }
    }
  }

  claim every drawn in result {
    any i, stretch in cave.stretches { @lit.has(i) and identical(drawn, stretch) }
  }

  var drawn = List<Stretch>()
  for i, stretch in cave.stretches {
    if @lit.has(i) { drawn.push(stretch) }
  }

  drawn
}

// The air to draw for those stretches, which takes in the flare of a side passage's mouth.
pub fn Survey.air(self, cave: Cave) -> List<Stretch> {
  claim identical(
    result[..],
    range_list(0, cave.air.size).filter(i => @lit.has(cave.counts_as[i])).map(i => cave.air[i]),
  )

  var drawn = List<Stretch>()
  for i, sweep in cave.air {
    if @lit.has(cave.counts_as[i]) { drawn.push(sweep) }
  }

  drawn
}

pub fn narrow_end(stretch: Stretch) -> Disc {
  if stretch.to.radius < stretch.from.radius { stretch.to } else { stretch.from }
}

// The least distance from wall to wall, to the nearest centimeter.
pub fn width(stretch: Stretch) -> Int {
  claim if 0.0 <= stretch.from.radius <= 1e6 and 0.0 <= stretch.to.radius <= 1e6 {
    (F64(result) - 2.0 * min(stretch.from.radius, stretch.to.radius)).abs() <= 0.501
  }

  (narrow_end(stretch).radius * 2.0).round().to_int_clamped()
}

// Where to mark a passage as a squeeze, going only by what has been surveyed of it.
pub fn squeeze_in(surveyed: [Stretch], passage: Int) -> Stretch? {
  claim (result is none)
    == (every seen in surveyed { seen.passage != passage or width(seen) >= 30 })
  claim if result is some(marked) {
    marked.passage == passage
      and (any seen in surveyed { identical(seen, marked) })
      and (every seen in surveyed { seen.passage != passage or width(marked) <= width(seen) })
  }

  var tightest: Stretch? = none
  for seen in surveyed {
    to_beat = if tightest is some(other) { width(other) } else { squeeze_width }
    if seen.passage == passage and width(seen) < to_beat { tightest = seen }
  }

  tightest
}

pub fn meters(stretches: [Stretch]) -> F64 { stretches.sum(stretch => stretch.length()) / 100.0 }

// What the survey has of one passage.
pub data Entry { key passage: Int, name: Text, stretches: List<Stretch>, squeeze: Stretch? }

// It has a mark if any of it is under 30 cm, and then the mark is where it's narrowest.
pub spec fn Entry.is_marked_truly(self) -> Bool {
  marked = @squeeze else return every seen in @stretches { width(seen) >= 30 }
  width(marked) < 30
    and (any seen in @stretches { identical(seen, marked) })
    and (every seen in @stretches { width(marked) <= width(seen) })
}

// Whether this has its passage's name, and just the surveyed stretches of that passage.
pub spec fn Entry.is_true_to(self, cave: Cave, surveyed: [Stretch]) -> Bool {
  cave.names.get(@passage) == @name
    and @stretches.size > 0
    and identical(@stretches[..], surveyed.filter(stretch => stretch.passage == @passage))
}

pub fn Survey.entries(self, cave: Cave) -> List<Entry> {
  // Every passage that her lamp has reached is on the sheet, once, and no other is.
  claim every i, stretch in cave.stretches {
    if @lit.has(i) {
      any entry in result { entry.passage == stretch.passage }
    }
  }

  claim every i in 1..result.size { result[i - 1].passage < result[i].passage }
  claim every entry in result { entry.is_true_to(cave, @stretches(cave)) }
  claim every entry in result { entry.is_marked_truly() }

  surveyed = @stretches(cave)
  var entries = List<Entry>()
  for passage, name in cave.names {
    invariant every seen in surveyed {
      if 0 <= seen.passage < passage {
        any entry in entries { entry.passage == seen.passage }
      }
    }

    stretches = surveyed.filter(stretch => stretch.passage == passage)
    if stretches.is_empty() { continue }
    entries.push(Entry { passage, name, stretches, squeeze: squeeze_in(stretches, passage) })
  }

  entries
}
