// The shape of a cave. Its air is a set of short stretches, and everything else is rock.
import ./passage { Passage }
import ./vector { Disc, Vector, xy }

const cell_size = 40.0

// How far into the rock a point can be, and still find the air beside it.
const search_depth = 12.0

// A line is tried this often to find the stretches that it's in. Most are twice as long.
const line_step = 10.0

// The air that a disc sweeps out as it slides, and swells or shrinks, from one station to the next.
pub data Stretch { passage: Int, from: Disc, to: Disc }

pub fn Stretch.length(self) -> F64 { @from.center.distance_to(@to.center) }
pub fn Stretch.middle(self) -> Vector { @from.center.blend(@to.center, 0.5) }
pub fn Stretch.direction(self) -> Vector { (@to.center - @from.center).unit() }

// No part of the stretch is farther than this from its middle.
pub fn Stretch.extent(self) -> F64 { @length() / 2.0 + max(@from.radius, @to.radius) }

// Of the discs that make up the stretch, the one that has the most room around a point.
pub fn Stretch.air_around(self, point: Vector) -> Disc {
  length = @length()
  axis = (@to.center - @from.center) / length
  offset = point - @from.center
  flare = ((@to.radius - @from.radius) / length).clamp(-0.99, 0.99)
  lean = offset.dot(axis.quarter_turn()).abs() * flare / (1.0 - flare * flare).sqrt()
  @from.blend(@to, ((offset.dot(axis) + lean) / length).clamp(0.0, 1.0))
}

// How far a point is inside the stretch. It's negative outside.
pub fn Stretch.room_at(self, point: Vector) -> F64 { @air_around(point).room_at(point) }

pub fn Stretch.holds(self, disc: Disc) -> Bool {
  // A disc that passes is wholly inside one of the discs that the stretch sweeps out.
  claim if result {
    any share: F64 {
      0.0 <= share <= 1.0 and encloses(@from.blend(@to, share), disc)
    }
  }

  @air_around(disc.center).room_at(disc.center) >= disc.radius
}

spec fn encloses(outer: Disc, inner: Disc) -> Bool {
  (east, down) = (inner.center.x - outer.center.x, inner.center.y - outer.center.y)
  outer.radius - (east * east + down * down).sqrt() >= inner.radius
}

pub type Cave {
  pub readonly names: List<Text>,
  // The positions in `names` of the passages that leave another through its wall.
  pub readonly side_passages: Set<Int>,
  // The air as it's laid out, in "sweeps" that give the rock its shape. A side passage's starts in
  // the middle of its chamber, so that it has a flared mouth.
  pub readonly air: List<Stretch>,
  // What's named, measured and surveyed. It's the same, but a side passage starts at the wall.
  pub readonly stretches: List<Stretch>,
  // For each sweep of `air`, the position in `stretches` of the one that it counts as.
  pub readonly counts_as: List<Int>,
  // For each square of a grid, the positions in `air` of the sweeps that come near it.
  cells: Map<Int, List<Int>>,
}
  // Each stretch belongs to a passage, and a passage's stretches come one after another.
  claim every stretch in @stretches { 0 <= stretch.passage < @names.size }
  claim every later in 0..@stretches.size {
    every earlier in 0..later { @stretches[earlier].passage <= @stretches[later].passage }
  }
  // Each sweep of air counts as a stretch of its own passage.
  claim @counts_as.size == @air.size
  claim every sweep, index in @counts_as {
    0 <= index < @stretches.size and @stretches[index].passage == @air[sweep].passage
  }

pub fn Cave.new(passages: [Passage]) -> Cave {
  var air = List<Stretch>(), stretches = List<Stretch>(), counts_as = List<Int>()
  var side_passages = Set<Int>()
  for index, passage in passages {
    stations = passage.stations()
    start = stations[0].center
    is_side =
      passages[..index].all(earlier => not earlier.ends_at(start)) and is_in(stretches, start)
    if is_side { side_passages.add(index) }

    (from, first_end) = if is_side { mouth(stations, stretches) } else { (stations[0], 1) }
    stretches.push(Stretch { passage: index, from, to: stations[first_end] })
    for i in 1..stations.size {
      sweep = Stretch { passage: index, from: stations[i - 1], to: stations[i] }
      if i > first_end { stretches.push(sweep) }
      air.push(sweep)
      counts_as.push(stretches.size - 1)
    }
  }

  Cave {
    names: passages.map(passage => passage.name),
    side_passages,
    cells: sort_into_cells(air),
    air,
    stretches,
    counts_as,
  }
}

fn is_in(stretches: [Stretch], point: Vector) -> Bool {
  stretches.any(it => it.room_at(point) >= 0.0)
}

// Where the middle of a side passage meets its chamber's wall, and the position of the station that
// its first stretch runs to. That's far enough out that a ray can't step over the stretch.
fn mouth(stations: [Disc], chamber: [Stretch]) -> (Disc, Int) {
  beyond = stations.find_where(it => not is_in(chamber, it.center)) else panic("it never leaves")
  var inside = stations[beyond - 1], outside = stations[beyond]
  for _ in 0..20 {
    halfway = inside.blend(outside, 0.5)
    if is_in(chamber, halfway.center) { inside = halfway } else { outside = halfway }
  }

  is_too_near = inside.center.distance_to(stations[beyond].center) < line_step
  (inside, if is_too_near { beyond + 1 } else { beyond })
}

fn cell_of(point: Vector) -> Int {
  ((point.y / cell_size).floor() * 4096.0 + (point.x / cell_size).floor()).to_int_clamped(
    -99_999_999,
    99_999_999,
  )
}

fn sort_into_cells(stretches: [Stretch]) -> Map<Int, List<Int>> {
  var cells = Map<Int, List<Int>>()
  for index, stretch in stretches {
    home = xy((stretch.middle().x / cell_size).floor(), (stretch.middle().y / cell_size).floor())
    span = ((stretch.extent() + search_depth) / cell_size).ceil().to_int_clamped()
    for row in -span..=span {
      for column in -span..=span {
        center = (home + xy(F64(column), F64(row)) + 0.5) * cell_size
        if stretch.room_at(center) > -(cell_size * 0.71 + search_depth) {
          cells.get_or_insert(cell_of(center), []).push(index)
        }
      }
    }
  }

  cells
}

// The position of the stretch that this one leads on from. A passage's first stretch leads on from
// the stretch of an earlier passage that it starts in, if there is one.
pub fn Cave.stretch_before(self, index: Int) -> Int? {
  require 0 <= index < @stretches.size

  claim if result is some(before) { 0 <= before < index }
  claim if index > 0 and @stretches[index - 1].passage == @stretches[index].passage {
    result == index - 1
  }

  if index > 0 and @stretches[index - 1].passage == @stretches[index].passage { return index - 1 }
  start = @stretches[index].from.center
  roomiest = try List.filled_by(index, i => i).max_by(i => @stretches[i].room_at(start))
  if @stretches[roomiest].room_at(start) >= 0.0 { roomiest } else { none }
}

// Whether this is the position of a side passage's first stretch, which starts on a wall.
pub fn Cave.is_mouth(self, index: Int) -> Bool {
  passage = @stretches[index].passage
  @side_passages.has(passage) and @stretches[index - 1].passage != passage
}

// Whether the whole of a disc is in the air.
pub fn Cave.holds(self, disc: Disc) -> Bool {
  // A slip in the grid could refuse a disc, but could never let one into the rock.
  claim if result { @has_air_for(disc) }

  nearby = @cells.get(cell_of(disc.center)) else return false
  nearby.any(index => @air[index].holds(disc))
}

pub spec fn Cave.has_air_for(self, disc: Disc) -> Bool {
  any sweep in @air { sweep.holds(disc) }
}

// The disc of air that has the most room around a point. It's none deep in the rock.
pub fn Cave.air_around(self, point: Vector) -> Disc? {
  var best: Disc? = none, most_room = -F64.infinity()
  for index in try @cells.get(cell_of(point)) {
    air = @air[index].air_around(point)
    room = air.room_at(point)
    if room > most_room { (best, most_room) = (air, room) }
  }

  best
}

// The position of the stretch that a place is in. Where several overlap, that's the one with the
// most room around it, except that a side passage gives way to its chamber. It's none deep in the
// rock.
pub fn Cave.stretch_at(self, point: Vector) -> Int? {
  // Air that's inside a chamber is never a side passage's.
  claim if result is some(index) and @is_in_chamber(point) {
    not @side_passages.has(@stretches[index].passage)
  }

  nearby = try @cells.get(cell_of(point))
  best = nearby.max_by(index => {
    room = @air[index].room_at(point)
    (room >= 0.0 and not @side_passages.has(@air[index].passage), room)
  })

  @counts_as[try best]
}

// Whether the grid has air at this place that isn't a side passage's.
pub spec fn Cave.is_in_chamber(self, point: Vector) -> Bool {
  nearby = @cells.get(cell_of(point)) else return false
  any index in nearby {
    0 <= index < @air.size
      and @air[index].room_at(point) >= 0.0
      and not @side_passages.has(@air[index].passage)
  }
}

// The positions of the stretches that a straight line goes through, some of them more than once.
pub fn Cave.stretches_along(self, from: Vector, to: Vector) -> List<Int> {
  claim if @stretch_at(from) is some(index) { result.has(index) }
  claim every index in result { @is_on_line(index, from, to) }

  var found = List<Int>()
  steps = (from.distance_to(to) / line_step).ceil().to_int_clamped(1, 1000)
  for step in 0..=steps {
    invariant if step > 0 and @stretch_at(from) is some(first) { found.has(first) }

    place = if step == 0 { from } else { from.blend(to, F64(step) / F64(steps)) }
    if @stretch_at(place) is some(index) { found.push(index) }
  }

  found
}

pub spec fn Cave.is_on_line(self, index: Int, from: Vector, to: Vector) -> Bool {
  @stretch_at(from) == index
    or (any share: F64 {
      0.0 <= share <= 1.0 and @stretch_at(from.blend(to, share)) == index
    })
}

// There's no rock within this distance of the point. It's negative in the rock.
pub fn Cave.room_at(self, point: Vector) -> F64 {
  @air_around(point)?.room_at(point) else -search_depth
}

// The nearest place where a disc would be clear of the rock.
pub fn Cave.nudge_clear(self, disc: Disc) -> Vector? {
  air = try @air_around(disc.center)
  air.center + (disc.center - air.center).limited_to(max(air.radius - disc.radius, 0.0))
}

// How far light goes in a direction before it meets rock, up to `range`.
pub fn Cave.sight(self, from: Vector, direction: Vector, range: F64) -> F64 {
  // Only rock stops it short.
  claim identical(result, range) or (result < range and @room_at(from + direction * result) < 0.2)

  var distance = 0.0
  while distance < range {
    room = @room_at(from + direction * distance)
    if room < 0.2 { return distance }
    distance += room
  }

  range
}
