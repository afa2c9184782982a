// Digs a cave by trial and error: a way to each of four hatches, and then five dead ends. Each
// passage is proposed at random, and kept only if there's rock all round it.
import random { Rng }
import ./passage { Passage, Waypoint }
import ./tunnel { Face, Feature, Tunnel, pick }
import ./vector { Disc, Vector, xy }

// This is far more than would hold the roof up. It leaves room for the survey's labels, and keeps
// a tip about one passage from showing in the next.
const rock_between = 70.0

// All air but the entrance and the shafts is between these corners, which is well under the
// cellars.
const top_left = xy(40, 290)
const bottom_right = xy(4000, 1400)

const first_hatch = 700.0
const hatch_gap = 540.0

// Cave 1 has 91 m, and a frame's work grows with the length.
const most_centimeters = 11_000.0

// A place to dig from, with all that she has met on her way there.
data DigSite { face: Face, met: List<Feature> }

pub type Workings {
  pub readonly tunnels: List<Tunnel> = [],
  air: List<Disc>,
  forks: List<DigSite> = [],
  hatches: List<F64> = [],
  centimeters: F64 = 0.0,
}

// The way from the pot to each hatch has all of `obstacles`. This is none if it digs itself into a
// corner.
pub fn dig(pot: [Waypoint], obstacles: [Feature], edit rng: Rng) -> Workings? {
  var dug = Workings { air: stations(pot) }
  end = pot[pot.size - 1].disc
  entrance = DigSite { face: Face { at: end.center, heading: 0, width: end.radius * 2.0 }, met: [] }
  dug = try dug.with_way_up(entrance, obstacles, 3 + rng.below(2), edit rng)
  for _ in 0..3 {
    chambers = rng.below(3)
    dug = try dug.with_branch(
      edit rng,
      (before, fork, edit dice) => before.with_way_up(fork, obstacles, chambers, edit dice),
    )
  }

  for ending in [Feature.find, :find, :find, :find, :slot] {
    dug = try dug.with_branch(
      edit rng,
      (before, fork, edit dice) => before.with_dead_end(fork, ending, edit dice),
    )
  }

  if 14 <= dug.tunnels.size + 1 <= 26 { dug } else { none }
}

// Tries the unused forks, each a few times, until `extend` can dig on from one.
fn Workings.with_branch(
  self,
  edit rng: Rng,
  extend: fn(Workings, DigSite, edit Rng) -> Workings?,
) -> Workings? {
  for _ in 0..3 * @forks.size {
    which = rng.below(@forks.size)
    if extend(self, @forks[which], edit rng) is some(extended) {
      var dug = extended
      _ = dug.forks.remove(which)
      return dug
    }
  }

  none
}

// It takes a detour, and then makes for somewhere along the street.
fn Workings.with_way_up(
  self,
  from: DigSite,
  obstacles: [Feature],
  chambers: Int,
  edit rng: Rng,
) -> Workings? {
  parts =
    passages_of(still_to_meet(obstacles, from, chambers, edit rng), from.face.is_fork, edit rng)
  street = xy(pick(edit rng, 700, 3900), 450.0)
  detour = xy(pick(edit rng, 300, 3900), pick(edit rng, 500, 1400))
  var dug = copy self, site = copy from
  for i, features in parts {
    site =
      try dug.add(site, features, if 2 * i + 1 < parts.size { detour } else { street }, edit rng)
  }

  dug
}

// Even if she has met them all, a branch has an obstacle of its own for every 3 m that it climbs.
fn still_to_meet(
  obstacles: [Feature],
  from: DigSite,
  chambers: Int,
  edit rng: Rng,
) -> List<Feature> {
  var features = obstacles.list()
  for feature in from.met {
    if features.find(feature) is some(i) { _ = features.remove(i) }
  }

  least = ((from.face.at.y - tunnel.shaft_depth) / 300.0).to_int_clamped(1, 3)
  while features.size < least { features.push(obstacles[rng.below(obstacles.size)]) }
  features.grow_by(chambers, :chamber)
  rng.shuffle(edit features)
  features + [:hatch]
}

// Shares features out, one or two to a passage. The survey marks one squeeze in each, and a side
// passage can't be the chamber of another.
fn passages_of(features: [Feature], is_side: Bool, edit rng: Rng) -> List<List<Feature>> {
  var parts: List<List<Feature>> = [[]]
  for feature in features {
    last = parts[parts.size - 1]
    is_barred = last.has(feature) or (feature == :chamber and is_side and parts.size == 1)
    if is_barred or last.size > rng.below(2) { parts.push([]) }
    parts[parts.size - 1].push(feature)
  }

  parts
}

// A find may be behind an obstacle.
fn Workings.with_dead_end(self, from: DigSite, ending: Feature, edit rng: Rng) -> Workings? {
  guard = [Feature.squeeze, :squeeze, :root, :left_corner, :right_corner].get(rng.below(10))
  features: List<Feature> = if ending == :find and guard is some(obstacle) {
    [obstacle, ending]
  } else {
    [ending]
  }

  var dug = copy self
  _ = try dug.add(from, features, xy(pick(edit rng, 0, 4000), pick(edit rng, 300, 1400)), edit rng)
  dug
}

// Adds a passage that has these features, if it finds room, and returns the way on from its end.
fn Workings.add(
  edit self,
  take from: DigSite,
  features: [Feature],
  goal: Vector,
  edit rng: Rng,
) -> DigSite? {
  // She has to get her breath back between two squeezes.
  needs_crawl = features.is_empty() or (features[0] == :squeeze and from.met.last() == :squeeze)
  for _ in 0..8 {
    var tunnel = Tunnel(from.face, goal)
    if needs_crawl or rng.below(3) == 0 { tunnel.wander(edit rng) }
    for feature in features { tunnel.add(feature, edit rng) }
    air = stations(tunnel.waypoints)
    along = distances_along(air)
    if @centimeters + along[along.size - 1] > most_centimeters { continue }
    if features.has(:hatch) and not @has_room_for_house(tunnel.end().at) { continue }
    if not @has_rock_round(air, along) { continue }

    before_chamber = from.met + features[..features.find(:chamber) else 0]
    @forks.extend(tunnel.forks.map(face => DigSite { face, met: before_chamber }))
    if features.has(:hatch) { @hatches.push(tunnel.end().at.x) }
    @air.extend(air)
    @centimeters += along[along.size - 1]
    @tunnels.push(tunnel)
    return DigSite { face: tunnel.end(), met: from.met + features }
  }

  none
}

fn stations(waypoints: [Waypoint]) -> List<Disc> { Passage { name: "", waypoints }.stations() }

fn distances_along(air: [Disc]) -> List<F64> {
  var along: List<F64> = [0.0]
  for i in 1..air.size {
    along.push(along[i - 1] + air[i - 1].center.distance_to(air[i].center))
  }

  along
}

fn Workings.has_room_for_house(self, shaft_foot: Vector) -> Bool {
  shaft_foot.y.is_near(tunnel.shaft_depth, 1.0)
    and shaft_foot.x >= first_hatch
    and @hatches.all(x => (x - shaft_foot.x).abs() >= hatch_gap)
}

fn Workings.has_rock_round(self, air: [Disc], along: [F64]) -> Bool {
  if not air.all(is_in_bounds) { return false }
  for i, disc in air {
    for j in 0..i {
      if is_near(disc, air[j]) and not is_next_to(disc, air[j], along[i] - along[j]) {
        return false
      }
    }

    for other in @air {
      if not is_near(disc, other) { continue }
      if not is_next_to(disc, other, along[i] + air[0].center.distance_to(other.center)) {
        return false
      }
    }
  }

  true
}

fn is_in_bounds(disc: Disc) -> Bool {
  top_left.x <= disc.center.x <= bottom_right.x
    and top_left.y + disc.radius <= disc.center.y <= bottom_right.y
}

fn is_near(first: Disc, second: Disc) -> Bool {
  (east, down) = (first.center.x - second.center.x, first.center.y - second.center.y)
  reach = first.radius + second.radius + rock_between
  east * east + down * down < reach * reach
}

// Whether two discs are near only because one leads to the other. Round a square corner or a fork,
// the crawl between them is up to 1.42 times as far as the straight line.
fn is_next_to(first: Disc, second: Disc, crawl: F64) -> Bool {
  crawl < 1.5 * (first.radius + second.radius + rock_between)
}
