// Digs one passage, a feature at a time. The sizes are those that work in cave 1.
import random { Rng }
import ./passage { Waypoint, elbow, via }
import ./vector { Vector, xy }

// A shaft to a hatch starts this far down.
pub const shaft_depth = 350.0

// Browsers differ in the last digits of a sine, and a cave has to be the same in all of them. So
// every heading is a multiple of 15 degrees, and these are their sines.
const sines = [0.0, 0.2588, 0.5, 0.7071, 0.866, 0.9659, 1.0]

// A corner turns left or right as she sees it, and she needs her belly on that side.
pub type Feature = squeeze | root | left_corner | right_corner | chamber | find | slot | hatch

// Where a passage can start.
pub data Face { at: Vector, heading: Int, width: F64, is_fork: Bool = false }

pub type Tunnel {
  pub readonly waypoints: List<Waypoint>,
  pub readonly features: List<Feature> = [],
  pub readonly roots: List<Vector> = [],
  pub readonly forks: List<Face> = [],
  // The middle of its slot, or of its find's chamber.
  pub readonly landmark: Vector? = none,
  heading: Int,
  // It tends to bend toward this.
  goal: Vector,
}

// It sets off straight, since a kink at a join would be a barb that hooks her boots.
pub fn Tunnel.new(face: Face, goal: Vector) -> Tunnel {
  var tunnel = Tunnel {
    waypoints: [via(face.at.x, face.at.y, face.width)],
    heading: face.heading,
    goal,
  }

  tunnel.run(if face.is_fork { face.width / 2.0 + 65.0 } else { 40.0 }, 52.0)
  tunnel
}

pub fn Tunnel.end(self) -> Face {
  last = @waypoints[@waypoints.size - 1].disc
  Face { at: last.center, heading: @heading, width: last.radius * 2.0 }
}

pub fn Tunnel.add(edit self, feature: Feature, edit rng: Rng) {
  @features.push(feature)
  @bend(edit rng)
  match feature {
    :squeeze => @squeeze(pick(edit rng, 25, 27), pick(edit rng, 55, 120))
    :root => @root(pick(edit rng, 46, 50), edit rng)
    :left_corner => @corner(-90)
    :right_corner => @corner(90)
    :chamber => @chamber(pick(edit rng, 104, 144), pick(edit rng, 90, 125))
    :find => @grotto(edit rng)
    :slot => @slot(pick(edit rng, 16, 20), pick(edit rng, 66, 90))
    :hatch => @climb(edit rng)
  }
}

// A gentle bend and a plain crawl, which she can take either way up.
pub fn Tunnel.wander(edit self, edit rng: Rng) {
  @bend(edit rng)
  @run(pick(edit rng, 80, 110), pick(edit rng, 48, 62))
}

pub fn pick(edit rng: Rng, low: Int, high: Int) -> F64 { F64(low + rng.below(high - low + 1)) }

fn sine(degrees: Int) -> F64 {
  half = degrees.floor_mod(180)
  size = sines[min(half, 180 - half) / 15]
  if degrees.floor_mod(360) < 180 { size } else { -size }
}

fn way(heading: Int) -> Vector { xy(sine(heading + 90), sine(heading)) }

fn Tunnel.run(edit self, length: F64, width: F64) {
  to = @end().at + way(@heading) * length
  @waypoints.push(via(to.x, to.y, width))
}

// It takes the better of two turns, so that it gets there without going straight there.
fn Tunnel.bend(edit self, edit rng: Rng) {
  first = @heading + 15 * (rng.below(7) - 3)
  second = @heading + 15 * (rng.below(7) - 3)
  ahead = @goal - @end().at
  @heading = if way(first).dot(ahead) >= way(second).dot(ahead) { first } else { second }
}

// Comes round to a heading by gentle bends.
fn Tunnel.swing_to(edit self, heading: Int, edit rng: Rng) {
  loop {
    @run(pick(edit rng, 80, 100), pick(edit rng, 50, 58))
    turn = (heading - @heading + 180).floor_mod(360) - 180
    @heading += turn.clamp(-45, 45)
    if turn.abs() <= 45 { return }
  }
}

// In a narrower or more sudden one, her helmet can jam before her chest does. The tip would then
// call it solid rock.
fn Tunnel.squeeze(edit self, width: F64, length: F64) {
  @run(60.0, 50.0)
  @run(55.0, width)
  @run(length, width)
  @run(45.0, 50.0)
  @run(40.0, 58.0)
}

// The crawl is too narrow for her bag to go round the root. Down a slope the bag would keep
// at her heels, and never catch.
fn Tunnel.root(edit self, width: F64, edit rng: Rng) {
  if sine(@heading) > 0.3 {
    @swing_to(if way(@heading).x < 0.0 { 165 } else { 15 }, edit rng)
  }

  @run(70.0, width)
  @roots.push(@end().at + xy(0.0, 2.0))
  @run(80.0, width)
}

// There's room to roll just before it.
fn Tunnel.corner(edit self, turn: Int) {
  @run(75.0, 70.0)
  @run(55.0, 62.0)
  @run(42.0, 38.0)
  tip = @end().at + way(@heading) * 88.0
  @waypoints.push(elbow(tip.x, tip.y, 38.0))
  @heading += turn
  @run(86.0, 38.0)
  @run(62.0, 68.0)
}

// A side passage can leave it squarely on either hand, through a flared mouth.
fn Tunnel.chamber(edit self, width: F64, half_length: F64) {
  @run(50.0, 70.0)
  @run(half_length, width)
  for turn in [-90, 90] {
    @forks.push(Face {
      at: @end().at,
      heading: @heading + turn,
      width: width - 18.0,
      is_fork: true,
    })
  }

  @run(half_length, 70.0)
}

pub const grotto_width = 92.0

// It's level, so that a find can stand on its floor or hang from its roof.
fn Tunnel.grotto(edit self, edit rng: Rng) {
  @swing_to(if way(@heading).x < 0.0 { 180 } else { 0 }, edit rng)
  @run(60.0, 54.0)
  @run(65.0, grotto_width)
  @landmark = @end().at + way(@heading) * 35.0
  @run(70.0, grotto_width)
  @run(45.0, 64.0)
}

// It's all in a line, so that her light goes through to the pocket beyond.
fn Tunnel.slot(edit self, width: F64, pocket_width: F64) {
  @run(70.0, 60.0)
  @run(55.0, 48.0)
  @run(36.0, width)
  @landmark = @end().at + way(@heading) * 20.0
  @run(40.0, width)
  @run(45.0, pocket_width)
  @run(50.0, pocket_width)
}

// It turns up, and ends at the foot of a shaft if that's a short climb away. A long one would be
// dull.
fn Tunnel.climb(edit self, edit rng: Rng) {
  @swing_to(-90, edit rng)
  @run((@end().at.y - shaft_depth).clamp(60.0, 240.0), 48.0)
}
