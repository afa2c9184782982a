// Her lamp throws a long beam, and a short glow all around. Rock stops both, and so does a hatch.
import ./cave { Cave }
import ./vector { Vector, mix, toward, turn_between }

pub const beam_range = 250.0
pub const glow_range = 80.0
const hatch_width = 56.0

// `shut_hatches` has the middle of each one's underside.
pub data Lamp { position: Vector, aim: F64, shut_hatches: List<Vector> = [] }

// The beam is at full range within 28 degrees of its aim, and has faded to the glow by 60.
fn Lamp.range_toward(self, degrees: F64) -> F64 {
  claim result.is_nan() or result <= beam_range

  fade = (turn_between(@aim, degrees).abs() - 28.0) / 32.0
  mix(beam_range, glow_range, fade.clamp(0.0, 1.0))
}

// How far the light goes in a direction.
pub fn Lamp.throw(self, cave: Cave, degrees: F64) -> F64 {
  claim result.is_nan() or result <= beam_range

  way = toward(degrees)
  var range = @range_toward(degrees)
  for hatch in @shut_hatches {
    distance = (hatch.y - @position.y) / way.y
    is_in_the_way = (@position.x + way.x * distance - hatch.x).abs() < hatch_width / 2.0
    if is_in_the_way and 0.0 <= distance < range { range = distance }
  }

  cave.sight(@position, way, range)
}

// Whether light falls on one spot, such as a find.
pub fn Lamp.reaches(self, cave: Cave, point: Vector) -> Bool {
  claim result == (@position.distance_to(point) <= @throw(cave, (point - @position).degrees()))

  distance = @position.distance_to(point)
  distance <= beam_range and distance <= @throw(cave, (point - @position).degrees())
}

// The turn from her aim to each of the 120 rays that are painted. They go right round her, every
// 1.5 degrees within 60 of her aim, and every 6 elsewhere.
pub spec fn turn_to_ray(ray: Int) -> F64 {
  if ray < 80 { -60.0 + 1.5 * F64(ray) } else { 60.0 + 6.0 * F64(ray - 80) }
}

// The edge of the light, as a polygon. Both the picture and the survey go by this.
pub fn Lamp.outline(self, cave: Cave) -> List<Vector> {
  // Each corner is just as far along its ray as the light goes.
  claim result.size == 120
  claim every ray, corner in result { @ends_at(cave, @aim + turn_to_ray(ray), corner) }

  turns =
    List.filled_by(80, i => -60.0 + 1.5 * F64(i)) + List.filled_by(40, i => 60.0 + 6.0 * F64(i))
  turns.map(turn => @position + toward(@aim + turn) * @throw(cave, @aim + turn))
}

pub spec fn Lamp.ends_at(self, cave: Cave, degrees: F64, point: Vector) -> Bool {
  identical(point, @position + toward(degrees) * @throw(cave, degrees))
}

// The positions of the stretches that the painted rays go through.
pub fn Lamp.lit_stretches(self, cave: Cave) -> Set<Int> {
  // It has the stretch that each ray ends in, and none that's off the rays.
  claim every corner in @outline(cave) {
    if cave.stretch_at(corner) is some(index) { result.has(index) }
  }

  claim every index in result {
    any corner in @outline(cave) { cave.is_on_line(index, corner, @position) }
  }

  var lit = Set<Int>()
  for corner in @outline(cave) {
    for index in cave.stretches_along(corner, @position) { lit.add(index) }
  }

  lit
}
