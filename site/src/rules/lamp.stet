// Her lamp throws a long beam, and a short glow all around. Rock stops both.
import ./cave { Cave }
import ./vector { Vector, mix, toward, turn_between }

pub const beam_range = 250.0
pub const glow_range = 80.0

pub data Lamp { position: Vector, aim: F64 }

// The beam is at full range within 28 degrees of its aim, and has faded to the glow by 60.
fn Lamp.range_toward(self, degrees: F64) -> F64 {
  fade = (turn_between(@aim, degrees).abs() - 28.0) / 32.0
  mix(beam_range, glow_range, fade.clamp(0.0, 1.0))
}

fn Lamp.throw(self, cave: Cave, degrees: F64) -> F64 {
  cave.sight(@position, toward(degrees), @range_toward(degrees))
}

pub fn Lamp.reaches(self, cave: Cave, point: Vector) -> Bool {
  distance = @position.distance_to(point)
  distance <= beam_range and distance <= @throw(cave, (point - @position).degrees())
}

// The edge of the light, as a polygon.
pub fn Lamp.outline(self, cave: Cave) -> List<Vector> {
  var corners = List<Vector>()
  var turn = -180.0
  while turn < 180.0 {
    corners.push(@position + toward(@aim + turn) * @throw(cave, @aim + turn))
    turn += if -60.0 <= turn < 60.0 { 1.5 } else { 6.0 }
  }

  corners
}
