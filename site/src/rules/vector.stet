// Plane geometry. Lengths are in centimeters, y points down, and angles are in degrees clockwise.

pub data Vector { x: F64 = 0.0, y: F64 = 0.0 }
pub Vector is vector

pub fn xy(x: F64, y: F64) -> Vector { Vector { x, y } }

// The direction at this angle, with a length of 1.
pub fn toward(degrees: F64) -> Vector { xy(degrees.to_radians().cos(), degrees.to_radians().sin()) }

pub fn Vector.dot(self, other: Vector) -> F64 { @x * other.x + @y * other.y }
pub fn Vector.length(self) -> F64 { @dot(self).sqrt() }
pub fn Vector.distance_to(self, other: Vector) -> F64 { (other - self).length() }
pub fn Vector.degrees(self) -> F64 { @y.atan2(@x).to_degrees() }
pub fn Vector.quarter_turn(self) -> Vector { xy(-@y, @x) }
pub fn Vector.blend(self, other: Vector, share: F64) -> Vector { self + (other - self) * share }

// A vector of zero has no direction, and stays zero.
pub fn Vector.unit(self) -> Vector {
  length = @length()
  if length == 0.0 { self } else { self / length }
}

pub fn Vector.limited_to(self, length: F64) -> Vector {
  if @length() > length { @unit() * length } else { self }
}

pub fn mix(from: F64, to: F64, share: F64) -> F64 { from + (to - from) * share }

// The shortest turn from one direction to another, from -180 to 180.
pub fn turn_between(from: F64, to: F64) -> F64 { (to - from + 180.0).floor_mod(360.0) - 180.0 }

pub data Disc { center: Vector, radius: F64 }

pub fn Disc.blend(self, other: Disc, share: F64) -> Disc {
  Disc { center: @center.blend(other.center, share), radius: mix(@radius, other.radius, share) }
}

// A row of discs leaves a notch between each two. If their centers are at most `gap` apart, this
// much padding on each fills the notches, so that the row covers all that a disc sweeps out.
pub fn Disc.padded(self, gap: F64) -> Disc {
  claim identical(result.center, @center)
  claim if 1.0 <= @radius <= 1e6 { not (result.radius < @radius) }

  Disc { center: @center, radius: @radius + gap * gap / (8.0 * @radius) }
}

// The angle, from the line between two discs' centers, at which a line that grazes both touches
// them.
pub fn Disc.spread_to(self, other: Disc) -> F64 {
  ((@radius - other.radius) / @center.distance_to(other.center)).clamp(-1.0, 1.0)
    .acos()
    .to_degrees()
}

// How far a point is inside the disc's edge. It's negative outside.
pub fn Disc.room_at(self, point: Vector) -> F64 { @radius - @center.distance_to(point) }

expect turn_between(170.0, -170.0) == 20.0
expect xy(3.0, 4.0).limited_to(10.0) == xy(3.0, 4.0)
expect xy(0.0, 4.0).limited_to(1.0) == xy(0.0, 1.0)
