// Which part of the world is on the screen.
import ../rules/hollow { House }
import ../rules/vector { Vector, mix, xy }

// `zoom` is in pixels to the centimeter, and `screen` is the window's size in pixels.
pub data Camera { center: Vector, zoom: F64, screen: Vector }

// Shows about the same area of the cave, whatever the window's shape.
pub fn close_on(center: Vector, screen: Vector) -> Camera {
  Camera { center, zoom: (screen.x * screen.y).sqrt() / 360.0, screen }
}

// Shows at least this much of the world.
pub fn framing(center: Vector, size: Vector, screen: Vector) -> Camera {
  Camera { center, zoom: min(screen.x / size.x, screen.y / size.y), screen }
}

// Shows a cellar from its ceiling down to her bag, above the `covered` pixels at the bottom.
pub fn on_cellar(house: House, screen: Vector, covered: F64) -> Camera {
  // In a tiny window that can be the whole screen, and the cellar mustn't shrink to nothing.
  clear = xy(screen.x, max(screen.y - covered, screen.y / 4.0))
  room = framing(house.hatch() + xy(55.0, -40.0), xy(330.0, 380.0), clear)
  Camera { center: room.center + (screen - clear) / 2.0 / room.zoom, zoom: room.zoom, screen }
}

pub fn Camera.eased_toward(self, goal: Camera, share: F64) -> Camera {
  // Blending the span, and not the zoom, keeps whatever both views show on the screen throughout.
  zoom = 1.0 / mix(1.0 / @zoom, 1.0 / goal.zoom, share)
  Camera { center: @center.blend(goal.center, share), zoom, screen: goal.screen }
}

pub fn Camera.to_world(self, pixel: Vector) -> Vector { @center + (pixel - @screen / 2.0) / @zoom }
pub fn Camera.top_left(self) -> Vector { @to_world(Vector {}) }
pub fn Camera.bottom_right(self) -> Vector { @to_world(@screen) }

pub fn Camera.shows(self, point: Vector, margin: F64) -> Bool {
  reach = @screen / (2.0 * @zoom) + margin
  (point.x - @center.x).abs() < reach.x and (point.y - @center.y).abs() < reach.y
}

// The corners of a square grid that are on the screen or just beyond it.
pub fn Camera.grid(self, gap: F64) -> List<Vector> {
  (first, last) = (@top_left() / gap - 1.0, @bottom_right() / gap + 1.0)
  var corners = List<Vector>()
  for row in first.y.floor().to_int_clamped()..=last.y.floor().to_int_clamped() {
    for column in first.x.floor().to_int_clamped()..=last.x.floor().to_int_clamped() {
      corners.push(Vector { x: F64(column), y: F64(row) } * gap)
    }
  }

  corners
}
