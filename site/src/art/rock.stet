// The hillside, cut away: its beds of rock, the passages through them, and her light in those.
import browser
import ../rules/cave { Cave, Stretch }
import ../rules/lamp { Lamp, beam_range }
import ../rules/vector { Vector, xy }
import ./brush { Pen, fill, glow, ink, oval, scatter, shape, spiral, trace_points, trace_sweep }
import ./camera { Camera }

const bed_colors = ["#5d4a5c", "#524357", "#66505a", "#4b4259", "#5a4f66", "#463d52"]
const bed_depth = 74.0

pub fn draw_beds(pen: Pen, camera: Camera) {
  (from, to) = (camera.top_left(), camera.bottom_right())
  for bed in 0..(to.y / bed_depth).to_int_clamped() + 2 {
    if F64(bed + 2) * bed_depth < from.y { continue }
    trace_points(pen, bed_top(bed, from.x, to.x) + bed_top(bed + 1, from.x, to.x).reversed())
    fill(pen, if bed == 0 { "#54392f" } else { bed_colors[bed % bed_colors.size] })
    brush.stroke(pen, 1.2, "#3a3046")
  }

  for corner in camera.grid(if camera.zoom > 1.2 { 38.0 } else { 76.0 }) {
    if corner.y > 0.0 { draw_pebble(pen, corner) }
  }
}

fn bed_top(bed: Int, left: F64, right: F64) -> List<Vector> {
  List.filled_by(((right - left) / 40.0).to_int_clamped() + 4, i => {
    x = ((left / 40.0).floor() + F64(i - 1)) * 40.0
    wave = 17.0 * (x / 210.0 + F64(bed) * 0.9).sin() + 7.0 * scatter(xy(x, 0.0), F64(bed))
    xy(x, if bed == 0 { 0.0 } else { F64(bed) * bed_depth + wave })
  })
}

fn draw_pebble(pen: Pen, corner: Vector) {
  at = corner + xy(scatter(corner, 1.0), scatter(corner, 2.0)) * 34.0
  (kind, size) = (scatter(corner, 3.0), 1.2 + 4.0 * scatter(corner, 4.0).powi(2))
  if kind < 0.025 {
    spiral(pen, at, 7.0, 1.0, "#ffffff30")
  } else if kind < 0.8 {
    oval(pen, at.x, at.y, size * 1.6, size, if kind < 0.4 { "#ffffff14" } else { "#00000022" })
  }
}

fn trace_air(pen: Pen, stretches: [Stretch], grow: F64 = 0.0) {
  pen.begin_path()
  for stretch in stretches { trace_sweep(pen, stretch.from, stretch.to, grow) }
}

// A passage is pitch black until it has been surveyed. After that, light bounces a little way in.
pub fn draw_passages(pen: Pen, stretches: [Stretch], surveyed: [Stretch], lamp: Lamp) {
  for stretch in stretches { draw_cobbles(pen, stretch) }
  trace_air(pen, stretches, grow: 3.0)
  fill(pen, "#9b8188")
  trace_air(pen, stretches)
  fill(pen, "#08060c")
  trace_air(pen, surveyed)
  pen.fill_style = glow(pen, lamp.position, 210.0, ["#e0b070", "#b07c4c", "#5a3c38", "#1f1824"])
  pen.fill()
}

// These line the walls. The air is painted over them, so none sticks out into a passage.
fn draw_cobbles(pen: Pen, stretch: Stretch) {
  for i in 0..4 {
    salt = F64(i)
    air = stretch.from.blend(stretch.to, scatter(stretch.middle(), salt))
    side = if i % 2 == 0 { 1.0 } else { -1.0 }
    at = air.center + stretch.direction().quarter_turn() * side * air.radius
    size = 6.0 + 7.0 * scatter(at, salt)
    oval(pen, at.x, at.y, size * 1.25, size, if i < 2 { "#6f5c6c" } else { "#816b78" })
  }
}

pub fn draw_light(pen: Pen, cave: Cave, lamp: Lamp) {
  claim before trace_points(_, points) { identical(points, lamp.outline(cave)[..]) }
  claim trace_points.calls.size == 1

  trace_points(pen, lamp.outline(cave))
  pen.fill_style =
    glow(pen, lamp.position, beam_range, ["#fff2c4d0", "#ffcf8070", "#ffb86090", "#e0884030"])
  pen.fill()
}

// The far wall's scallops and stalactites are shadows, so they show only where there's light.
pub fn draw_far_wall(pen: Pen, stretches: [Stretch]) {
  pen.save()
  trace_air(pen, stretches)
  pen.clip()
  for stretch in stretches {
    (middle, radius) = (stretch.middle(), min(stretch.from.radius, stretch.to.radius))
    at = middle + (xy(scatter(middle, 5.0), scatter(middle, 6.0)) - 0.5) * (radius - 8.0) * 1.4
    oval(pen, at.x, at.y, 4.0 + 4.0 * scatter(at, 7.0), 2.2, "#30140c22")
    if radius > 33.0 and stretch.direction().x.abs() > 0.96 {
      draw_spike(pen, middle + xy(0.0, -radius), radius * 0.75 * scatter(middle, 8.0))
      draw_spike(pen, middle + xy(3.0, radius), -radius * 0.45 * scatter(middle, 9.0))
    }
  }

  pen.restore()
}

fn draw_spike(pen: Pen, root: Vector, length: F64) {
  (x, y) = (root.x, root.y - 9.0 * length.sign())
  shape(
    pen,
    [
      x - 7.0,
      y,
      x - 2.5,
      y + length * 0.6,
      x,
      y + length * 1.3,
      x + 2.5,
      y + length * 0.5,
      x + 7.0,
      y,
    ],
    "#30140c44",
  )
}

// Everything fades into the dark with its distance from her. `depth` runs from 0 to 1.
pub fn draw_gloom(pen: Pen, camera: Camera, around: Vector, depth: F64) {
  (from, size) = (camera.top_left(), camera.screen / camera.zoom)
  pen.global_alpha = depth
  pen.fill_style = glow(pen, around, 380.0, ["{ink}00", "{ink}18", "#0d091488", "#0d0914dd"])
  pen.fill_rect(from.x, from.y, size.x, size.y)
  pen.global_alpha = 1
}
