// The few kinds of shape that all the pictures are made of.
import browser
import math { tau }
import ../rules/vector { Disc, Vector, toward, xy }

pub type Pen = CanvasRenderingContext2D

pub const ink = "#1d1420"
pub const cream = "#fff4d8"

pub fn dot(pen: Pen, x: F64, y: F64, radius: F64, color: Str) {
  oval(pen, x, y, radius, radius, color)
}

pub fn oval(pen: Pen, x: F64, y: F64, across: F64, down: F64, color: Str) {
  pen.begin_path()
  pen.ellipse(x, y, across, down, 0, 0, tau)
  fill(pen, color)
}

pub fn ring(pen: Pen, center: Vector, radius: F64, width: F64, color: Str) {
  pen.begin_path()
  pen.arc(center.x, center.y, radius, 0, tau)
  stroke(pen, width, color)
}

pub fn block(pen: Pen, x: F64, y: F64, width: F64, height: F64, color: Str, round: F64 = 0.0) {
  pen.begin_path()
  pen.round_rect(x, y, width, height, round)
  fill(pen, color)
}

// `points` has an x and then a y for each corner.
pub fn shape(pen: Pen, points: [F64], color: Str) {
  trace_pairs(pen, points)
  fill(pen, color)
}

pub fn line(pen: Pen, points: [F64], width: F64, color: Str) {
  trace_pairs(pen, points)
  stroke(pen, width, color)
}

pub fn line_through(pen: Pen, points: [Vector], width: F64, color: Str) {
  trace_points(pen, points)
  stroke(pen, width, color)
}

fn trace_pairs(pen: Pen, points: [F64]) {
  pen.begin_path()
  for i in 0..points.size by 2 { pen.line_to(points[i], points[i + 1]) }
}

pub fn trace_points(pen: Pen, points: [Vector]) {
  pen.begin_path()
  for point in points { pen.line_to(point.x, point.y) }
}

// Adds to the path all that a disc sweeps out on its way to another, with both made larger by
// `grow`.
pub fn trace_sweep(pen: Pen, from: Disc, to: Disc, grow: F64 = 0.0) {
  heading = (to.center - from.center).degrees().to_radians()
  spread = from.spread_to(to).to_radians()
  start = from.center + toward((heading + spread).to_degrees()) * (from.radius + grow)
  pen.move_to(start.x, start.y)
  pen.arc(
    from.center.x,
    from.center.y,
    from.radius + grow,
    heading + spread,
    heading - spread + tau,
  )
  pen.arc(to.center.x, to.center.y, to.radius + grow, heading - spread, heading + spread)
}

pub fn fill(pen: Pen, color: Str) {
  pen.fill_style = color
  pen.fill()
}

pub fn stroke(pen: Pen, width: F64, color: Str) {
  pen.stroke_style = color
  pen.line_width = width
  pen.stroke()
}

// A round gradient, whose colors are spread evenly from its center to its edge.
pub fn glow(pen: Pen, center: Vector, radius: F64, colors: [Str]) -> CanvasGradient {
  gradient = pen.create_radial_gradient(center.x, center.y, 0, center.x, center.y, radius)
  for i, color in colors {
    gradient.add_color_stop(F64(i) / F64(colors.size - 1), color)
  }

  gradient
}

pub fn write(pen: Pen, text: Str, x: F64, y: F64, size: Int, color: Str) {
  pen.font = "bold {size}px ui-rounded, 'Trebuchet MS', sans-serif"
  pen.text_align = :center
  pen.fill_style = color
  pen.fill_text(text, x, y)
}

// Draws with the origin moved to a point. A `flip` of -1 turns the drawing upside down.
pub fn placed(pen: Pen, at: Vector, draw: fn(), degrees: F64 = 0.0, flip: F64 = 1.0) {
  pen.save()
  pen.translate(at.x, at.y)
  pen.rotate(degrees.to_radians())
  pen.scale(1, flip)
  draw()
  pen.restore()
}

// A number from 0 to 1 that looks random, but is always the same for one place and one `salt`.
pub fn scatter(place: Vector, salt: F64) -> F64 {
  ((place.dot(xy(0.129898, 0.78233)) + salt * 3.7719).sin() * 43758.5453).floor_mod(1.0)
}

pub fn spiral(pen: Pen, center: Vector, radius: F64, width: F64, color: Str) {
  turns = List.filled_by(44, i => center + toward(F64(i) * 22.0) * radius * 0.955.powi(i))
  line_through(pen, turns, width, color)
}
