// The things in the cave: her bag, the roots that catch it, and the finds.
import browser
import ../rules/bag { Bag }
import ../rules/hollow { Find }
import ../rules/vector { Vector, xy }
import ./brush { Pen, block, cream, dot, ink, line, oval, placed, shape, spiral }

pub fn draw_bag(pen: Pen, bag: Bag) {
  brush.line_through(pen, bag.tether, 1.5, if bag.is_holding_her() { "#ff5a47" } else { "#e9dcb8" })
  neck = bag.tether[bag.tether.size - 3] - bag.position()
  placed(pen, bag.position(), () => draw_sack(pen), degrees: neck.degrees())
}

fn draw_sack(pen: Pen) {
  block(pen, -9.4, -7.2, 18.8, 14.4, ink, round: 6)
  block(pen, -8.4, -6.2, 16.8, 12.4, "#2b7bd6", round: 5)
  line(pen, [-3.5, -5.6, -3.5, 5.6], 1.8, "#ffd75e")
  line(pen, [4.5, -4.0, 8.0, 0.0, 4.5, 4.0], 0.9, ink)
}

// A root grows out of the far wall, so she passes in front of it.
pub fn draw_root(pen: Pen, is_snapped: Bool) {
  whole = [10.0, 17.0, 11.0, 9.0, 7.0, 3.0, 8.0, -4.0, 3.0, -10.0, -5.0, -11.0, -10.0, -6.0]
  points = whole[..if is_snapped { 6 } else { whole.size }]
  oval(pen, 10, 17, 6, 3.5, "#1d142090")
  line(pen, points, 5.6, ink)
  line(pen, points, 3.6, "#8d5a2f")
  line(pen, points, 0.8, "#c8935a")
  if is_snapped {
    dot(pen, 7, 3, 1.7, cream)
  } else {
    line(pen, [8.0, -4.0, 14.0, -8.0, 15.0, -14.0], 1.6, "#6b4020")
  }
}

pub fn draw_find(pen: Pen, find: Find, seconds: F64) {
  match find {
    :bats => for x in [-22.0, 0.0, 20.0] {
      placed(
        pen,
        xy(x, -21.0 + x.abs() * 0.25),
        () => draw_bat(pen),
        degrees: 5.0 * (seconds + x).sin(),
      )
    }
    :ammonite => draw_ammonite(pen)
    :gnome => draw_gnome(pen)
    :crystals => for i in [-3.0, 3.0, -2.0, 2.0, -1.0, 1.0, 0.0] {
      placed(
        pen,
        xy(i * 6.0, 25.0),
        () => draw_crystal(pen, 38.0 - i.abs() * 6.0, seconds * 2.0 + i * 5.0),
        degrees: i * 15.0,
      )
    }
  }
}

fn draw_bat(pen: Pen) {
  line(pen, [-1.5, 0.0, 0.0, 5.0, 1.5, 0.0], 0.9, ink)
  oval(pen, 0, 11, 5.5, 8, "#3a2c4e")
  shape(pen, [-4.0, 18.0, -4.5, 27.0, 0.0, 22.0, 4.5, 27.0, 4.0, 18.0], "#5d4a78")
  dot(pen, 0, 19, 4.2, "#5d4a78")
  line(pen, [-4.5, 8.0, 3.0, 14.0], 0.7, ink)
  for x in [-2.8, 1.0] { line(pen, [x, 20.0, x + 1.8, 20.0], 0.7, cream) }
}

fn draw_ammonite(pen: Pen) {
  dot(pen, 2, 2, 25, "#6b4a3a")
  dot(pen, 2, 2, 23.5, "#ecd9b4")
  for i in 0..24 {
    rib = vector.toward(F64(i) * 15.0)
    brush.line_through(pen, [rib * 4.0, rib * 23.0 + 2.0], 0.7, "#b89a74")
  }

  spiral(pen, Vector {}, 26.0, 1.8, "#6b4a3a")
}

fn draw_gnome(pen: Pen) {
  block(pen, -8, 2, 16, 18, "#3578c4", round: 5)
  for x in [-4.5, 4.5] { oval(pen, x, 20, 4.5, 2.5, ink) }
  dot(pen, 0, -2, 6, "#f3b48c")
  shape(pen, [-6.5, -1.0, 0.0, 1.0, 6.5, -1.0, 4.0, 8.0, 0.0, 13.0, -4.0, 8.0], "#ffffff")
  shape(pen, [-7.5, -5.0, 2.0, -23.0, 7.5, -5.0], "#e5482d")
  for x in [-2.4, 2.4] { dot(pen, x, -2.8, 0.8, ink) }
  dot(pen, 0, -0.4, 1.8, "#ee7f6f")
}

fn draw_crystal(pen: Pen, height: F64, twinkle: F64) {
  shape(pen, [-3.0, 0.0, -4.5, 7.0 - height, 0.0, -height, 0.0, 0.0], "#c9a5ff")
  shape(pen, [3.0, 0.0, 4.5, 7.0 - height, 0.0, -height, 0.0, 0.0], "#8452d8")
  dot(pen, -1.0, 6.0 - height, max(1.8 * twinkle.sin(), 0.0), "#ffffff")
}

// The ladder that she came down by, which hangs against the far wall of the entrance.
pub fn draw_ladder(pen: Pen, length: F64) {
  for x in [-6.0, 12.0] { line(pen, [x, 0.0, x, length], 1.0, "#8d8aa0") }
  for y in 15..length.to_int_clamped() by 24 {
    line(pen, [-6.0, F64(y), 12.0, F64(y)], 2.0, "#8d8aa0")
  }
}
