// The four cellars. Each is drawn with the origin at the middle of its hatch.
import browser
import ../rules/hollow { Cellar }
import ../rules/vector { xy }
import ./brush { Pen, block, cream, dot, ink, line, oval, placed, ring, scatter, shape, write }

table brick_color(cellar: Cellar) -> Str {
  :jam     => "#a86c54"
  :beer    => "#87704c"
  :railway => "#6c9296"
  :crypt   => "#5d5182"
}

// `opened` runs from 0, with the hatch shut, to 1.
pub fn draw_room(pen: Pen, cellar: Cellar, opened: F64, seconds: F64) {
  draw_walls(pen, brick_color(cellar))
  match cellar {
    :jam => draw_shelves(pen)
    :beer => draw_barrels(pen)
    :railway => draw_railway(pen, seconds)
    :crypt => draw_coffin(pen, seconds)
  }

  line(pen, [10.0, -215.0, 10.0, -192.0], 1.2, ink)
  dot(pen, 10, -187, 6, cream)
  pen.fill_style = brush.glow(pen, xy(10.0, -187.0), 300.0, ["#ffe9b070", "#ffe9b000", "#1d142070"])
  pen.fill_rect(-130, -215, 380, 215)
  placed(pen, xy(-28.0, -2.0), () => draw_hatch(pen), degrees: -115.0 * opened)
}

fn draw_walls(pen: Pen, color: Str) {
  block(pen, -145, -240, 410, 240, "#33283a")
  block(pen, -145, 0, 121, 12, "#9b8f96")
  block(pen, 24, 0, 241, 12, "#9b8f96")
  block(pen, -130, -215, 380, 215, "{color}c0")
  pen.begin_path()
  for row in 0..14 {
    for column in 0..12 - row % 2 {
      pen.rect(F64(column) * 31.6 + F64(row % 2) * 16.0 - 129.0, F64(row) * 15.3 - 214.0, 29, 13)
    }
  }

  brush.fill(pen, color)
  for x in -110..250 by 56 { block(pen, F64(x), -228, 14, 20, "#6b4020") }
}

fn draw_hatch(pen: Pen) {
  block(pen, 0, -3, 56, 5, "#4a2c18", round: 1)
  ring(pen, xy(44.0, -5.0), 3.0, 1.2, "#d9dde8")
}

fn draw_shelves(pen: Pen) {
  jams = ["#c2283c", "#f09a2a", "#5b2a6e", "#8fb03a"]
  for x in [-118.0, 130.0] {
    for y in [-150.0, -108.0, -66.0] {
      block(pen, x - 4.0, y, 108, 5, "#4a2c18")
      for i in 0..5 {
        jar = xy(x + F64(i) * 20.5, y - 22.0)
        block(
          pen,
          jar.x,
          jar.y,
          16,
          22,
          jams[(scatter(jar, 1.0) * 4.0).to_int_clamped(0, 3)],
          round: 4,
        )
        block(pen, jar.x, jar.y - 2.0, 16, 5, "#ffffff", round: 2)
        block(pen, jar.x + 3.0, jar.y + 9.0, 10, 7, cream)
      }
    }
  }
}

fn draw_barrels(pen: Pen) {
  for at in [xy(-96, -30), xy(156, -30), xy(217, -30), xy(186, -82)] {
    dot(pen, at.x, at.y, 30, "#33283a")
    dot(pen, at.x, at.y, 26, "#b97c3e")
    for x in [-12.0, 0.0, 12.0] {
      line(pen, [at.x + x, at.y - 23.0, at.x + x, at.y + 23.0], 1.0, "#6b4020")
    }

    block(pen, at.x - 3.0, at.y + 8.0, 6, 12, "#ffd75e", round: 2)
  }

  block(pen, -120, -160, 104, 46, "#23402f", round: 5)
  write(pen, "The Damp Ferret", -68, -141, 11, "#ffd75e")
  write(pen, "STAFF ONLY", -68, -124, 9, cream)
}

fn draw_railway(pen: Pen, seconds: F64) {
  for x in [-110.0, 230.0] { block(pen, x - 4.0, -90, 8, 90, "#4a2c18") }
  for x in [-30.0, 20.0, 130.0, 160.0] {
    shape(pen, [x - 11.0, -96.0, x, -134.0, x + 11.0, -96.0], "#27553f")
  }

  engine = 85.0 + 140.0 * (seconds * 0.6).sin()
  for i, color in ["#c2283c", "#ffd75e", "#2b7bd6"] {
    x = engine - F64(i) * 27.0
    block(pen, x - 12.0, -112, 24, 12, color, round: 2)
    for wheel in [x - 7.0, x + 7.0] { dot(pen, wheel, -99, 3, ink) }
  }

  block(pen, engine + 4.0, -119, 5, 8, ink)
  shape(pen, [-128.0, -95.0, -118.0, -140.0, -90.0, -152.0, -58.0, -95.0], "#4f8a4d")
  shape(pen, [180.0, -95.0, 205.0, -158.0, 238.0, -140.0, 248.0, -95.0], "#4f8a4d")
  block(pen, -128, -96, 376, 8, "#6b4020")
}

fn draw_coffin(pen: Pen, seconds: F64) {
  shape(
    pen,
    [170.0, 0.0, 150.0, -135.0, 172.0, -185.0, 208.0, -185.0, 230.0, -135.0, 210.0, 0.0],
    ink,
  )
  shape(
    pen,
    [175.0, -6.0, 157.0, -134.0, 176.0, -178.0, 204.0, -178.0, 223.0, -134.0, 205.0, -6.0],
    "#a82244",
  )
  block(pen, 174, -168, 32, 20, cream, round: 7)
  line(pen, [-92.0, 0.0, -92.0, -110.0], 3.0, ink)
  line(pen, [-112.0, -110.0, -108.0, -96.0, -76.0, -96.0, -72.0, -110.0], 3.0, ink)
  for x in [-112.0, -92.0, -72.0] {
    block(pen, x - 3.0, -130, 6, 21, cream)
    oval(pen, x, -136, 3, 5.0 + (seconds * 9.0 + x).sin(), "#ffb03a")
  }
}
