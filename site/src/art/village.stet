// The village at dusk, on top of the cave.
import browser
import ../rules/hollow { Hollow }
import ../rules/vector { xy }
import ./brush { Pen, block, cream, dot, fill, ink, line, oval, placed, scatter, shape }
import ./camera { Camera }

const wall_colors = ["#d9a8a0", "#e8dcc0", "#a8c0c8", "#6d6284"]

pub fn draw(pen: Pen, camera: Camera, hollow: Hollow) {
  (from, to) = (camera.top_left(), camera.bottom_right())
  if from.y > 20.0 { return }
  draw_sky(pen, camera)
  draw_hills(pen, from.x, to.x, 190.0, "#4d4474")
  draw_hills(pen, from.x, to.x, 90.0, "#35405e")
  for x in between_houses([-190.0, 1790.0, 2520.0, 3280.0], hollow) {
    placed(pen, xy(x, 0.0), () => draw_tree(pen))
  }

  for x in between_houses([330.0, 760.0, 930.0], hollow) {
    placed(pen, xy(x, -4.0), () => draw_sheep(pen))
  }

  for house in hollow.houses {
    placed(pen, xy(house.hatch_x, 0.0), () => draw_house(pen, wall_colors[Int(house.cellar)]))
  }

  block(pen, from.x, -6, to.x - from.x, 16, "#4f8a4d")
  block(pen, -40, -12, 80, 16, "#8d8aa0", round: 4)
  draw_sign(pen, hollow.cave.names[0])
}

fn between_houses(places: [F64], hollow: Hollow) -> List<F64> {
  places.filter(x => hollow.houses.all(house => not (-260.0 < x - house.hatch_x < 380.0)))
}

fn draw_sign(pen: Pen, name: Str) {
  width = 12.0 * F64(max(name.size, 10))
  middle = 35.0 + width / 2.0
  line(pen, [middle, -4.0, middle, -80.0], 7.0, "#6b4020")
  block(pen, 35, -100, width, 36, "#c8935a", round: 4)
  brush.write(pen, name, middle, -76, 19, ink)
}

fn draw_sky(pen: Pen, camera: Camera) {
  (from, to) = (camera.top_left(), camera.bottom_right())
  sky = pen.create_linear_gradient(0, -700, 0, -60)
  sky.add_color_stop(0, "#151a3d")
  sky.add_color_stop(0.65, "#4a3b73")
  sky.add_color_stop(1, "#d9827a")
  pen.fill_style = sky
  pen.fill_rect(from.x, from.y, to.x - from.x, -from.y)
  for corner in camera.grid(110.0) {
    star = corner + xy(scatter(corner, 1.0), scatter(corner, 2.0)) * 110.0
    if star.y < -280.0 { dot(pen, star.x, star.y, 2.4 * scatter(corner, 3.0), cream) }
  }

  dot(pen, 1130, -500, 62, "{cream}18")
  dot(pen, 1130, -500, 42, cream)
}

fn draw_hills(pen: Pen, left: F64, right: F64, height: F64, color: Str) {
  skyline = List.filled_by(61, i => {
    x = vector.mix(left, right, F64(i) / 60.0)
    xy(x, -height * (0.75 + 0.3 * (x / 290.0 + height).sin()))
  })

  brush.trace_points(pen, skyline + [xy(right, 0.0), xy(left, 0.0)])
  fill(pen, color)
}

fn draw_tree(pen: Pen) {
  line(pen, [0.0, 0.0, 4.0, -170.0], 24.0, "#3d2a2a")
  for (x, y) in [(-55.0, -180.0), (60.0, -190.0), (0.0, -250.0)] {
    dot(pen, x, y, 72, "#27553f")
    dot(pen, x + 10.0, y - 12.0, 50, "#306549")
  }
}

fn draw_sheep(pen: Pen) {
  for x in [-18.0, 18.0] { line(pen, [x, 0.0, x, -25.0], 6.0, ink) }
  for (x, y) in [(-20.0, -38.0), (0.0, -46.0), (0.0, -34.0), (20.0, -38.0)] {
    dot(pen, x, y, 19, "#e6dfe6")
  }

  oval(pen, -42, -46, 14, 10, ink)
  dot(pen, -45, -49, 2.4, cream)
}

fn draw_house(pen: Pen, color: Str) {
  block(pen, 170, -440, 42, 120, "#8a4a42")
  block(pen, -145, -265, 410, 265, color)
  shape(pen, [-175.0, -260.0, -80.0, -400.0, 200.0, -400.0, 295.0, -260.0], "#4a3048")
  block(pen, 20, -190, 84, 190, "#2f6f6b", round: 8)
  dot(pen, 88, -92, 5, "#ffd75e")
  for x in [-105.0, 145.0] {
    block(pen, x - 6.0, -196, 92, 102, "#4a3048", round: 4)
    block(pen, x, -190, 80, 90, "#ffd98a")
    line(pen, [x + 40.0, -190.0, x + 40.0, -100.0], 5.0, "#4a3048")
    line(pen, [x, -145.0, x + 80.0, -145.0], 5.0, "#4a3048")
  }
}
