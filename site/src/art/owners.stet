// The people who own the cellars. Each is drawn facing left, with the origin between their feet.
import browser
import math { pi }
import ../rules/handover { Beat }
import ../rules/hollow { Cellar }
import ../rules/vector { Vector, xy }
import ./brush { Pen, block, cream, dot, ink, line, oval, placed, ring, shape }
import ./paper { Sketch }

data Look { skin: Str, top: Str, trousers: Str, drink: Str }

table look_of(cellar: Cellar) -> Look {
  :jam     => Look { skin: "#f3c4a4", top: "#8a5bb0", trousers: "#5d4a58", drink: "#7a1f4e" }
  :beer    => Look { skin: "#e0a078", top: "#2f8f8b", trousers: "#2c3a5e", drink: "#f0b02a" }
  :railway => Look { skin: "#96603f", top: "#e0a030", trousers: "#3a3a4e", drink: "#c8935a" }
  :crypt   => Look { skin: "#d5e0e0", top: "#33283f", trousers: "#241c2e", drink: "#d42038" }
}

// `seconds` counts from when she came up through the hatch.
pub fn draw(pen: Pen, cellar: Cellar, seconds: F64, survey: Sketch) {
  beat = handover.beat_at(seconds)
  fright = ((seconds - Beat.startled.starts_at) / 0.55).clamp(0.0, 1.0)
  placed(pen, xy(0.0, -26.0 * (fright * pi).sin()), () => {
    if beat == :unaware { pen.scale(-1, 1) }
    draw_person(pen, cellar, beat, survey)
  })

  draw_drink(pen, look_of(cellar).drink, fright)
  if beat == :startled { draw_cry(pen, handover.cry(cellar)) }
}

fn draw_person(pen: Pen, cellar: Cellar, beat: Beat, survey: Sketch) {
  look = look_of(cellar)
  is_alarmed = beat is :startled | :offering
  if cellar == :crypt {
    shape(
      pen,
      [-27.0, -146.0, -14.0, -118.0, -38.0, -14.0, 42.0, -14.0, 14.0, -118.0, 29.0, -146.0],
      "#a82244",
    )
  }

  draw_arm(
    pen,
    look,
    if is_alarmed {
      [xy(15, -110), xy(36, -120), xy(40, -146)]
    } else {
      [xy(15, -110), xy(31, -90), xy(20, -72)]
    },
  )
  for x in [-9.0, 9.0] {
    line(pen, [x, -60.0, x, -8.0], 15.0, ink)
    line(pen, [x, -60.0, x, -8.0], 12.6, look.trousers)
    oval(pen, x - 4.0, -4, 11, 4.5, ink)
  }

  block(pen, -22.2, -121.2, 44.4, 70.4, ink, round: 17)
  block(pen, -21, -120, 42, 68, look.top, round: 16)
  if cellar is :jam | :beer {
    shape(pen, [-12.0, -106.0, 6.0, -106.0, 13.0, -44.0, -20.0, -44.0], cream)
  }

  if cellar is :railway | :crypt { shape(pen, [-11.0, -119.0, 7.0, -119.0, -3.0, -90.0], cream) }
  placed(
    pen,
    xy(-1.0, -136.0),
    () => draw_head(pen, cellar, is_alarmed),
    degrees: if beat == :reading { -12.0 } else { 0.0 },
  )
  if beat == :reading {
    placed(pen, xy(-52.0, -114.0), () => paper.draw(pen, survey), degrees: -10.0)
  }

  draw_arm(
    pen,
    look,
    if beat == :startled {
      [xy(-15, -110), xy(-36, -120), xy(-42, -146)]
    } else {
      [xy(-15, -110), xy(-25, -86), xy(-45, -96)]
    },
  )
}

fn draw_arm(pen: Pen, look: Look, joints: [Vector]) {
  brush.line_through(pen, joints, 11.4, ink)
  brush.line_through(pen, joints, 9.0, look.top)
  dot(pen, joints[2].x, joints[2].y, 6.2, ink)
  dot(pen, joints[2].x, joints[2].y, 5.0, look.skin)
}

fn draw_head(pen: Pen, cellar: Cellar, is_alarmed: Bool) {
  dot(pen, 0, 0, 18.2, ink)
  dot(pen, 0, 0, 17, look_of(cellar).skin)
  for x in [-9.0, 2.0] {
    dot(pen, x, -1, if is_alarmed { 5.0 } else { 3.2 }, "#ffffff")
    dot(pen, x - 1.2, -0.4, 1.7, ink)
  }

  if is_alarmed {
    oval(pen, -3, 10, 4, 5, ink)
  } else {
    line(pen, [-9.0, 8.0, -6.0, 10.0, -1.0, 10.0, 3.0, 8.0], 1.3, ink)
  }

  draw_hair(pen, cellar)
}

fn draw_hair(pen: Pen, cellar: Cellar) {
  match cellar {
    :jam => {
      oval(pen, 1, -13, 16, 6.5, "#e6e6f0")
      dot(pen, 11, -21, 8, "#e6e6f0")
      for x in [-9.0, 2.0] { ring(pen, xy(x, -1.0), 5.4, 1.0, ink) }
    }
    :beer => for at in [xy(-12, -14), xy(-2, -18), xy(9, -15), xy(16, -6), xy(17, 5)] {
      dot(pen, at.x, at.y, 8, "#c8481f")
    }
    :railway => {
      block(pen, -16, -23, 33, 15, "#23407a", round: 5)
      line(pen, [-24.0, -8.0, 16.0, -9.0], 3.0, ink)
      dot(pen, -8, -16, 2.6, "#ffd75e")
      oval(pen, 13.5, -3, 3.2, 5.5, "#b9b6c4")
      line(pen, [-4.0, 2.0, -6.0, 5.0, -3.0, 5.5], 1.0, ink)
    }
    :crypt => {
      shape(
        pen,
        [
          -17.0, -7.0, -11.0, -17.0, 2.0, -20.0, 14.0, -14.0, 18.5, 1.0, 8.0, -11.0, -3.0, -6.0,
          -10.0, -12.0,
        ],
        ink,
      )
      for x in [-7.0, -1.0] { shape(pen, [x, 9.5, x + 1.3, 15.0, x + 2.6, 9.5], "#ffffff") }
    }
  }
}

// Whatever they were holding ends up on the floor. `fallen` runs from 0 to 1.
fn draw_drink(pen: Pen, color: Str, fallen: F64) {
  if fallen == 1.0 { oval(pen, 82, -1, 24, 2.6, color) }
  place = xy(47.0 + 16.0 * fallen, -108.0 - 150.0 * fallen + 251.0 * fallen * fallen)
  placed(pen, place, () => {
    block(pen, -7, -9, 14, 18, "#e8f4f8", round: 3)
    block(pen, -5.5, -4, 11, 11.5, color, round: 2)
  }, degrees: 450.0 * fallen)
}

fn draw_cry(pen: Pen, words: Str) {
  block(pen, -162, -178, 112, 30, "#ffffff", round: 14)
  shape(pen, [-66.0, -172.0, -26.0, -158.0, -66.0, -156.0], "#ffffff")
  brush.write(pen, words, -106, -158.5, 13, ink)
}
