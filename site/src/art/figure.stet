// The caver. Every stroke of her stays inside the outline that the rules keep out of the rock.
import browser
import ../rules/arms { Arm, arm_radius }
import ../rules/body { Pose, helmet_radius }
import ../rules/likeness { Likeness }
import ../rules/vector { Disc, Vector, xy }
import ./brush { Pen, cream, dot, fill, ink, line, line_through, oval, placed, trace_sweep }
import ./paper { Sketch }

const suit = "#e5482d"
const shaded_suit = "#a82f22"
const bib = "#ffd75e"
const rubber = "#2f8f6b"
const skin = "#f3b48c"

pub type Mood = calm | puffed | straining | delighted

pub fn draw(pen: Pen, her: Likeness, mood: Mood, is_blinking: Bool, survey: Sketch) {
  draw_arm(pen, her.far_arm, shaded_suit)
  draw_body(pen, her.pose)
  if her.is_offering and her.near_arm is some(arm) {
    placed(pen, arm.hand + xy(14.0, -15.0), () => paper.draw(pen, survey))
  }

  draw_arm(pen, her.near_arm, suit)

  // Her chin is on the same side as her bib.
  placed(
    pen,
    her.pose.helmet,
    () => draw_head(pen, mood, is_blinking),
    degrees: her.gaze(),
    flip: her.pose.belly.sign,
  )
}

fn draw_body(pen: Pen, pose: Pose) {
  parts = pose.parts()
  neck = Disc { center: pose.helmet, radius: 6.5 }
  ankle = Disc { center: parts[5].center, radius: 5.6 }
  outline = [neck, parts[1], parts[2], parts[3], parts[4], ankle]
  sweep(pen, outline, 0.0, ink)
  sweep(pen, outline, -1.1, suit)

  // The bib shows which way her belly faces. As she rolls, it comes round to face the player.
  front = pose.belly.sign * (1.0 - pose.twist)
  sweep(pen, [1, 2, 3].map(i => patch(parts, i, front, 0.4)), 0.0, bib)
  sweep(pen, [1, 2, 3, 4].map(i => patch(parts, i, -pose.belly.sign, 0.16)), 0.0, shaded_suit)
  draw_belt(pen, parts[2], parts[3])
  pad = patch(parts, 4, front, 0.62)
  dot(pen, pad.center.x, pad.center.y, pad.radius, "#39304a")

  shin = (parts[4].center - ankle.center).degrees()
  placed(pen, ankle.center, () => draw_boot(pen), degrees: shin, flip: pose.belly.sign)
}

fn sweep(pen: Pen, discs: [Disc], grow: F64, color: Str) {
  pen.begin_path()
  for i in 1..discs.size { trace_sweep(pen, discs[i - 1], discs[i], grow) }
  fill(pen, color)
}

// A smaller disc inside one of her parts. A `side` of 1 or -1 puts it against one edge.
fn patch(parts: [Disc], i: Int, side: F64, size: F64) -> Disc {
  across = (parts[i - 1].center - parts[i + 1].center).unit().quarter_turn()
  radius = parts[i].radius * size
  Disc { center: parts[i].center + across * side * (parts[i].radius - radius - 1.1), radius }
}

fn draw_belt(pen: Pen, waist: Disc, hips: Disc) {
  belt = waist.blend(hips, 0.4)
  half = belt.radius - 0.8
  placed(
    pen,
    belt.center,
    () => {
      brush.block(pen, -2.2, -half, 4.4, half * 2.0, "#39304a")
      brush.ring(pen, Vector {}, 2.4, 1.1, "#d9dde8")
    },
    degrees: (waist.center - hips.center).degrees(),
  )
}

// Her knee is along x, and her toe is along y.
fn draw_boot(pen: Pen) {
  boot = [13.0, -5.4, -4.6, -5.4, -4.8, 5.5, -2.0, 7.1, 1.5, 7.0, 3.5, 4.6, 13.0, 5.4, 13.0, -5.4]
  brush.shape(pen, boot, rubber)
  line(pen, boot, 1.1, ink)
  line(pen, [-4.6, -4.6, -4.6, 4.8], 2.4, ink)
  line(pen, [10.6, -4.2, 10.6, 4.2], 1.4, "#8fe0b8")
}

fn draw_arm(pen: Pen, reach: Arm?, color: Str) {
  arm = reach else return
  line_through(pen, [arm.shoulder, arm.elbow, arm.hand], arm_radius * 2.0, ink)
  line_through(pen, [arm.shoulder, arm.elbow, arm.hand], arm_radius * 2.0 - 2.0, color)
  dot(pen, arm.hand.x, arm.hand.y, arm_radius, ink)
  dot(pen, arm.hand.x, arm.hand.y, arm_radius - 1.0, rubber)
}

// She looks along x, and her chin is along y.
fn draw_head(pen: Pen, mood: Mood, is_blinking: Bool) {
  dot(pen, 0, 0, helmet_radius, ink)
  dot(pen, 0, 0, helmet_radius - 1.0, if mood == :straining { "#f5917c" } else { skin })
  oval(pen, -5.8, 3.0, 3.8, 4.6, "#7a3418")
  draw_face(pen, mood, is_blinking)
  line(pen, [-2.5, -1.0, -1.0, 9.8], 0.9, ink)

  pen.begin_path()
  pen.arc(0, 0, helmet_radius - 1.0, 2.95, 6.05)
  fill(pen, "#f6f7fb")
  line(pen, [-10.4, 2.0, 10.4, -2.4], 1.3, ink)
  line(pen, [-9.0, -2.6, 5.0, -5.6], 1.8, "#2b7bd6")
  dot(pen, 6.0, -5.2, 3.5, ink)
  dot(pen, 6.3, -5.2, 2.4, "#ffe873")
}

fn draw_face(pen: Pen, mood: Mood, is_blinking: Bool) {
  dot(pen, 1.8, 5.6, if mood == :puffed { 2.8 } else { 1.8 }, "#ee7f6f")
  if mood == :straining or is_blinking {
    line(pen, [3.4, 0.8, 6.4, 2.0, 3.4, 3.0], 0.9, ink)
  } else {
    dot(pen, 5.2, 1.8, 2.4, cream)
    dot(pen, 6.0, 1.8, 1.3, ink)
  }

  match mood {
    :calm => line(pen, [4.2, 6.4, 5.6, 7.0, 7.2, 6.4], 0.8, ink)
    :puffed => dot(pen, 6.4, 6.4, 1.2, ink)
    :straining => line(pen, [4.0, 7.2, 5.4, 6.2, 7.4, 6.4], 0.9, ink)
    :delighted => brush.shape(pen, [3.0, 5.6, 8.4, 5.0, 6.6, 7.8, 4.4, 8.0], ink)
  }
}
