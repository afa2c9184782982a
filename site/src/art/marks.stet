// Marks that are drawn over the scene to help the player.
import browser
import ../rules/bag { careful_pace }
import ../rules/caver { Effort }
import ../rules/survey
import ../rules/trip { Trip }
import ../rules/vector { Vector }
import ./brush { Pen, cream, dot, line, placed, ring, write }

// She chalks each squeeze's width on the rock beside it.
pub fn draw_widths(pen: Pen, entries: [survey.Entry]) {
  for entry in entries {
    squeeze = entry.squeeze else continue
    air = survey.narrow_end(squeeze)
    across = squeeze.direction().quarter_turn()
    for way in [across, -across] {
      placed(
        pen,
        air.center + way * (air.radius + 5.0),
        () => draw_arrow(pen),
        degrees: way.degrees(),
      )
    }

    label = air.center + across * (air.radius + 24.0 + 12.0 * across.x.abs())
    write(pen, "{survey.width(squeeze)} cm", label.x, label.y + 3.0, 10, "{cream}d0")
  }
}

fn draw_arrow(pen: Pen) {
  line(pen, [4.0, -3.0, 0.0, 0.0, 11.0, 0.0, 0.0, 0.0, 4.0, 3.0], 1.1, "{cream}d0")
}

// A ring pulses around whatever is holding her up.
pub fn draw_trouble(pen: Pen, trip: Trip, seconds: F64) {
  spot = trouble_spot(trip) else return
  pulse = (seconds * 1.3).floor_mod(1.0)
  ring(pen, spot, 13.0 + 16.0 * pulse, 2.2, "rgb(255 255 255 / {1.0 - pulse})")
}

fn trouble_spot(trip: Trip) -> Vector? {
  if trip.bag.snagged_on is not none { return trip.bag.position() }
  pose = trip.caver.pose()
  match try trip.trouble() {
    :chest_too_thick | :out_of_breath | :no_room_to_roll => pose.shoulders().center
    :held_at_corner => pose.waist().center
    :rock_ahead => none
  }
}

// The dots from her helmet to the pointer are green while she's slow enough for her bag.
pub fn draw_dots(pen: Pen, helmet: Vector, pointer: Vector, effort: Effort) {
  color = match effort {
    :crawl(direction) => if direction.length() <= careful_pace { "#5df0a8" } else { "#ff8a3d" }
    :back_out => "#7cc4ff"
    :rest | :balk(_) => return
  }

  way = (pointer - helmet).unit()
  for distance in 18..helmet.distance_to(pointer).to_int_clamped() - 6 by 7 {
    at = helmet + way * F64(distance)
    dot(pen, at.x, at.y, 1.6, brush.ink)
    dot(pen, at.x, at.y, 1.1, color)
  }

  ring(pen, pointer, 4.5, 2.4, brush.ink)
  ring(pen, pointer, 4.5, 1.4, color)
}
