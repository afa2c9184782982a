// Paints one frame, from the back to the front.
import browser
import math { pi }
import ../rules/arms
import ../rules/caver { Caver }
import ../rules/trip { Trip }
import ../rules/vector { mix }
import ./brush { Pen, placed }
import ./camera { Camera }
import ./figure { Mood }
import ./rock

pub fn paint(pen: Pen, trip: Trip, camera: Camera, seconds: F64) {
  look_through(pen, camera)
  (cave, lamp) = (trip.cave(), trip.lamp())
  in_view = cave.stretches.filter(it => camera.shows(it.middle(), it.extent() + 20.0))
  surveyed = trip.survey.stretches(cave).filter(it => camera.shows(it.middle(), it.extent()))

  rock.draw_beds(pen, camera)
  rock.draw_passages(pen, in_view, surveyed, lamp)
  rock.draw_light(pen, cave, lamp)
  rock.draw_far_wall(pen, surveyed)
  draw_caver(pen, trip, seconds)
  rock.draw_gloom(pen, camera, lamp.position, 1.0)
}

// After this, the pen works in the world's centimeters.
fn look_through(pen: Pen, camera: Camera) {
  scale = camera.zoom * F64(pen.canvas.width) / camera.screen.x
  corner = camera.top_left() * -scale
  pen.set_transform(scale, 0, 0, scale, corner.x, corner.y)
  pen.line_cap = :round
  pen.line_join = :round
}

fn draw_caver(pen: Pen, trip: Trip, seconds: F64) {
  (cave, pose, stride) = (trip.cave(), trip.caver.pose(), trip.caver.stride())
  figure.draw_arm(pen, arms.crawling(cave, pose, stride + pi), figure.shaded_suit)
  figure.draw_body(pen, pose)
  figure.draw_arm(pen, arms.crawling(cave, pose, stride), figure.suit)

  gaze = mix(pose.heading, trip.lamp().aim, 0.6) + 14.0 * pose.belly.sign
  is_blinking = seconds.floor_mod(3.7) > 3.55
  placed(
    pen,
    pose.helmet,
    () => figure.draw_head(pen, mood_of(trip.caver), is_blinking),
    degrees: gaze,
    flip: pose.belly.sign,
  )
}

fn mood_of(caver: Caver) -> Mood {
  if caver.trouble() is not none { return :straining }
  if caver.is_holding_breath() { :puffed } else { :calm }
}
