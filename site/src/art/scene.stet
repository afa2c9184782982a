// Paints one frame, from the back to the front.
import browser
import math { pi }
import ../rules/arms
import ../rules/caver { Caver }
import ../rules/handover
import ../rules/hollow { Cellar }
import ../rules/trip { Trip }
import ../rules/vector { mix, xy }
import ./brush { Pen, placed }
import ./camera { Camera }
import ./cellars
import ./figure { Mood }
import ./marks
import ./owners
import ./props
import ./rock
import ./village

// `gloom` is how dark it is away from her lamp, from 0 to 1.
pub fn paint(pen: Pen, trip: Trip, camera: Camera, gloom: F64, seconds: F64) {
  // The light that's painted is from the lamp that surveys.
  claim before rock.draw_light(_, lit, by_lamp) {
    identical(by_lamp, trip.lamp()) and identical(lit, trip.cave())
  }

  claim rock.draw_light.calls.size == 1

  look_through(pen, camera)
  (cave, lamp) = (trip.cave(), trip.lamp())
  in_view = cave.stretches.filter(it => camera.shows(it.middle(), it.extent() + 20.0))
  surveyed = trip.survey.stretches(cave).filter(it => camera.shows(it.middle(), it.extent()))

  rock.draw_beds(pen, camera)
  rock.draw_passages(pen, in_view, surveyed, lamp)
  rock.draw_light(pen, cave, lamp)
  rock.draw_far_wall(pen, surveyed)
  village.draw(pen, camera)
  for cellar in Cellar.all {
    if camera.shows(cellar.hatch(), 280.0) {
      placed(pen, cellar.hatch(), () => draw_cellar(pen, cellar, trip, seconds))
    }
  }

  draw_props(pen, trip, seconds)
  if handover.beat_at(trip.seconds_in_cellar()) == :unaware {
    draw_caver(pen, trip, seconds)
  } else {
    draw_visitor(pen, trip, seconds)
  }

  marks.draw_widths(pen, trip.survey.entries(cave))
  marks.draw_trouble(pen, trip, seconds)
  rock.draw_gloom(pen, camera, lamp.position, gloom)
}

// After this, the pen works in the world's centimeters.
fn look_through(pen: Pen, camera: Camera) {
  scale = camera.zoom * F64(pen.canvas.width) / camera.screen.x
  corner = camera.top_left() * -scale
  pen.set_transform(scale, 0, 0, scale, corner.x, corner.y)
  pen.line_cap = :round
  pen.line_join = :round
}

fn draw_cellar(pen: Pen, cellar: Cellar, trip: Trip, seconds: F64) {
  // Her helmet pushes the hatch open.
  below = trip.caver.pose().helmet - cellar.hatch()
  opened = if below.x.abs() < 80.0 { ((18.0 - below.y) / 26.0).clamp(0.0, 1.0) } else { 0.0 }
  cellars.draw_room(pen, cellar, opened, seconds)
  visit = if trip.cellar() == cellar { trip.seconds_in_cellar() } else { 0.0 }
  placed(pen, xy(92.0, 0.0), () => owners.draw(pen, cellar, visit))
}

fn draw_props(pen: Pen, trip: Trip, seconds: F64) {
  props.draw_ladder(pen)
  for find in trip.finds {
    placed(pen, find.position(), () => props.draw_find(pen, find, seconds))
  }

  props.draw_bag(pen, trip.bag)
  for root in hollow.roots {
    placed(pen, root, () => props.draw_root(pen, trip.bag.snapped_roots.has(root)))
  }
}

fn draw_caver(pen: Pen, trip: Trip, seconds: F64) {
  (cave, pose, stride) = (trip.cave(), trip.caver.pose(), trip.caver.stride())
  figure.draw_arm(pen, arms.crawling(cave, pose, stride + pi), figure.shaded_suit)
  figure.draw_body(pen, pose)
  figure.draw_arm(pen, arms.crawling(cave, pose, stride), figure.suit)

  gaze = mix(pose.heading, trip.lamp().aim, 0.6) + 14.0 * pose.belly.sign
  is_blinking = seconds.floor_mod(3.7) > 3.55
  placed(
    pen,
    pose.helmet,
    () => figure.draw_head(pen, mood_of(trip.caver), is_blinking),
    degrees: gaze,
    flip: pose.belly.sign,
  )
}

// In a cellar she faces the owner, whichever way up she came. She waves, and holds out the survey.
fn draw_visitor(pen: Pen, trip: Trip, seconds: F64) {
  (cave, pose) = (trip.cave(), trip.caver.pose())
  wave = arms.reach(cave, pose, -160.0, -100.0 + 22.0 * (seconds * 7.0).sin())
  figure.draw_arm(pen, wave, figure.shaded_suit)
  figure.draw_body(pen, pose)

  is_offering = handover.beat_at(trip.seconds_in_cellar()) == :offering
  near = if is_offering {
    arms.reach(cave, pose, -25.0, -55.0)
  } else {
    arms.reach(cave, pose, 35.0, -25.0)
  }

  if is_offering and near is some(arm) {
    placed(pen, arm.hand + xy(8.0, -13.0), () => owners.draw_survey(pen))
  }

  figure.draw_arm(pen, near, figure.suit)
  placed(pen, pose.helmet, () => figure.draw_head(pen, :delighted, false), degrees: -18.0)
}

fn mood_of(caver: Caver) -> Mood {
  if caver.trouble() is not none { return :straining }
  if caver.is_holding_breath() { :puffed } else { :calm }
}
