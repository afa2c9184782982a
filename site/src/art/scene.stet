// Paints one frame, from the back to the front.
import browser
import ../rules/handover
import ../rules/hollow { House }
import ../rules/likeness
import ../rules/plan
import ../rules/trip { Trip }
import ../rules/vector { xy }
import ./brush { Pen, placed }
import ./camera { Camera }
import ./cellars
import ./figure { Mood }
import ./marks
import ./owners
import ./paper { Sketch }
import ./props
import ./rock
import ./village

// `gloom` is how dark it is away from her lamp, from 0 to 1.
pub fn paint(pen: Pen, trip: Trip, camera: Camera, gloom: F64, seconds: F64) {
  // The light that's painted is from the lamp that surveys.
  claim before rock.draw_light(_, lit, by_lamp) {
    identical(by_lamp, trip.lamp()) and identical(lit, trip.cave())
  }

  claim rock.draw_light.calls.size == 1

  // She's painted once, in the pose whose limits are proved.
  claim before figure.draw(_, her, _, _, _) { her.is_true_to(trip) }
  claim figure.draw.calls.size == 1

  // Whoever holds the paper, it's this trip's survey that's on it.
  claim before paper.draw(_, shown) { identical(shown.air, trip.survey.air(trip.cave())) }

  look_through(pen, camera)
  (cave, lamp) = (trip.cave(), trip.lamp())
  in_view = cave.air.filter(it => camera.shows(it.middle(), it.extent() + 20.0))
  entries = trip.survey.entries(cave)
  sketch = Sketch { air: trip.survey.air(cave), frame: plan.frame(entries, trip.hollow) }
  surveyed = sketch.air.filter(it => camera.shows(it.middle(), it.extent()))

  rock.draw_beds(pen, camera)
  rock.draw_passages(pen, in_view, surveyed, lamp)
  rock.draw_light(pen, cave, lamp)
  rock.draw_far_wall(pen, surveyed)
  village.draw(pen, camera, trip.hollow)
  for house in trip.hollow.houses {
    if camera.shows(house.hatch(), 280.0) {
      placed(pen, house.hatch(), () => draw_cellar(pen, house, trip, sketch, seconds))
    }
  }

  draw_props(pen, trip, seconds)
  is_blinking = seconds.floor_mod(3.7) > 3.55
  figure.draw(pen, likeness.of(trip, seconds), mood_of(trip), is_blinking, sketch)

  marks.draw_widths(pen, entries)
  marks.draw_trouble(pen, trip, seconds)
  rock.draw_gloom(pen, camera, lamp.position, gloom)
}

// After this, the pen works in the world's centimeters.
fn look_through(pen: Pen, camera: Camera) {
  scale = camera.zoom * F64(pen.canvas.width) / camera.screen.x
  corner = camera.top_left() * -scale
  pen.set_transform(scale, 0, 0, scale, corner.x, corner.y)
  pen.line_cap = :round
  pen.line_join = :round
}

fn draw_cellar(pen: Pen, house: House, trip: Trip, sketch: Sketch, seconds: F64) {
  cellars.draw_room(pen, house.cellar, house.hatch_lift(trip.caver.pose().helmet), seconds)
  visit = if trip.house() == house { trip.seconds_in_cellar() } else { 0.0 }
  placed(pen, xy(92.0, 0.0), () => owners.draw(pen, house.cellar, visit, sketch))
}

fn draw_props(pen: Pen, trip: Trip, seconds: F64) {
  props.draw_ladder(pen, trip.hollow.start.helmet.y - 22.0)
  for spot in trip.hollow.spots.filter(it => trip.finds.has(it.find)) {
    placed(pen, spot.position, () => props.draw_find(pen, spot.find, seconds))
  }

  props.draw_bag(pen, trip.bag)
  for root in trip.hollow.roots {
    placed(pen, root, () => props.draw_root(pen, trip.bag.snapped_roots.has(root)))
  }
}

fn mood_of(trip: Trip) -> Mood {
  if handover.beat_at(trip.seconds_in_cellar()) != :unaware { return :delighted }
  if trip.trouble() is not none { return :straining }
  if trip.caver.is_holding_breath() { :puffed } else { :calm }
}
