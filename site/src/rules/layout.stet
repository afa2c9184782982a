// Fits the survey to the paper that it's read on, and says what's written where.
import ./hollow { Hollow }
import ./labels { Label, Wish }
import ./plan { Frame }
import ./survey { Entry, Survey }
import ./vector { Vector, xy }

// At this font size, even a digit is 10 pixels high.
const font_pixels = 14.0

// These are in pixels to the centimeter. On a smaller scale than the first, the labels would bury
// the passages, so the sheet opens zoomed in to the second.
const least_scale = 0.15
const zoomed_scale = 0.22

pub data Layout {
  // All that the paper has room for, and the part of that which shows as it opens.
  paper: Frame,
  opening: Frame,
  // The font size, in centimeters.
  unit: F64,
  labels: List<Label>,
}

// `pixels` is the paper's size.
pub fn of(surveyed: Survey, hollow: Hollow, helmet: Vector, pixels: Vector) -> Layout {
  claim labels.are_apart(result.labels)

  entries = surveyed.entries(hollow.cave)
  frame = plan.frame(entries, hollow)
  fitting_scale = min(pixels.x / frame.size.x, pixels.y / frame.size.y)
  scale = if fitting_scale < least_scale { zoomed_scale } else { fitting_scale }
  (shown, unit) = (pixels / scale, font_pixels / scale)

  // It's centered on her, as nearly as it can be without showing blank paper for nothing.
  slack = xy(max(frame.size.x - shown.x, 0.0), max(frame.size.y - shown.y, 0.0))
  opening = Frame.around(Frame.around(frame.middle(), slack).nearest_to(helmet), shown)
  paper = Frame.around(frame.middle(), pixels / fitting_scale)
  wanted = wishes(surveyed, hollow, entries, opening, unit)
  Layout {
    paper,
    opening,
    unit,
    labels: labels.arrange(wanted, paper, marks(entries, helmet, hollow.start.helmet, unit)),
  }
}

pub fn Layout.zoom(self) -> F64 { @paper.size.x / @opening.size.x }

// The middle of what shows as it opens, from 0 to 1 across and down the paper.
pub fn Layout.focus(self) -> Vector {
  offset = @opening.middle() - @paper.corner
  xy(offset.x / @paper.size.x, offset.y / @paper.size.y)
}

// No label may hide her, the start of her route, or the line across a squeeze.
fn marks(entries: [Entry], helmet: Vector, start: Vector, unit: F64) -> List<Frame> {
  tapes = entries.filter_map(entry => entry.squeeze).map(squeeze => {
    (from, to) = plan.tape_across(squeeze, unit)
    Frame.around(from.blend(to, 0.5), xy((to.x - from.x).abs(), (to.y - from.y).abs()))
  })

  tapes + [Frame.around(helmet, xy(unit, unit)), Frame.around(start, Vector {})]
}

fn wishes(
  surveyed: Survey,
  hollow: Hollow,
  entries: [Entry],
  opening: Frame,
  unit: F64,
) -> List<Wish> {
  var wanted: List<Wish> = [scale_wish(opening, unit), start_wish(hollow, unit)]
  for place in plan.question_marks(surveyed, hollow.cave, hollow.houses, 0.5 * unit) {
    wanted.push(Wish { kind: :goes_on, words: "?", size: size_of("?", unit), places: [place] })
  }

  wanted.extend(entries.filter_map(entry => width_wish(entry, entries, unit)))
  for i, entry in entries {
    places = plan.number_places(entry, entries, hollow.houses)
    wanted.push(Wish { kind: :number, words: "{i + 1}", size: xy(1.5, 1.5) * unit, places })
  }

  wanted
}

// This is room enough for bold lettering in a wide font.
fn size_of(words: Str, unit: F64) -> Vector { xy(0.7 * F64(words.size) + 0.2, 1.3) * unit }

// It has a bar of 100 cm before its words, and goes in a corner of what shows.
fn scale_wish(opening: Frame, unit: F64) -> Wish {
  size = size_of("1 m", unit) + xy(100.0, 0.0)
  inset = size / 2.0 + xy(0.7, 0.4) * unit
  (near, far) = (opening.corner + inset, opening.far_corner() - inset)
  Wish { kind: :scale, words: "1 m", size, places: [xy(near.x, far.y), near, xy(far.x, near.y)] }
}

// It goes under the floor that she set out from.
fn start_wish(hollow: Hollow, unit: F64) -> Wish {
  (start, down, size) = (hollow.start.helmet, xy(0.0, 1.0), size_of("Start", unit))
  floor = start + down * hollow.cave.sight(start, down, 100.0)
  Wish { kind: :start, words: "Start", size, places: [beside(floor, down, size)] }
}

// It goes at whichever end of the line is farther from the other passages, and may slide a little.
fn width_wish(entry: Entry, entries: [Entry], unit: F64) -> Wish? {
  squeeze = try entry.squeeze
  words = "{survey.width(squeeze)} cm"
  (from, to) = plan.tape_across(squeeze, unit)
  (across, size) = ((to - from).unit(), size_of(words, unit))
  ends = [beside(to, across, size), beside(from, -across, size)]
  slide = across.quarter_turn() * 0.5 * unit
  places = plan.farthest_first(ends, plan.others_than(entry, entries))
    .flat_map(end => [end, end + slide, end - slide])
  Wish { kind: :width, words, size, places }
}

// The middle of a box that's just clear of a place, in some direction.
fn beside(place: Vector, way: Vector, size: Vector) -> Vector {
  place + way * 0.55 * size.dot(xy(way.x.abs(), way.y.abs()))
}
