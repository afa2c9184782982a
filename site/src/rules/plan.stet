// Lays the survey out as a drawing, in the cave's own centimeters.
import ./cave { Cave, Stretch }
import ./hollow { Hollow, House }
import ./leads { Lead }
import ./survey { Entry, Survey }
import ./vector { Disc, Vector, toward, xy }

pub data Frame { corner: Vector, size: Vector }

pub fn Frame.around(middle: Vector, size: Vector) -> Frame {
  Frame { corner: middle - size / 2.0, size }
}

pub fn Frame.middle(self) -> Vector { @corner + @size / 2.0 }
pub fn Frame.far_corner(self) -> Vector { @corner + @size }

pub fn Frame.holds(self, inner: Frame) -> Bool {
  @corner.x <= inner.corner.x
    and inner.far_corner().x <= @far_corner().x
    and @corner.y <= inner.corner.y
    and inner.far_corner().y <= @far_corner().y
}

pub fn Frame.is_clear_of(self, other: Frame) -> Bool {
  @far_corner().x <= other.corner.x
    or other.far_corner().x <= @corner.x
    or @far_corner().y <= other.corner.y
    or other.far_corner().y <= @corner.y
}

// The point of the frame that's nearest to a place.
pub fn Frame.nearest_to(self, place: Vector) -> Vector {
  xy(place.x.clamp(@corner.x, @far_corner().x), place.y.clamp(@corner.y, @far_corner().y))
}

// The houses whose cellars her lamp has shone up into.
pub fn houses(entries: [Entry], hollow: Hollow) -> List<House> {
  hollow.houses.filter(house => entries.any(entry => entry.stretches.any(it => is_in(house, it))))
}

// A stretch that starts under the hatch isn't in the cellar, since it can be lit with the hatch
// shut.
fn is_in(house: House, stretch: Stretch) -> Bool { house.has(stretch.from.center) }

fn is_in_a_cellar(stretch: Stretch, houses: [House]) -> Bool {
  houses.any(house => is_in(house, stretch))
}

// A frame around all that has been surveyed, with a margin for the labels.
pub fn frame(entries: [Entry], hollow: Hollow) -> Frame {
  var points = entries.flat_map(entry => entry.stretches.map(stretch => stretch.middle()))
  for house in houses(entries, hollow) { points.push(house.hatch() + xy(40.0, -190.0)) }
  var low = hollow.start.helmet, high = hollow.start.helmet
  for point in points {
    low = xy(min(low.x, point.x), min(low.y, point.y))
    high = xy(max(high.x, point.x), max(high.y, point.y))
  }

  Frame { corner: low - 130.0, size: high - low + 260.0 }
}

// The places for a passage's number. The first is as far as it can be from the other passages, its
// squeeze and its cellar.
pub fn number_places(entry: Entry, entries: [Entry], houses: [House]) -> List<Vector> {
  var taken = others_than(entry, entries)
  if entry.squeeze is some(squeeze) { taken.push(squeeze) }
  taken.extend(entry.stretches.filter(it => is_in_a_cellar(it, houses)))
  farthest_first(entry.stretches.map(stretch => stretch.middle()), taken)
}

pub fn others_than(entry: Entry, entries: [Entry]) -> List<Stretch> {
  entries.filter(other => other.name != entry.name).flat_map(other => other.stretches)
}

pub fn farthest_first(places: [Vector], taken: [Stretch]) -> List<Vector> {
  places
    .map(place => (place, taken.map(it => it.middle().distance_to(place)).min() else 0.0))
    .sorted_by(((_, distance)) => -distance)
    .map(((place, _)) => place)
}

// The ends of the line that's ruled across a squeeze. `unit` is the font size.
pub fn tape_across(squeeze: Stretch, unit: F64) -> (Vector, Vector) {
  air = survey.narrow_end(squeeze)
  half = squeeze.direction().quarter_turn() * (air.radius + 0.6 * unit)
  (air.center - half, air.center + half)
}

// Where to put the question marks, each `gap` beyond what was seen. A cellar is drawn as a whole
// house, so a lead inside one gets none.
pub fn question_marks(survey: Survey, cave: Cave, houses: [House], gap: F64) -> List<Vector> {
  claim result.size == leads.of(survey, cave).count(lead => not is_indoors(lead, cave, houses))

  leads.of(survey, cave)
    .filter(lead => not is_indoors(lead, cave, houses))
    .map(lead => beyond(lead, cave, gap))
}

fn is_indoors(lead: Lead, cave: Cave, houses: [House]) -> Bool {
  is_in_a_cellar(cave.stretches[lead.seen], houses)
    and is_in_a_cellar(cave.stretches[lead.unseen], houses)
}

// Two stretches meet where the later one starts. What's drawn has a round end there, unless that's
// a chamber's wall.
fn beyond(lead: Lead, cave: Cave, gap: F64) -> Vector {
  later = cave.stretches[max(lead.seen, lead.unseen)]
  way = if lead.unseen > lead.seen { later.direction() } else { -later.direction() }
  bulge = if cave.is_mouth(lead.unseen) and lead.unseen > lead.seen {
    0.0
  } else {
    later.from.radius
  }

  later.from.center + way * (bulge + gap)
}

// An SVG path that covers the air of these stretches.
pub fn outline(stretches: [Stretch]) -> Text {
  var path = ""
  for stretch in stretches {
    heading = stretch.direction().degrees()
    spread = stretch.from.spread_to(stretch.to)
    path.add("M{arc(stretch.from, heading + spread, 360.0 - 2.0 * spread)}")
    path.add("L{arc(stretch.to, heading - spread, 2.0 * spread)}Z")
  }

  path
}

fn arc(disc: Disc, from: F64, degrees: F64) -> Text {
  start = disc.center + toward(from) * disc.radius
  end = disc.center + toward(from + degrees) * disc.radius
  large_flag = if degrees > 180.0 { 1 } else { 0 }
  "{pair(start)}A{pair(xy(disc.radius, disc.radius))} 0 {large_flag} 1 {pair(end)}"
}

pub fn pair(point: Vector) -> Text { "{point.x.round_to(1)},{point.y.round_to(1)}" }

test "a level stretch is outlined by two half circles" {
  from = Disc { center: xy(100, 50), radius: 20 }
  expect outline([Stretch { passage: 0, from, to: Disc { ..from, center: xy(130, 50) } }])
    == "M100,70A20,20 0 0 1 100,30L130,30A20,20 0 0 1 130,70Z"
}
