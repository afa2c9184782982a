// The fifty caves. Each but the first is dug afresh from its number, and always comes out the same.
import random { Rng }
import ./badger
import ./body { Pose }
import ./cave { Cave }
import ./hollow { Cellar, Find, Hollow, House, Spot }
import ./names
import ./passage { Passage, Waypoint, via }
import ./tunnel { Face, Feature, Tunnel, grotto_width, pick }
import ./vector { Vector, xy }
import ./workings { Workings }

pub const cave_count = 50
pub type CaveNumber = Int where 1 <= it <= cave_count

// Most seeds dig themselves into a corner. For each cave from 2 on, this has an early one whose
// cave passes the tests. Changing one, or how anything is dug, would spoil people's logbooks and
// links.
const seeds: List<Int> = [
  570, 132, 446, 189, 150, 121, 171, 764, 566, 44, 93, 1317, 692, 68, 791, 308, 220, 591, 166, 77,
  94, 528, 1041, 167, 1825, 473, 1562, 1625, 964, 5, 65, 1033, 2845, 84, 259, 381, 348, 323, 474,
  1203, 103, 204, 271, 608, 7, 3639, 1309, 89, 405,
]

pub fn all() -> List<CaveNumber> {
  claim result.size == 50 and (every number in 1..=50 { result[number - 1] == number })

  List.filled_by(cave_count, i => CaveNumber(i + 1))
}

pub fn is_sporting(number: CaveNumber) -> Bool { number >= 26 }

pub fn numbered(number: CaveNumber) -> Hollow {
  if number == 1 { return badger.lay_out() }
  dig(number, seeds[number - 2]) else panic("its seed digs no cave")
}

fn dig(number: CaveNumber, seed: Int) -> Hollow? {
  var rng = random.stream(seed, number)
  (pot, start) = entrance(edit rng)
  dug = try workings.dig(pot, obstacles(number, edit rng), edit rng)
  furnish(number, pot, start, dug.tunnels, edit rng)
}

// What she meets on the way to each cellar, at the least.
fn obstacles(number: CaveNumber, edit rng: Rng) -> List<Feature> {
  if is_sporting(number) {
    return [:squeeze, :squeeze, :root, :left_corner, :right_corner]
  }

  [:squeeze, :root, if rng.below(2) == 0 { :left_corner } else { :right_corner }]
}

// A pot with a ladder in it, and a chamber at the bottom. She lies there as she does in cave 1.
fn entrance(edit rng: Rng) -> (List<Waypoint>, Pose) {
  shift = xy(pick(edit rng, -30, 90), pick(edit rng, -50, 60))
  pot: List<Waypoint> = [
    via(0, 30, 60),
    via(pick(edit rng, -6, 12), 100, pick(edit rng, 56, 76)),
    via(pick(edit rng, -14, 20), 220.0 + shift.y / 2.0, pick(edit rng, 60, 130)),
    via(-5, 360.0 + shift.y, 88),
    via(120.0 + shift.x, 385.0 + shift.y, 104),
    via(270.0 + shift.x, 388.0 + shift.y, 84),
  ]

  (pot, Pose { ..badger.start, helmet: badger.start.helmet + shift })
}

// Says which cellar or find each way leads to, and names the passages.
fn furnish(
  number: CaveNumber,
  pot: [Waypoint],
  start: Pose,
  tunnels: [Tunnel],
  edit rng: Rng,
) -> Hollow {
  hatches = tunnels.filter(it => it.features.has(:hatch)).map(it => it.end().at.x).sorted()
  order = street_order(number)
  houses = List.filled_by(order.size, i => House { cellar: order[i], hatch_x: hatches[i] })
  var finds = Find.all.list()
  rng.shuffle(edit finds)

  var passages: List<Passage> = [Passage { name: names.entrances[number - 2], waypoints: pot }]
  var spots = List<Spot>(), slot: Vector? = none
  for tunnel in tunnels {
    var choices = names_for(tunnel.features), waypoints = copy tunnel.waypoints
    match (tunnel.features.last(), tunnel.landmark) {
      (some(:hatch), _) => {
        house = houses.first_where(it => it.hatch_x == tunnel.end().at.x) else panic("no house")
        choices = names.leading_to(house.cellar)
        waypoints.extend(house.shaft())
      }
      (some(:find), some(middle)) => {
        find = finds[spots.size]
        choices = names.hiding(find)
        spots.push(Spot { find, position: middle + xy(0.0, below_middle(find)) })
      }
      (some(:slot), middle) => slot = middle
      else => {}
    }

    choices.retain(name => passages.all(it => it.name != name))
    passages.push(Passage { name: choices[rng.below(choices.size)], waypoints })
  }

  roots = tunnels.flat_map(it => it.roots)
  Hollow { cave: Frozen.of(Cave(passages)), passages, start, houses, spots, roots, slot }
}

// This goes through all 24 orders before it repeats one. Cave 1 has the first.
fn street_order(number: CaveNumber) -> List<Cellar> {
  var left = Cellar.all.list(), order = List<Cellar>(), code = (number - 1) * 7
  while not left.is_empty() {
    place = code % left.size
    code /= left.size
    order.push(left.remove(place))
  }

  order
}

fn names_for(features: [Feature]) -> List<Text> {
  if features.has(:slot) { return names.slots }
  if features.has(:chamber) { return names.chambers }
  if features.has(:squeeze) { return names.squeezes }
  if features.has(:left_corner) or features.has(:right_corner) {
    names.corners
  } else {
    names.crawls
  }
}

// The bats hang from the roof of their chamber, and the gnome and the crystals stand on its floor.
table below_middle(find: Find) -> F64 {
  :bats     => 26.0 - grotto_width / 2.0
  :ammonite => 0.0
  :gnome    => grotto_width / 2.0 - 23.0
  :crystals => grotto_width / 2.0 - 26.0
}
