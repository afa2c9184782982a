// Where the side passages begin. These go by the passages as they're laid out, and not by the Cave.
import ./cave { Stretch }
import ./fixtures { along_rays }
import ./lamp { Lamp }
import ./plan
import ./survey { Survey }
import ./vector { Vector }

data Fork { side: Text, chamber: Text }

const forks = [
  Fork { side: "The Belfry", chamber: "Pancake Parlor" },
  Fork { side: "Fossil Alley", chamber: "The Coal Chute" },
  Fork { side: "Pickle Chimney", chamber: "Piccadilly" },
  Fork { side: "Lost Property", chamber: "The Long Grovel" },
  Fork { side: "The Corkscrew", chamber: "The Long Grovel" },
  Fork { side: "The Jewel Box", chamber: "The Ballroom" },
  Fork { side: "The Branch Line", chamber: "The Ballroom" },
]

fn laid_out(name: Str) -> List<Stretch> {
  stations = passages().first_where(it => it.name == name)?.stations() else panic("no such passage")
  List.filled_by(stations.size - 1, i => Stretch {
    passage: 0,
    from: stations[i],
    to: stations[i + 1],
  })
}

fn room_in(stretches: [Stretch], place: Vector) -> F64 {
  stretches.map(it => it.room_at(place)).max() else panic("no stretches")
}

// These are every millimeter along the middle of the side passage, from the chamber's wall on.
fn Fork.past_the_wall(self) -> List<Vector> {
  chamber = laid_out(@chamber)
  laid_out(@side)
    .flat_map(it => {
      steps = (it.length() * 10).round().to_int_clamped()
      List.filled_by(steps, i => it.from.center.blend(it.to.center, F64(i) / F64(steps)))
    })
    .filter(place => room_in(chamber, place) < 0)
}

test "all round each fork, air in the chamber is the chamber's, and air past its wall is not" {
  set_time_limit(120s)
  fork = each(forks)
  cave = lay_out().cave
  middle = laid_out(fork.side)[0].from.center
  around = passages()
    .map(it => (it.name, laid_out(it.name).filter(near => near.middle().distance_to(middle) < 250)))
    .filter(((_, stretches)) => not stretches.is_empty())
  for row in -110..=110 {
    for column in -110..=110 {
      place = middle + xy(F64(column), F64(row)) + 0.01
      rooms =
        around.map(((name, stretches)) => (name, room_in(stretches, place))).filter(it => it.1 > 0)
      through = rooms.filter(((name, _)) => forks.all(it => it.side != name))
      (name, _) = through.max_by(it => it.1) else (rooms.max_by(it => it.1) else continue)
      found = cave.stretch_at(place).map(i => cave.names[cave.stretches[i].passage])
      expect (place, found) == (place, some(name))
    }
  }
}

test "each side passage is as long as its part past the wall, and any other as it's laid out" {
  cave = lay_out().cave
  for passage, name in cave.names {
    meters = if forks.first_where(it => it.side == name) is some(fork) {
      F64(fork.past_the_wall().size) / 1000
    } else {
      survey.meters(laid_out(name))
    }

    listed = survey.meters(cave.stretches.filter(it => it.passage == passage))
    expect (name, listed.is_near(meters, 0.01)) == (name, true)
  }
}

// There's one at each station of the chamber, with every sort of aim.
fn Fork.lamps(self) -> List<Lamp> {
  laid_out(@chamber).flat_map(it => List.filled_by(8, i => Lamp {
    position: it.from.center,
    aim: F64(i) * 45 + it.from.center.x,
  }))
}

test "from anywhere in a chamber, a side passage is listed just when her light goes past the wall" {
  set_time_limit(120s)
  fork = each(forks)
  (cave, chamber, side) = (lay_out().cave, laid_out(fork.chamber), laid_out(fork.side)[..12].list())
  mouth = fork.past_the_wall()[0]
  var listings = Set<Bool>()
  for lamp in fork.lamps() {
    var seen = Survey()
    seen.record(cave, lamp)
    is_listed = seen.entries(cave).any(entry => entry.name == fork.side)
    listings.add(is_listed)

    is_past = along_rays(lamp, cave, 2).any(
      place => place.distance_to(mouth) < 70
        and room_in(chamber, place) < 0
        and room_in(side, place) > 0
    )
    expect (lamp, is_listed) == (lamp, is_past)
  }

  expect listings.size == 2
}

test "a ? marks an unlit side passage's mouth, just when that part of its chamber is surveyed" {
  set_time_limit(120s)
  fork = each(forks)
  (cave, chamber) = (lay_out().cave, laid_out(fork.chamber))
  mouth = fork.past_the_wall()[0]
  beside = chamber.max_by(it => it.room_at(mouth)) else panic("no chamber")
  var markings = Set<Bool>()
  for lamp in fork.lamps() + [Lamp { position: start.helmet, aim: 0 }] {
    var seen = Survey()
    seen.record(cave, lamp)
    if seen.entries(cave).any(entry => entry.name == fork.side) { continue }
    is_marked = plan.question_marks(seen, cave, Cellar.all.map(house), 10)
      .any(mark => mark.distance_to(mouth).is_near(10, 0.2) and room_in(chamber, mark) < 0)
    expect (lamp, is_marked) == (lamp, seen.stretches(cave).any(it => it.from == beside.from))
    markings.add(is_marked)
  }

  expect markings.size == 2
}

test "the rock has the shape that's laid out, and just seven passages start at a wall" {
  cave = lay_out().cave
  expect cave.air.map(it => Stretch { ..it, passage: 0 })
    == cave.names.flat_map(name => laid_out(name))
  expect cave.side_passages.map(i => cave.names[i]) == forks.map(fork => fork.side)
}
