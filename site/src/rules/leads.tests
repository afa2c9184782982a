import ./badger
import ./hollow { Cellar }
import ./lamp { Lamp }
import ./passage { Passage, via }
import ./pilot
import ./plan
import ./trip { Trip }
import ./vector { Vector, toward, xy }

// West leads into East at x = 440, and Aven goes up from East at 660. The stretches are 22 cm long.
fn small_cave() -> Cave {
  Cave([
    Passage { name: "West", waypoints: [via(0, 0, 40), via(440, 0, 40)] },
    Passage { name: "East", waypoints: [via(440, 0, 40), via(880, 0, 40)] },
    Passage { name: "Aven", waypoints: [via(660, 0, 40), via(660, -440, 40)] },
  ])
}

// Each look is an x and an aim. A mark is 30 cm beyond where the survey stops.
fn marks_after(looks: [(F64, F64)]) -> List<Text> {
  cave = small_cave()
  var survey = Survey()
  for (x, aim) in looks { survey.record(cave, Lamp { position: xy(x, 0), aim }) }
  plan.question_marks(survey, cave, [], 10).map(plan.pair)
}

expect marks_after([]).is_empty()

test "a passage goes on behind her as well as ahead" {
  expect marks_after([(132.0, 0.0)]) == ["14,0", "426,0"]
}

test "a dead end has no mark, but the end of a passage that leads into an unseen one has" {
  expect marks_after([(0.0, 0.0), (190.0, 0.0)]) == ["470,0"]
}

test "a gap in the middle of a passage is marked from both sides" {
  expect marks_after([(0.0, 180.0), (352.0, 0.0)]) == ["118,0", "234,0", "646,0"]
}

test "where the light stops at a fork, both ways go on" {
  expect marks_after([(0.0, 0.0), (200.0, 0.0), (389.0, 0.0)]) == ["690,0", "660,-30"]
}

test "each stretch of cave 1 but the first leads on from one that it touches" {
  cave = badger.cave()
  for index in 1..cave.stretches.size {
    before = cave.stretch_before(index) else panic("stretch {index} is cut off")
    start = cave.stretches[index].from.center
    if cave.is_mouth(index) {
      expect cave.stretches[before].room_at(start).is_near(0, 0.001)
    } else {
      expect cave.stretches[before].to.center.distance_to(start) < 0.001
    }
  }
}

test "on the way to each cellar, Badger Pot and each turning that she passed go on" {
  set_time_limit(240s)
  cellar = each(Cellar.all)
  var trip = Trip(1)
  pilot.follow(edit trip, pilot.way_to(cellar))
  cave = trip.cave()
  passed: List<Text> = match cellar {
    :jam => ["The Long Grovel"]
    :beer => ["Pickle Chimney", "Lost Property", "The Plughole"]
    :railway => ["Pickle Chimney", "Lost Property", "The Corkscrew", "The Jewel Box", "The Mangle"]
    :crypt => [
      "Pickle Chimney", "Lost Property", "The Corkscrew", "The Jewel Box", "The Branch Line",
    ]
  }

  names = of(trip.survey, cave).map(lead => cave.names[cave.stretches[lead.unseen].passage])
  expect names[..3] == ["Badger Pot", "The Belfry", "Fossil Alley"] and names[3..] == passed

  // Each mark is on the paper, and clear of the passages that are drawn there.
  marks = plan.question_marks(trip.survey, cave, trip.hollow.houses, 40)
  frame = plan.frame(trip.survey.entries(cave), trip.hollow)
  expect marks.size == names.size
  for mark in marks {
    expect 0 < mark.x - frame.corner.x < frame.size.x and 0 < mark.y - frame.corner.y < frame.size.y
    expect trip.survey.stretches(cave).all(it => it.air_around(mark).room_at(mark) < 0)
  }
}
