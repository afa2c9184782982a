import ./hollow { Cellar }
import ./pilot { follow, spend, way_to }
import ./vector { toward, turn_between, xy }

// This goes by where her bones are, and not by the bend that's recorded.
fn Likeness.has_her_head_on_straight(self) -> Bool {
  parts = @pose.parts()
  turn_between((parts[1].center - parts[2].center).degrees(), @gaze()).abs() < 60 + 1e-6
}

test "whichever way round she comes up, she faces the owner in time to hold out the survey" {
  set_time_limit(240s)
  cellar = each(Cellar.all)
  var arrived = Trip(1)
  follow(edit arrived, way_to(cellar), veer: each(-25.0, 0.0, 25.0))

  // She can also roll just under the hatch, and so come up the other way round.
  var rolled = copy arrived
  spend(edit rolled, 10, :back_out)
  rolled.start_roll()
  spend(edit rolled, 80, :rest)
  while rolled.cellar() is none { rolled.tick(:crawl(xy(0, -1))) }
  expect rolled.caver.pose().belly != arrived.caver.pose().belly

  for start in [arrived, rolled] {
    var trip = copy start
    while handover.beat_at(trip.seconds_in_cellar()) != :offering {
      trip.tick(:rest)
      expect of(trip, 0).has_her_head_on_straight()
    }

    her = of(trip, 0)
    arm = her.near_arm else panic("she has no arm to hold it out with")
    expect her.is_offering and arm.hand.x > arm.shoulder.x + 20
    expect her.pose.twist == 0 and her.pose.facing().x > 0.9 and toward(her.gaze()).x > 0.7
  }
}

test "wherever she's steered and her lamp is pointed, her head turns no farther than her neck goes" (
  moves: [(u8, u8); 4],
  is_on_her_back: Bool,
) {
  set_time_limit(240s)
  var trip = Trip(1)
  if is_on_her_back { trip.start_roll() }
  for (way, look) in moves {
    for _ in 0..40 {
      trip.tick(:crawl(toward(F64(way) * 47)), gaze: toward(F64(look) * 47))
    }

    expect of(trip, 0).has_her_head_on_straight()
  }
}

test "her head follows her lamp up and down, whichever way up she is" {
  var trip = Trip(1)
  if each(false, true) { trip.start_roll() }
  spend(edit trip, 80, :rest)
  (level, turn) = (of(trip, 0).gaze(), each(-30.0, 30.0))
  for _ in 0..80 {
    trip.tick(:rest, gaze: toward(trip.caver.pose().heading + turn))
  }

  expect (of(trip, 0).gaze() - level).is_near(turn * 0.6, 0.1)
}
