import ./badger
import ./body { Pose }
import ./fixtures { arm_flanks, flanks, tape_across }
import ./likeness
import ./pilot { follow, spend, to_ballroom, to_grovel, to_parlor, way_to }
import ./plan
import ./vector { toward }

// This goes round her outline point by point, where the Trail compares whole discs.
fn is_out_of_rock(pose: Pose, cave: Cave) -> Bool {
  parts = pose.parts()
  (5 * 9).all_below(i => {
    slice = parts[i / 9].blend(parts[i / 9 + 1], F64(i % 9) / 8)
    8.all_below(turn => cave.room_at(slice.center + toward(F64(turn) * 45) * slice.radius) >= 0)
  })
}

test "crawling straight into the Letterbox presses none of her body into the rock" {
  set_time_limit(120s)
  var trip = Trip(1)
  for _ in 0..420 {
    trip.tick(:crawl(xy(1, 0)))
    expect flanks(trip.caver.pose().parts()).filter(point => trip.cave().room_at(point) < 0) == []
  }

  expect trip.trouble() == :chest_too_thick
}

test "crawling through the Doormat puts neither arm into the rock" {
  set_time_limit(120s)
  var trip = Trip(1)
  for _ in 0..300 {
    trip.tick(:crawl(xy(1, 0)))
    her = likeness.of(trip, 0)
    (some(near), some(far)) = (her.near_arm, her.far_arm) else panic("an arm is tucked away")
    expect (arm_flanks(near) + arm_flanks(far)).filter(point => trip.cave().room_at(point) < 0)
      == []
  }
}

test "each cellar can be reached, and backed out of all the way to the entrance" {
  set_time_limit(240s)
  cellar = each(Cellar.all)
  var trip = Trip(1)
  follow(edit trip, way_to(cellar))
  spend(edit trip, 200, :rest)
  expect trip.cellar() == cellar and trip.caver.pose().helmet.y < 190
  expect trip.caver.trail.poses.all(pose => is_out_of_rock(pose, trip.cave()))

  // The pilot rolls only when a corner stops her, so this counts the corners that call for it. Her
  // turn toward the owner isn't one of those.
  poses = trip.caver.trail.poses.filter(pose => not badger.house(cellar).has(pose.helmet))
  rolls = List.filled_by(poses.size - 1, i => poses[i].belly != poses[i + 1].belly).count(it => it)
  expect rolls == [1, 2, 2, 4][Int(cellar)]

  surveyed = trip.survey.entries(trip.cave()).map(entry => entry.name)
  expect way_to(cellar).all(name => surveyed.has(name))

  spend(edit trip, 45 * 60, :back_out)
  expect trip.caver.trail.poses == [badger.start]
  expect trip.bag.position().distance_to(badger.start.boots().center) < 80
}

test "a player who scrapes along one wall still gets there" {
  set_time_limit(240s)
  cellar = each(Cellar.all)
  var trip = Trip(1)
  follow(edit trip, way_to(cellar), veer: each(-25.0, 25.0))
  expect trip.cellar() == cellar
}

test "each find is up its own side passage" {
  set_time_limit(240s)
  find = each(Find.all)
  var trip = Trip(1)
  follow(edit trip, match find {
    :bats => to_parlor + ["The Belfry"]
    :ammonite => to_parlor + ["The Coal Chute", "Fossil Alley"]
    :gnome => to_grovel + ["Lost Property"]
    :crystals => to_ballroom + ["The Jewel Box"]
  })

  expect trip.finds == [find]
}

test "each squeeze's mark agrees with a tape held across it" {
  cave = badger.cave()
  var marks = List<Int>()
  for passage in 0..cave.names.size {
    squeeze = survey.squeeze_in(cave.stretches, passage) else continue
    expect tape_across(cave, squeeze) == survey.width(squeeze)
    marks.push(survey.width(squeeze))
  }

  expect marks == [26, 25, 27, 24, 25, 24]
}

// The survey has one mark for each passage, so a second squeeze in one would go unmarked.
test "the cave narrows to a squeeze once for each mark" {
  expect badger.cave().stretches.count(it => it.from.radius >= 15 and it.to.radius < 15) == 6
}

test "wherever the page says that there's room to roll, she can" {
  set_time_limit(240s)
  var trip = Trip(1)
  follow(edit trip, way_to(each(Cellar.all)))
  poses = trip.caver.trail.poses
  for i in 0..poses.size by 25 {
    var caver = Caver(Trail.starting_at(trip.cave(), poses[i]) else panic("she was there"))
    if not caver.has_room_to_roll() or poses[i].twist > 0 { continue }
    caver.start_roll()
    for _ in 0..40 { caver.tick(:rest) }
    expect (poses[i], caver.pose().belly) == (poses[i], poses[i].belly.other())
  }
}

type Whim = steer(u8) | back_out | breathe | roll

test "however she's thrown about, she keeps out of the rock and can back out" (whims: [Whim; 10]) {
  set_time_limit(240s)
  var trip = Trip(1)
  for whim in whims {
    match whim {
      :steer(turn) => spend(edit trip, 40, :crawl(toward(F64(turn) * 47)))
      :back_out => spend(edit trip, 8, :back_out)
      :breathe => trip.toggle_breath()
      :roll => trip.start_roll()
    }

    expect is_out_of_rock(trip.caver.pose(), trip.cave())
    expect trip.cave().room_at(trip.bag.position()) > bag.bag_radius - 0.01
  }

  spend(edit trip, 360, :back_out)
  expect trip.caver.pose() == badger.start
}

test "at the pace that the green dots show, no root on the way catches her bag" {
  set_time_limit(240s)
  var trip = Trip(1)

  // At exactly the limit, rounding would sometimes turn the dots orange.
  follow(edit trip, way_to(:railway), pace: bag.careful_pace - 1e-12)
  expect trip.cellar() == :railway and trip.bag.snapped_roots.is_empty()
}

test "she can back down from one cellar, bag and all, and go on to another" {
  set_time_limit(240s)
  (first, second) = each((Cellar.jam, Cellar.beer), (Cellar.crypt, Cellar.jam))
  var trip = Trip(1)
  follow(edit trip, way_to(first))
  while trip.passage_name() != "The Deckchair" {
    trip.tick(:back_out)
    expect trip.bag.position().distance_to(trip.caver.pose().boots().center) < 100
  }

  follow(edit trip, way_to(second))
  expect trip.cellar() == second
  surveyed = trip.survey.entries(trip.cave()).map(entry => entry.name)
  expect way_to(first).all(name => surveyed.has(name))
}

test "a passage that she first lights while she's backing out goes on the survey" {
  var trip = Trip(1)
  for _ in 0..60 { trip.tick(:rest, gaze: xy(0, 1)) }
  for _ in 0..110 { trip.tick(:crawl(xy(1, 0)), gaze: xy(0, 1)) }
  expect trip.survey.entries(trip.cave()).last()?.name == "The Doormat"
  for _ in 0..30 { trip.tick(:back_out, gaze: xy(1, 0)) }
  expect trip.survey.entries(trip.cave()).last()?.name == "The Letterbox"
}

test "looking up as she comes through the Letterbox, she surveys each passage that she lights" {
  set_time_limit(120s)
  var trip = Trip(1)
  cave = trip.cave()
  for tick in 0..480 {
    if tick == 300 { trip.toggle_breath() }
    trip.tick(:crawl(xy(1, 0)), gaze: xy(0, -1))
    if tick < 300 { continue }
    listed = trip.survey.entries(cave).map(entry => entry.name)
    for corner in trip.lamp().outline(cave) {
      lit = cave.stretches.max_by(it => it.air_around(corner).room_at(corner)) else panic("no cave")
      expect listed.has(cave.names[lit.passage])
    }
  }
}

// She has got this far below a hatch, and is looking straight up at it.
fn under_hatch(cellar: Cellar, depth: F64) -> Trip {
  pose = Pose { helmet: badger.house(cellar).hatch() + xy(0, depth), heading: -90 }
  trail = Trail.starting_at(badger.cave(), pose) else panic("she doesn't fit")
  var trip = Trip {
    ..Trip(1),
    survey: Survey(),
    caver: Caver(trail),
    bag: Bag(pose.boots().center),
  }

  trip.tick(:rest)
  trip
}

test "half a meter under Mr. Okafor's shut hatch, her survey doesn't have his house" {
  trip = under_hatch(:railway, 50)
  expect plan.houses(trip.survey.entries(trip.cave()), trip.hollow) == []
}

test "her light gets into a cellar, and the cellar onto the sheet, just when its hatch lifts" {
  (cellar, depth) = (each(Cellar.all), F64(each(1, 10, 17, 19, 21, 24)))
  var trip = under_hatch(cellar, depth)
  for turn in -80..=80 { trip.tick(:rest, gaze: toward(F64(turn) - 90)) }
  (cave, is_lifted) = (trip.cave(), depth < 18)
  expect trip.lamp().outline(cave).any(corner => corner.y < hollow.cellar_floor - 0.01) == is_lifted
  expect plan.houses(trip.survey.entries(cave), trip.hollow)
    == (if is_lifted { [badger.house(cellar)] } else { [] })
  expect plan.question_marks(trip.survey, cave, trip.hollow.houses, 10)
      .any(mark => badger.house(cellar).has(mark))
    == not is_lifted
}

test "if she backs partway out of a cellar, the handover waits, and she comes up again to finish it" {
  var trip = under_hatch(:railway, 10)
  spend(edit trip, 20, :crawl(xy(0, -1)))
  spend(edit trip, 100, :rest)
  waited = trip.ticks_in_cellar
  spend(edit trip, 30, :back_out)
  expect trip.cellar() == :railway and trip.ticks_in_cellar == waited
  spend(edit trip, 50, :rest)
  expect likeness.of(trip, 0).is_offering and trip.caver.pose().helmet.y < 190
}

test "once she's in a cellar, asking her to hurry changes nothing, even with a root by her bag" {
  set_time_limit(240s)
  var trip = Trip(1)
  follow(edit trip, to_ballroom + ["The Mangle"])
  follow(edit trip, way_to(:crypt), pace: 0.5)
  var left_alone = copy trip
  spend(edit left_alone, 120, :rest)
  spend(edit trip, 120, :crawl(xy(0, -1)))
  expect trip.bag.snagged_on is none and trip.bag.snapped_roots == left_alone.bag.snapped_roots
  expect trip.caver.pose() == left_alone.caver.pose()
}

test "with her helmet just into the Letterbox, the survey doesn't have the Belfry" {
  set_time_limit(120s)
  var trip = Trip(1)
  line = pilot.line_along(badger.lay_out(), to_parlor)
  while trip.caver.pose().helmet.x < 530 {
    trip.tick(:crawl(pilot.way_on(line, trip.caver.pose().helmet) else panic("she overshot")))
  }

  expect trip.survey.entries(trip.cave()).map(entry => entry.name) == to_parlor
}

test "off the middle of a chamber, she's still said to be in the chamber" {
  (helmet, name) = each(
    (xy(772, 397), "Pancake Parlor"),
    (xy(1663, 556), "Piccadilly"),
    (xy(2169, 653), "The Long Grovel"),
    (xy(2156, 633), "The Long Grovel"),
    (xy(2712, 875), "The Ballroom"),
    (xy(795, 305), "The Belfry"),
  )
  cave = badger.cave()
  poses = List.filled_by(90, i => Pose { helmet, heading: F64(i) * 4 })
  trail = poses.filter_map(pose => Trail.starting_at(cave, pose)).first() else panic("no room")
  expect Trip { ..Trip(1), survey: Survey(), caver: Caver(trail), bag: Bag(helmet) }.passage_name()
    == name
}

fn Trip.act_on(edit self, whim: Whim) {
  match whim {
    :steer(turn) => spend(edit self, 15, :crawl(toward(F64(turn) * 47)))
    :back_out => spend(edit self, 8, :back_out)
    :breathe => @toggle_breath()
    :roll => @start_roll()
  }

  @tick(:rest, gaze: xy(0, -1))
}

test "a trip that's carried on, even in mid-roll, goes on just as it would have" (
  number: CaveNumber,
  before: [Whim; 5],
  after: [Whim; 2],
) {
  set_time_limit(240s)
  var trip = Trip(number)
  for whim in before { trip.act_on(whim) }
  var resumed = trip.kept().carried_on(trip.caver.trail.poses) else panic("it was refused")
  for whim in after {
    trip.act_on(whim)
    resumed.act_on(whim)
    expect resumed == trip
  }
}

test "a trip isn't carried on by a way that she couldn't have come" {
  var trip = Trip(1)
  spend(edit trip, 60, :crawl(xy(1, 0)))
  (kept, poses, last) = (trip.kept(), trip.caver.trail.poses, trip.caver.pose())
  expect kept.carried_on(poses) == trip
  expect KeptTrip { ..kept, number: 2 }.carried_on(poses) is none
  expect kept.carried_on([]) is none and kept.carried_on(poses[1..]) is none
  expect kept.carried_on(poses[..10] + poses[30..]) is none
  expect kept.carried_on(poses + [Pose { ..last, lungs: 1.01 }]) is none
  sinking = List.filled_by(40, i => Pose { ..last, helmet: last.helmet + xy(0, F64(i)) })
  expect kept.carried_on(poses + sinking) is none
}
