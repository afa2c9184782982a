// A feature has one shape in every cave, so these try each at every heading.
import ./bag { Bag }
import ./body { Pose, Side }
import ./cave { Cave }
import ./caver { Caver, Effort }
import ./corner
import ./passage { Passage }
import ./pilot
import ./trail { Trail }
import ./trouble { Trouble }
import ./vector { toward }

// It has a straight run of nearly 2 m for her to start in.
fn approach(heading: Int) -> Tunnel {
  var tunnel = Tunnel(Face { at: Vector {}, heading, width: 52 }, Vector {})
  tunnel.run(140, 52)
  tunnel
}

fn passage_of(tunnel: Tunnel) -> Passage { Passage { name: "Tunnel", waypoints: tunnel.waypoints } }

fn caver_in(tunnel: Tunnel, heading: Int, belly: Side) -> Caver {
  pose = Pose { helmet: way(heading) * 140, heading: F64(heading), belly }
  Caver(Trail.starting_at(Frozen.of(Cave([passage_of(tunnel)])), pose) else panic("no room"))
}

expect 48.all_below(i => way(15 * i - 360).distance_to(toward(F64(15 * i))) < 0.0001)

test "she gets round a corner with her belly on the inside, and is told to roll if it isn't" {
  set_time_limit(240s)
  (heading, turn, belly) = (15 * each(0..24), each(-90, 90), each(Side.all))
  var tunnel = approach(heading)
  tunnel.corner(turn)
  tunnel.run(60, 52)
  line = passage_of(tunnel).stations().map(it => it.center)
  for veer in [-20.0, 0.0, 20.0] {
    var caver = caver_in(tunnel, heading, belly), attempt: corner.Attempt? = none
    var was_told = false
    for _ in 0..720 {
      ahead = pilot.way_on(line, caver.pose().helmet) else break
      effort = Effort.crawl(toward(ahead.degrees() + veer))
      caver.tick(effort)
      attempt = corner.attempt_after(attempt, [passage_of(tunnel)], caver, effort)
      was_told = was_told or attempt?.is_held == true
    }

    is_through = pilot.way_on(line, caver.pose().helmet) is none
    is_right_way_up = belly.sign * F64(turn) > 0
    expect (veer, is_through, was_told) == (veer, is_right_way_up, not is_right_way_up)
  }
}

test "a squeeze stops her until she's told to breathe out, and then one breath takes her through" {
  set_time_limit(240s)
  (heading, belly) = (15 * each(0..24), each(Side.all))
  var tunnel = approach(heading)
  tunnel.squeeze(each(25.0, 27.0), each(55.0, 120.0))
  line = passage_of(tunnel).stations().map(it => it.center)
  for veer in [-25.0, 0.0, 25.0] {
    var caver = caver_in(tunnel, heading, belly), troubles = List<Trouble>()
    for _ in 0..720 {
      ahead = pilot.way_on(line, caver.pose().helmet) else break
      caver.tick(:crawl(toward(ahead.degrees() + veer)))
      troubles.push(trouble.of(caver, none) else continue)
      caver.toggle_breath()
    }

    expect (veer, troubles) == (veer, [Trouble.chest_too_thick].list())
    expect pilot.way_on(line, caver.pose().helmet) is none
  }
}

// After a drop, her bag can be in front of her boots, and she pushes it safely past.
test "on the level or on a climb, a root catches her bag if she hurries" {
  set_time_limit(120s)
  heading = 15 * each(11..=25)
  var tunnel = approach(heading), rng = random.new(1)
  tunnel.root(each(46.0, 50.0), edit rng)
  tunnel.run(300, 52)
  line = passage_of(tunnel).stations().map(it => it.center)
  var caver = caver_in(tunnel, heading, :right)

  // A new bag is 40 cm west of the place that it's given, and has to be behind her.
  var bag = Bag(caver.pose().boots().center + (xy(1, 0) - way(heading)) * 40)
  for _ in 0..600 {
    caver.tick(:crawl(pilot.way_on(line, caver.pose().helmet) else break))
    bag.follow(caver.trail.cave, caver.pose().boots())
    bag.catch_on(tunnel.roots, caver.pace)
  }

  expect bag.snagged_on == tunnel.roots[0]
}

test "on empty lungs, however she steers, her helmet stays short of the middle of a slot" {
  set_time_limit(120s)
  heading = 15 * each(0..24)
  var tunnel = approach(heading)
  tunnel.slot(each(16.0, 20.0), 90)
  middle = tunnel.landmark else panic("it has no slot")
  var caver = caver_in(tunnel, heading, :right)
  caver.toggle_breath()
  for tick in 0..300 {
    caver.tick(:crawl(way(heading + 30 * (tick / 20 % 3 - 1))))
    expect (middle - caver.pose().helmet).dot(way(heading)) > 10
  }

  expect middle.distance_to(caver.pose().helmet) < 45
}

test "she can breathe out and in again while she pushes at a slot" {
  set_time_limit(120s)
  heading = 15 * each(0..24)
  var tunnel = approach(heading)
  tunnel.slot(each(16.0, 18.0, 20.0), 90)
  var caver = caver_in(tunnel, heading, :right)
  pull = toward(F64(heading) + each(-40.0, 0.0, 40.0))
  for _ in 0..330 { caver.tick(:crawl(pull)) }
  caver.toggle_breath()
  for _ in 0..60 { caver.tick(:crawl(pull)) }
  expect caver.pose().chest() == 22
  caver.toggle_breath()
  for _ in 0..60 { caver.tick(:crawl(pull)) }
  expect caver.pose().chest() == 29
}
