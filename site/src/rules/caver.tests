import ./corner
import ./fixtures { cave_along, caver_in, tube }
import ./passage { Passage, elbow, via }
import ./trouble
import ./vector { xy }

const east = Effort.crawl(xy(1, 0))

fn Caver.spend(edit self, seconds: Int, effort: Effort) {
  for _ in 0..seconds * 60 { @tick(effort) }
}

fn before_squeeze(length: F64) -> Caver {
  caver_in(cave_along([
    via(-200, 0, 50),
    via(0, 0, 50),
    via(40, 0, 25),
    via(40 + length, 0, 25),
    via(80 + length, 0, 50),
    via(900, 0, 50),
  ]))
}

test "her chest jams in a squeeze until she breathes out" {
  var caver = before_squeeze(60)
  caver.spend(3, east)
  expect trouble.of(caver, none) == :chest_too_thick and caver.pose().helmet.x < 70
  caver.toggle_breath()
  caver.spend(6, east)
  expect trouble.of(caver, none) is none and caver.pose().helmet.x > 300 and caver.pose().lungs == 1
}

test "straining against a squeeze doesn't lengthen the way back" {
  var caver = before_squeeze(60)
  caver.spend(6, east)
  steps = caver.trail.poses.size
  caver.spend(3, east)
  expect caver.trail.poses.size == steps
}

test "her lungs stay empty for five seconds" {
  var caver = caver_in(tube(50))
  caver.toggle_breath()
  caver.spend(4, :rest)
  expect caver.pose().lungs == 0
  caver.spend(2, :rest)
  expect caver.pose().lungs == 1
}

test "out of breath in a squeeze, she can't go on or breathe out again, but can back out" {
  var caver = before_squeeze(500)
  caver.toggle_breath()
  caver.spend(6, east)
  expect trouble.of(caver, none) == :out_of_breath

  wedged = caver.pose()
  caver.toggle_breath()
  caver.spend(1, east)
  expect caver.pose() == wedged

  caver.spend(5, :back_out)
  expect caver.pose() == Pose { helmet: xy(0, 0) } and trouble.of(caver, none) is none
}

test "she rolls over where her shoulders fit, and a second press doesn't roll her twice" {
  var caver = caver_in(tube(each(46.0, 60.0, 110.0)))
  caver.spend(each(0, 2, 3), east)
  caver.start_roll()
  caver.tick(:rest)
  caver.start_roll()
  caver.spend(2, :rest)
  expect caver.pose().belly == :left and caver.pose().twist == 0 and trouble.of(caver, none) is none
}

test "she gives up a roll where her shoulders don't fit" {
  var caver = caver_in(tube(40))
  caver.start_roll()
  caver.spend(2, :rest)
  expect caver.pose().belly == :right and caver.pose().twist == 0
  expect trouble.of(caver, none) == :no_room_to_roll
}

test "a touch of backing out takes back a whole roll" {
  var caver = caver_in(tube(60))
  caver.start_roll()
  caver.spend(2, :rest)
  caver.tick(:back_out)
  caver.spend(1, :rest)
  expect caver.pose().belly == :right and caver.pose().twist == 0
}

test "she can tell a corner that's the wrong way up from a dead end" {
  bend = Passage {
    name: "Bend",
    waypoints: [via(-200, 0, 38), elbow(50, 0, 38), via(50, -300, 38)],
  }

  var bent = caver_in(cave_along(bend.waypoints))
  bent.spend(1, east)
  bent.spend(3, :crawl(xy(0, -1)))
  expect trouble.of(bent, corner.attempt_after(none, [bend], bent, :rest)) == :held_at_corner

  dead_end = Passage { name: "Dead end", waypoints: [via(-200, 0, 38), via(50, 0, 38)] }
  var blocked = caver_in(cave_along(dead_end.waypoints))
  blocked.spend(3, east)
  expect trouble.of(blocked, none) == :rock_ahead
  expect corner.attempt_after(none, [dead_end], blocked, :rest) is none
}

test "steered too sharply to follow, she does just as she does at rest" {
  var balking = caver_in(tube(60))
  balking.spend(1, east)
  balking.start_roll()
  var resting = copy balking
  balking.spend(1, :balk(xy(-1, 1)))
  resting.spend(1, :rest)
  expect balking == resting
}
