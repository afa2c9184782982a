import ./fixtures { tube }
import ./vector { xy }

const start = Pose { helmet: xy(0, 0) }

fn trail_in(width: F64) -> Trail {
  Trail.starting_at(tube(width), start) else panic("too tight")
}

test "she steps forward, and back again as far as the entrance" {
  var trail = trail_in(40)
  expect trail.step_to(Pose { helmet: xy(5, 0) })
  expect trail.pose().helmet == xy(5, 0)
  expect trail.step_back()
  expect not trail.step_back()
  expect trail.pose() == start
}

test "a step is refused if it's into rock, too long, or bends a knee forward" {
  var trail = trail_in(36)
  expect not trail.step_to(Pose { helmet: xy(0, 4) })
  expect not trail.step_to(Pose { helmet: xy(7, 0) })
  expect not trail.step_to(Pose { helmet: xy(F64.nan(), 0) })
  expect not trail.step_to(Pose { ..start, bends: [0.0, 0.0, 0.0, 1.0] })
  expect trail.step_to(Pose { ..start, bends: [0.0, 0.0, 0.0, -1.0] })
}

test "she fits a squeeze only with empty lungs" {
  expect Trail.starting_at(tube(25), start) is none
  expect Trail.starting_at(tube(25), Pose { ..start, lungs: 0 }) is not none
  expect Trail.starting_at(tube(25), Pose { ..start, lungs: -1 }) is none
}
