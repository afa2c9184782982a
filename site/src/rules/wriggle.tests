import ./body { Side }
import ./fixtures { cave_along, tube }
import ./passage { elbow, via }
import ./trail { Trail }

// Pulls her toward each point in turn, and returns where she ends up.
fn pulled(cave: Frozen<Cave>, start: Pose, points: [Vector]) -> Pose {
  var trail = Trail.starting_at(cave, start) else panic("she doesn't fit")
  for point in points {
    for step in 0..350 {
      pull = (point - trail.pose().helmet).limited_to(0.9)
      if pull.length() < 0.5 { break }
      _ = trail.step_to(propose(cave, trail.pose(), pull, F64(step) / 9))
    }
  }

  trail.pose()
}

fn gets_round(width: F64, rise: F64, belly: Side, lungs: F64) -> Bool {
  cave = cave_along([via(-200, 0, width), elbow(50, 0, width), via(50, -rise * 300, width)])
  end = xy(50, -rise * 160)
  pulled(cave, Pose { helmet: xy(0, 0), belly, lungs }, [xy(44, 0), end]).helmet.distance_to(end)
    < 2
}

test "pulled at a slant into the roof, she slides along it" {
  pose = pulled(tube(40), Pose { helmet: xy(0, 0) }, [xy(200, -100)])
  expect pose.helmet.x > 150 and pose.helmet.y.is_near(-8.1, 0.2)
}

test "a tight corner upward goes only on her back, however thin she is" {
  lungs = each(0.0, 1.0)
  expect gets_round(36, 1, :left, lungs)
  expect not gets_round(36, 1, :right, lungs)
}

test "a tight corner downward goes only on her front" {
  expect gets_round(36, -1, :right, 1)
  expect not gets_round(36, -1, :left, 1)
}

test "a roomy corner goes either way up" { expect gets_round(48, 1, each(Side.all), 1) }
