import ./fixtures { flanks }
import ./vector { turn_between, xy }

test "on her front, her hips fold her legs down, and her knees fold her boots up" {
  sitting = Pose { helmet: xy(0, 0), bends: [0.0, 0.0, 90.0, 0.0] }
  expect sitting.boots().center.distance_to(xy(-73, 53)) < 1e-9
  expect sitting.facing().distance_to(xy(0, 1)) < 1e-9

  kicking = Pose { helmet: xy(0, 0), bends: [0.0, 0.0, 0.0, -90.0] }
  expect kicking.boots().center.distance_to(xy(-102, -24)) < 1e-9
}

test "lying straight, her shoulders, waist and hips come in turn behind her helmet" {
  lying = Pose { helmet: xy(0, 0) }
  expect [lying.shoulders(), lying.waist(), lying.hips()].map(it => it.center.x) == [-23, -49, -73]
}

test "the angles between her bones are the bends that the limits apply to" (
  heading: i8,
  bends: [i8; 4],
  belly: Side,
) {
  var pose = Pose { helmet: xy(5, 9), heading: F64(heading) * 2, belly }
  for i in 0..4 { pose.bends[i] = F64(bends[i]) }
  at = pose.parts().map(part => part.center)
  for i in 0..4 {
    turn = turn_between((at[i + 1] - at[i + 2]).degrees(), (at[i] - at[i + 1]).degrees())
    expect (turn * belly.sign).is_near(F64(bends[i]), 1e-6)
  }

  expect pose.distance_to(pose.turned_over()) < 1e-9
  for bone, length in [23.0, 26.0, 24.0, 29.0, 24.0] {
    expect at[bone].distance_to(at[bone + 1]).is_near(length, 1e-9)
  }
}

test "breathing out takes her chest from 29 cm to 22" {
  expect Pose { helmet: xy(0, 0) }.parts()[1].radius == 14.5
  expect Pose { helmet: xy(0, 0), lungs: 0 }.parts()[1].radius == 11
}

// It's proved that her discs are in the air. This carries that over to all of her, whatever the
// rock.
test "her discs cover every point of her outline" (bends: [i8; 4], lungs: u8, twist: u8) {
  var pose = Pose { helmet: xy(0, 0), lungs: F64(lungs) / 255, twist: F64(twist) / 255 }
  for i in 0..4 { pose.bends[i] = F64(bends[i]) }
  discs = pose.discs()
  expect flanks(pose.parts()).count(point => discs.all(disc => disc.room_at(point) < 0)) == 0
}

test "a step is measured by whichever part of her moves or swells the most" {
  lying = Pose { helmet: xy(0, 0) }
  expect lying.distance_to(Pose { helmet: xy(3, 4) }) == 5
  expect lying.distance_to(Pose { ..lying, bends: [0.0, 0.0, 0.0, -60.0] }).is_near(24, 1e-9)
  expect lying.distance_to(Pose { ..lying, lungs: 0 }) == 3.5
  expect lying.distance_to(Pose { ..lying, twist: 1 }) == 7.5
}
