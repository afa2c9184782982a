// Her arms don't bear on where she can go, but they keep out of the rock like the rest of her.
import ./body { Pose }
import ./cave { Cave }
import ./vector { Disc, Vector, toward }

pub const arm_radius = 4.4

pub data Arm { shoulder: Vector, elbow: Vector, hand: Vector }

// A row of discs that covers the arm.
pub fn Arm.discs(self) -> List<Disc> {
  // Eight are spread evenly along each bone. Her shoulder is inside her chest.
  claim result.size == 16
  claim every i in 1..=8 {
    identical(result[2 * i - 2].center, @shoulder.blend(@elbow, F64(i) / 8.0))
      and identical(result[2 * i - 1].center, @elbow.blend(@hand, F64(i) / 8.0))
  }

  claim every disc in result { not (disc.radius < arm_radius) }

  var discs = List<Disc>()
  for i in 1..=8 {
    discs.push(Disc { center: @shoulder.blend(@elbow, F64(i) / 8.0), radius: arm_radius })
    discs.push(Disc { center: @elbow.blend(@hand, F64(i) / 8.0), radius: arm_radius })
  }

  gap = max(@shoulder.distance_to(@elbow), @elbow.distance_to(@hand)) / 8.0
  discs.map(disc => disc.padded(gap))
}

// Whether it's joined to her shoulder, and out of the rock. This finds her shoulders among her
// parts for itself, so that a slip in `Pose.shoulders` can't pass.
pub spec fn Arm.fits(self, cave: Cave, pose: Pose) -> Bool {
  identical(@shoulder, pose.parts()[1].center)
    and (every disc in @discs() { cave.has_air_for(disc) })
}

// An arm whose two bones point as near to these angles as the walls allow. Where that's still too
// tight, it's drawn in toward her shoulder, and it's none once it's tucked out of sight.
pub fn reach(cave: Cave, pose: Pose, upper: F64, lower: F64) -> Arm? {
  claim if result is some(arm) { arm.fits(cave, pose) }

  shoulder = pose.shoulders().center
  elbow = grope(cave, shoulder, upper)
  hand = grope(cave, elbow, lower)
  for share in [1.0, 0.85, 0.7, 0.5, 0.3] {
    arm = Arm { shoulder, elbow: shoulder.blend(elbow, share), hand: shoulder.blend(hand, share) }
    if arm.discs().all(disc => cave.holds(disc)) { return arm }
  }

  none
}

// An arm partway through its stroke. `stride` is in radians.
pub fn crawling(cave: Cave, pose: Pose, stride: F64) -> Arm? {
  (down, sign) = (pose.facing().degrees(), pose.belly.sign)
  reach(
    cave,
    pose,
    down - sign * (22.0 + 34.0 * stride.sin()),
    down - sign * (66.0 + 18.0 * stride.cos()),
  )
}

// Feels along for the length of one bone, sliding over any rock in the way.
fn grope(cave: Cave, from: Vector, degrees: F64) -> Vector {
  var point = from
  for _ in 0..4 {
    next = Disc { center: point + toward(degrees) * 5.5, radius: arm_radius + 0.5 }
    point = cave.nudge_clear(next) else point
  }

  point
}
