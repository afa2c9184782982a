// Every pose that she has been in, from the entrance to where she is now. This is the only way to
// move her, so the rules about her body are kept here. Backing out goes through the same poses.
import ./body { Pose }
import ./cave { Cave }

// This is less than her thinnest part's radius, so that she can't hop through a thin wall.
pub const longest_step = 6.0

// How far she backs in a tick, at most, before her last step.
pub const fastest_retreat = 4.0

pub type Trail { pub readonly cave: Frozen<Cave>, pub readonly poses: List<Pose> }
  claim @poses.size >= 1
  // Her knees never bend the wrong way, and neither they nor her back go too far.
  claim every pose in @poses {
    -120.0 <= pose.bend(:knees) <= 0.0 and -14.0 <= pose.bend(:back) <= 55.0
  }
  claim every pose in @poses {
    -60.0 <= pose.bend(:neck) <= 60.0 and -10.0 <= pose.bend(:hips) <= 100.0
  }
  // She's never thinner than empty lungs make her.
  claim every pose in @poses { 0.0 <= pose.lungs <= 1.0 and 0.0 <= pose.twist <= 1.0 }
  // No part of her is in the rock.
  claim every pose in @poses { pose.is_in_air(@cave) }
  // So she could be led through the same poses again.
  claim every pose in @poses { pose.is_within_limits() and pose.is_clear_in(@cave) }
  // The way back has no jumps in it.
  claim every i in 1..@poses.size { @poses[i - 1].distance_to(@poses[i]) <= 6.0 }

// This is none if she couldn't be in that pose.
pub fn Trail.starting_at(cave: Frozen<Cave>, start: Pose) -> Trail? {
  if not start.is_within_limits() or not start.is_clear_in(cave) { return none }
  Trail { cave, poses: [start] }
}

// Leads her through these poses in turn. It's none if she couldn't have come that way.
pub fn Trail.through(cave: Frozen<Cave>, poses: [Pose]) -> Trail? {
  claim if result is some(trail) {
    identical(trail.cave, cave) and identical(trail.poses[..], poses)
  }

  claim every earlier: Trail {
    if identical(earlier.cave, cave) and identical(earlier.poses[..], poses) { result is not none }
  }

  var trail = try Trail.starting_at(cave, try poses.first())
  for i in 1..poses.size {
    if not trail.step_to(poses[i]) { return none }
  }

  trail
}

pub fn Trail.pose(self) -> Pose { @poses[@poses.size - 1] }

// Moves her to a pose, and returns false if she can't get into it from where she is.
pub fn Trail.step_to(edit self, pose: Pose) -> Bool {
  claim result
    == (pose.is_within_limits()
      and pose.is_clear_in(@cave)
      and (old @pose()).distance_to(pose) <= 6.0)
  claim identical(@poses[..], if result { old @poses + [pose] } else { old @poses })

  if not (@pose().distance_to(pose) <= longest_step) { return false }
  if not pose.is_within_limits() or not pose.is_clear_in(@cave) { return false }
  @poses.push(pose)
  true
}

// Takes back her last step. Nothing can prevent that, until she's at the entrance.
pub fn Trail.step_back(edit self) -> Bool {
  claim result == (old @poses.size > 1)
  claim identical(@poses[..], (old @poses)[..max(old @poses.size - 1, 1)])

  if @poses.size == 1 { return false }
  _ = @poses.pop()
  true
}

// Takes back one step, and then more until some part of her has moved by `distance`.
pub fn Trail.retreat(edit self, distance: F64) {
  require distance <= fastest_retreat

  claim @is_retreat_of(old self)

  from = @pose()
  _ = @step_back()
  while @poses.size > 1 and from.distance_to(@pose()) < distance { _ = @step_back() }
}

// Whether this is the first part of an earlier trail, and shorter unless it's only the entrance.
// She hasn't jumped there, since each pose that she passed over is within 4 cm of where she was.
pub spec fn Trail.is_retreat_of(self, earlier: Trail) -> Bool {
  identical(@cave, earlier.cave)
    and @poses.size <= max(earlier.poses.size - 1, 1)
    and identical(@poses[..], earlier.poses[..@poses.size])
    and (every i in @poses.size..earlier.poses.size - 1 {
      earlier.pose().distance_to(earlier.poses[i]) < 4.0
    })
}

// Whether this is the whole of an earlier trail, with or without more steps on its end.
pub spec fn Trail.is_advance_of(self, earlier: Trail) -> Bool {
  identical(@cave, earlier.cave)
    and @poses.size >= earlier.poses.size
    and identical(@poses[..earlier.poses.size], earlier.poses[..])
}
