// Turns where the player points into what she tries to do.
import ./body { Pose }
import ./caver { Effort }
import ./vector { Vector, turn_between }

// She stops once the pointer is this near her helmet's center, and is flat out at `hurry_distance`.
const still_distance = 5.0
const hurry_distance = 85.0

// This is slow enough for her bag to slide over a root.
const creeping_pace = 0.5

pub fn toward_pointer(pose: Pose, pointer: Vector) -> Effort {
  offset = pointer - pose.helmet
  if offset.length() < still_distance { return :rest }
  effort = along(pose, (offset / hurry_distance).limited_to(1.0))

  // A pointer that has only slipped to the back of her helmet shouldn't send her backward.
  if effort is :back_out and offset.length() < 20.0 { :rest } else { effort }
}

// Pointing behind her backs her out. There's a gap between that and crawling, so that she doesn't
// shuttle to and fro when the direction is on the boundary.
pub fn along(pose: Pose, direction: Vector) -> Effort {
  if direction.length() == 0.0 { return :rest }
  ahead = pose.helmet - pose.waist().center
  turn = turn_between(ahead.degrees(), direction.degrees()).abs()
  if turn < 120.0 { :crawl(direction) } else if turn < 140.0 { :balk(direction) } else { :back_out }
}

pub fn at_a_creep(effort: Effort) -> Effort {
  if effort is :crawl(direction) { :crawl(direction.limited_to(creeping_pace)) } else { effort }
}
