// What the page tells the player about how she's getting on.
import ./body { Pose }
import ./trip { Trip }

pub fn posture(pose: Pose) -> Str {
  facing = pose.facing()
  if pose.twist > 0.0 { return "rolling over" }
  if facing.y > 0.5 { return "on her front" }
  if facing.y < -0.5 { return "on her back" }
  if facing.x > 0.0 { "facing right" } else { "facing left" }
}

pub fn whereabouts(trip: Trip) -> Text {
  meters = trip.caver.pose().helmet / 100.0
  "The caver is {meters.x.to_fixed(1)} m east of the entrance and {meters.y.to_fixed(1)} m down."
}
