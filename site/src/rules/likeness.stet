// All that the picture of her is painted from: her pose, and a head and arms that suit it.
import math { pi }
import ./arms { Arm }
import ./body { Joint, Pose }
import ./handover
import ./trip { Trip }

pub type Likeness {
  pub readonly pose: Pose,
  // The bend in her neck, once she has turned her head to look at something.
  pub readonly neck: F64,
  pub readonly far_arm: Arm?,
  pub readonly near_arm: Arm?,
  pub readonly is_offering: Bool = false,
}
  claim -60.0 <= @neck <= 60.0

// The direction that she looks in. With her neck straight, that's along the line of her chest.
pub fn Likeness.gaze(self) -> F64 {
  @pose.heading + @pose.belly.sign * (@neck - @pose.bend(:neck))
}

// Whether it has the pose at the end of her trail, and arms that are hers and are out of the rock.
pub spec fn Likeness.is_true_to(self, trip: Trip) -> Bool {
  identical(@pose, trip.caver.trail.pose())
    and (if @far_arm is some(far) { far.fits(trip.cave(), @pose) } else { true })
    and (if @near_arm is some(near) { near.fits(trip.cave(), @pose) } else { true })
}

pub fn of(trip: Trip, seconds: F64) -> Likeness {
  claim result.is_true_to(trip)

  is_noticed = handover.beat_at(trip.seconds_in_cellar()) != :unaware
  if is_noticed and trip.is_facing_owner() { greeting(trip, seconds) } else { crawling(trip) }
}

// Her head follows her lamp part of the way.
fn crawling(trip: Trip) -> Likeness {
  (cave, pose, stride) = (trip.cave(), trip.caver.pose(), trip.caver.stride())
  nod = 14.0 + 0.6 * pose.belly.sign * (trip.lamp().aim - pose.heading)
  Likeness {
    pose,
    neck: Joint.neck.nearest_bend(pose.bend(:neck) + nod),
    far_arm: arms.crawling(cave, pose, stride + pi),
    near_arm: arms.crawling(cave, pose, stride),
  }
}

// She looks at the owner, waves, and holds out the survey.
fn greeting(trip: Trip, seconds: F64) -> Likeness {
  (cave, pose) = (trip.cave(), trip.caver.pose())
  is_offering = handover.beat_at(trip.seconds_in_cellar()) == :offering
  (upper, lower) = if is_offering { (-25.0, -55.0) } else { (35.0, -25.0) }
  Likeness {
    pose,
    neck: Joint.neck.most,
    far_arm: arms.reach(cave, pose, -160.0, -100.0 + 22.0 * (seconds * 7.0).sin()),
    near_arm: arms.reach(cave, pose, upper, lower),
    is_offering,
  }
}
