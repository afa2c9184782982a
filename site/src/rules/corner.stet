// Notices when a corner holds her because she's the wrong way up. Straining isn't enough to go by,
// since she can also rock to and fro there, slide about on its inside wall, or lie still.
import ./body { Pose }
import ./caver { Caver, Effort }
import ./passage { Passage }
import ./vector { Vector }

// She's at a corner while her helmet is this near its tip, in either of its legs.
const leg_length = 70.0
const leg_radius = 25.0

// Once her helmet is this near the tip, no gain counts, since none can take her through.
const bend_radius = 12.0

// She's held once she has gone this long without gaining this much, and has pressed for some of it.
const least_gain = 2.0
const patience_ticks = 90
const pressing_ticks = 30

// `way_in` and `way_out` are the directions of its legs, as she takes them.
pub data Corner { tip: Vector, way_in: Vector, way_out: Vector }

fn Corner.has(self, point: Vector) -> Bool {
  offset = point - @tip
  offset.length() < leg_length
    and max(offset.dot(@way_in), -offset.dot(@way_out)).abs() < leg_radius
}

// Whether it turns toward her back.
fn Corner.is_against(self, pose: Pose) -> Bool {
  @way_in.quarter_turn().dot(@way_out) * pose.belly.sign < 0.0
}

fn Corner.is_pressed_by(self, effort: Effort) -> Bool {
  match effort {
    :crawl(_) => true
    :balk(direction) => direction.dot(@way_out) > 0.0
    :rest | :back_out => false
  }
}

// The corner that she's at, if there is one.
fn around(passages: [Passage], pose: Pose) -> Corner? {
  for passage in passages {
    for i in 1..passage.waypoints.size - 1 {
      if not passage.waypoints[i].is_elbow() { continue }
      tip = passage.waypoints[i].disc.center
      way_in = (tip - passage.waypoints[i - 1].disc.center).unit()
      way_out = (passage.waypoints[i + 1].disc.center - tip).unit()
      corner = Corner { tip, way_in, way_out }
      if not corner.has(pose.helmet) { continue }

      // If she has turned round in a chamber, she comes to it from the far side.
      is_going_in = (pose.helmet - pose.hips().center).dot(way_in + way_out) > 0.0
      return if is_going_in { corner } else { Corner { tip, way_in: -way_out, way_out: -way_in } }
    }
  }

  none
}

pub spec fn is_wrong_way_up(passages: [Passage], pose: Pose) -> Bool {
  around(passages, pose) is some(corner) and corner.is_against(pose)
}

// Her try at a corner that she's the wrong way up for. The ticks count from her last gain.
pub data Attempt {
  // How far her helmet still had to go then.
  to_go: F64,
  ticks: Int = 0,
  ticks_pressing: Int = 0,
  is_held: Bool = false,
}

// How her attempt stands after a tick. It's none unless she's at a corner the wrong way up.
pub fn attempt_after(
  earlier: Attempt?,
  passages: [Passage],
  caver: Caver,
  effort: Effort,
) -> Attempt? {
  claim (result is not none) == is_wrong_way_up(passages, caver.pose())

  pose = caver.pose()
  corner = try around(passages, pose)
  if not corner.is_against(pose) { return none }

  fresh = Attempt { to_go: max((corner.tip - pose.helmet).dot(corner.way_in), bend_radius) }
  var attempt = earlier else fresh
  if attempt.is_held { return attempt }
  if attempt.to_go - fresh.to_go >= least_gain { attempt = fresh }
  attempt.ticks += 1
  if corner.is_pressed_by(effort) { attempt.ticks_pressing += 1 }
  attempt.is_held = caver.is_against_rock()
    or (attempt.ticks >= patience_ticks and attempt.ticks_pressing >= pressing_ticks)
  attempt
}
