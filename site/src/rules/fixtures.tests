// What several files of tests share: small caves, measurements of their own, and a trip's files.
import ./arms { Arm, arm_radius }
import ./body { Pose }
import ./cave { Cave, Stretch }
import ./caver { Caver }
import ./keepsake { Cutter, head_key }
import ./lamp { Lamp }
import ./passage { Passage, Waypoint, via }
import ./survey
import ./trail { Trail }
import ./trip { Trip }
import ./vector { Disc, Vector, toward, xy }

// Each small cave begins as a tube that runs east along y = 0.
pub fn cave_along(take waypoints: List<Waypoint>) -> Frozen<Cave> {
  Frozen.of(Cave([Passage { name: "Tube", waypoints }]))
}

pub fn tube(width: F64) -> Frozen<Cave> { cave_along([via(-200, 0, width), via(900, 0, width)]) }

// She lies on her front, with her helmet at the origin.
pub fn caver_in(cave: Frozen<Cave>) -> Caver {
  Caver(Trail.starting_at(cave, Pose { helmet: xy(0, 0) }) else panic("she doesn't fit"))
}

// Points along both flanks of the shape that a disc sweeps out through these, 60 to each bone.
pub fn flanks(joints: [Disc]) -> List<Vector> {
  var points = List<Vector>()
  for bone in 1..joints.size {
    (from, to) = (joints[bone - 1], joints[bone])
    for side in [-1.0, 1.0] {
      outward = toward((to.center - from.center).degrees() + side * from.spread_to(to))
      for i in 0..=60 {
        slice = from.blend(to, F64(i) / 60)
        points.push(slice.center + outward * slice.radius)
      }
    }
  }

  points
}

pub fn arm_flanks(arm: Arm) -> List<Vector> {
  flanks([arm.shoulder, arm.elbow, arm.hand].map(center => Disc { center, radius: arm_radius }))
}

// A squeeze's width in centimeters, by a tape that's held across it and read every millimeter.
pub fn tape_across(cave: Cave, squeeze: Stretch) -> Int {
  (middle, across) = (survey.narrow_end(squeeze).center, squeeze.direction().quarter_turn())
  millimeters = List.filled_by(500, i => middle + across * (F64(i) / 10 - 25))
  (millimeters.count(point => cave.room_at(point) > 0) + 5) / 10
}

// Points along each of a lamp's painted rays, which are no farther apart than `gap`.
pub fn along_rays(lamp: Lamp, cave: Cave, gap: F64) -> List<Vector> {
  lamp.outline(cave).flat_map(corner => {
    steps = (corner.distance_to(lamp.position) / gap).to_int_clamped() + 1
    List.filled_by(steps + 1, i => corner.blend(lamp.position, F64(i) / F64(steps)))
  })
}

// The files that a page would keep this trip in, with the head last.
pub fn files_of(trip: Trip, played_at: Moment) -> Map<Text, List<u8>> {
  var cutter = Cutter {}, files = Map<Text, List<u8>>()
  while cutter.next_piece(trip, Set.of(files.keys())) is some((key, contents)) {
    files[key] = contents
  }

  files[head_key] = cutter.head(trip, played_at).written()
  files
}
