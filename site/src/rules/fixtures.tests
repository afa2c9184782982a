// Small caves for the tests. Each begins as a tube that runs east along y = 0.
import ./body { Pose }
import ./cave { Cave }
import ./caver { Caver }
import ./passage { Passage, Waypoint, via }
import ./trail { Trail }
import ./vector { xy }

pub fn cave_along(take waypoints: List<Waypoint>) -> Frozen<Cave> {
  Frozen.of(Cave([Passage { name: "Tube", waypoints }]))
}

pub fn tube(width: F64) -> Frozen<Cave> { cave_along([via(-200, 0, width), via(900, 0, width)]) }

// She lies on her front, with her helmet at the origin.
pub fn caver_in(cave: Frozen<Cave>) -> Caver {
  Caver(Trail.starting_at(cave, Pose { helmet: xy(0, 0) }) else panic("she doesn't fit"))
}
