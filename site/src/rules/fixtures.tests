// Small caves for the tests. Each begins as a tube that runs east along y = 0.
import ./cave { Cave }
import ./passage { Passage, Waypoint, via }

pub fn cave_along(take waypoints: List<Waypoint>) -> Frozen<Cave> {
  Frozen.of(Cave([Passage { name: "Tube", waypoints }]))
}

pub fn tube(width: F64) -> Frozen<Cave> { cave_along([via(-200, 0, width), via(900, 0, width)]) }
