// A passage is sketched as a few waypoints, and smoothed here into a close row of discs.
import ./vector { Disc, Vector, xy }

const station_gap = 22.0
const elbow_rounding = 20.0

// A corner starts to curve `rounding` centimeters before its waypoint.
pub data Waypoint { disc: Disc, rounding: F64 }
pub data Passage { name: Text, waypoints: List<Waypoint> }

pub fn via(x: F64, y: F64, width: F64) -> Waypoint {
  Waypoint { disc: Disc { center: xy(x, y), radius: width / 2.0 }, rounding: 70.0 }
}

// A corner so sharp that it matters which way up she takes it.
pub fn elbow(x: F64, y: F64, width: F64) -> Waypoint {
  Waypoint { ..via(x, y, width), rounding: elbow_rounding }
}

pub fn Waypoint.is_elbow(self) -> Bool { @rounding == elbow_rounding }

pub fn Passage.ends_at(self, place: Vector) -> Bool { @waypoints.last()?.disc.center == place }

pub fn Passage.stations(self) -> List<Disc> {
  var stations: List<Disc> = [@waypoints[0].disc]
  for i in 1..@waypoints.size - 1 {
    corner = @waypoints[i]
    entry = corner.curve_end(@waypoints[i - 1].disc)
    exit = corner.curve_end(@waypoints[i + 1].disc)
    run_straight(edit stations, entry)
    for share in [0.25, 0.5, 0.75, 1.0] {
      stations.push(entry.blend(corner.disc, share).blend(corner.disc.blend(exit, share), share))
    }
  }

  run_straight(edit stations, @waypoints[@waypoints.size - 1].disc)
  stations
}

// Where this corner's curve meets the straight to a neighbor. Each corner may use half of it.
fn Waypoint.curve_end(self, neighbor: Disc) -> Disc {
  @disc.blend(neighbor, min(@rounding / @disc.center.distance_to(neighbor.center), 0.5))
}

fn run_straight(edit stations: List<Disc>, to: Disc) {
  from = stations[stations.size - 1]
  length = from.center.distance_to(to.center)
  if length < 0.01 { return }
  count = (length / station_gap).ceil().to_int_clamped()
  for i in 1..=count { stations.push(from.blend(to, F64(i) / F64(count))) }
}
