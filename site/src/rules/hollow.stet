// A Hollow is one of the fifty caves, with all that's in it and the village on top. Its `cave` is
// just the shape of the rock. The street is at y = 0.
import ./body { Pose }
import ./cave { Cave }
import ./passage { Passage, Waypoint, via }
import ./vector { Vector, xy }

pub const cellar_floor = 250.0

// Everything that differs from one cave to the next.
pub data Hollow {
  passages: List<Passage>,
  cave: Frozen<Cave>,
  start: Pose,
  houses: List<House>,
  spots: List<Spot>,
  roots: List<Vector>,
  // The middle of the slot that's too tight for her. Cave 1 has none.
  slot: Vector? = none,
}

pub table Cellar | owner: Str       | place: Str {
  jam            | "Mrs. Pickering" | "the jam cellar"
  beer           | "Big Denise"     | "the beer cellar"
  railway        | "Mr. Okafor"     | "the railway room"
  crypt          | "Count Nigel"    | "the crypt"
}

// Where a cellar is along the street.
pub data House { key cellar: Cellar, hatch_x: F64 }

pub fn House.hatch(self) -> Vector { xy(@hatch_x, cellar_floor) }

// Whether a point of the cave's air is up in this house's cellar.
pub fn House.has(self, point: Vector) -> Bool {
  point.y < cellar_floor and point.x.is_near(@hatch_x, 80.0)
}

// Her helmet pushes the hatch open. This runs from 0, with it shut, to 1.
pub fn House.hatch_lift(self, helmet: Vector) -> F64 {
  below = helmet - @hatch()
  if below.x.abs() < 80.0 { ((18.0 - below.y) / 26.0).clamp(0.0, 1.0) } else { 0.0 }
}

// A shaft goes up through the hatch, and opens out into the air of the room.
pub fn House.shaft(self) -> List<Waypoint> {
  x = @hatch_x
  [via(x, 300, 48), via(x, 250, 48), via(x, 226, 48), via(x, 150, 140)]
}

// These are worth a detour. Each is found when her lamp reaches it.
pub table Find | label: Str {
  bats         | "three sleeping bats"
  ammonite     | "a giant ammonite"
  gnome        | "a lost garden gnome"
  crystals     | "a nest of crystals"
}

// Where a find is in the cave.
pub data Spot { find: Find, position: Vector }
