// The caver's body, seen from the side: five bones in a chain, from her helmet to her boots.
import ./cave { Cave }
import ./vector { Disc, Vector, mix, toward }

pub const helmet_radius = 11.5

// How thick her chest is, from back to front.
pub const full_chest = 29.0
pub const empty_chest = 22.0

// Halfway through a roll, it's this that has to fit between the walls.
pub const shoulder_width = 44.0

const bone_lengths = [23.0, 26.0, 24.0, 29.0, 24.0]
pub const discs_per_bone = 6

// Her discs are farthest apart on her longest bone.
const disc_gap = (bone_lengths.max() else 0.0) / F64(discs_per_bone)

// A positive bend folds her toward her belly, and a negative one toward her back. Her knees are the
// one joint that folds only backward.
pub table Joint | least: F64 | most: F64 {
  neck          | -60.0      | 60.0
  back          | -14.0      | 55.0
  hips          | -10.0      | 100.0
  knees         | -120.0     | 0.0
}

// Unlike a clamp, this is within the limits even for a NaN.
pub fn Joint.nearest_bend(self, wanted: F64) -> F64 {
  if wanted < @least { @least } else if wanted < @most { wanted } else { @most }
}

// Which way her belly faces, as seen by someone who looks along her toward her helmet.
pub table Side | sign: F64 {
  right        | 1.0
  left         | -1.0
}

pub fn Side.other(self) -> Side {
  if self == :right { :left } else { :right }
}

pub data Pose {
  helmet: Vector,
  heading: F64 = 0.0,
  // There's one for each Joint, in order.
  bends: [F64; 4] = [0.0; 4],
  belly: Side = :right,
  // This runs from 0, for empty, to 1, for full.
  lungs: F64 = 1.0,
  // This is 0 when she lies flat, and 1 when she's on her side in the middle of a roll.
  twist: F64 = 0.0,
}

pub fn Pose.bend(self, joint: Joint) -> F64 { @bends[Int(joint)] }
pub fn Pose.chest(self) -> F64 { mix(empty_chest, full_chest, @lungs) }

// Her helmet, shoulders, waist, hips, knees and boots.
pub fn Pose.parts(self) -> List<Disc> {
  claim result.size == 6 and identical(result[0], Disc { center: @helmet, radius: 11.5 })

  // However she breathes or rolls, her chest is 22 cm thick or more, and nothing is under 14.
  claim if @is_within_limits() {
    result[1].radius >= 10.999 and (every part in result { 6.999 <= part.radius <= 22.001 })
  }

  chest = mix(@chest(), shoulder_width, @twist) / 2.0
  waist = mix(mix(10.5, 12.5, @lungs), 16.0, @twist)
  radii = [chest, waist, mix(11.5, 17.0, @twist), mix(7.0, 11.0, @twist), 8.0]
  prove if @is_within_limits() { 10.999 <= chest <= 22.001 }
  prove if @is_within_limits() { 6.999 <= waist <= 22.001 }
  prove if @is_within_limits() { 6.999 <= radii[2] <= 22.001 and 6.999 <= radii[3] <= 22.001 }

  var parts: List<Disc> = [Disc { center: @helmet, radius: helmet_radius }]
  var heading = @heading
  for bone in 0..5 {
    invariant every i in 1..=bone { identical(parts[i].radius, radii[i - 1]) }

    if bone > 0 { heading -= @belly.sign * @bends[bone - 1] }
    parts.push(Disc {
      center: parts[bone].center - toward(heading) * bone_lengths[bone],
      radius: radii[bone],
    })
  }

  parts
}

pub fn Pose.shoulders(self) -> Disc { @parts()[1] }
pub fn Pose.waist(self) -> Disc { @parts()[2] }
pub fn Pose.hips(self) -> Disc { @parts()[3] }
pub fn Pose.boots(self) -> Disc { @parts()[5] }

// The direction that her chest faces.
pub fn Pose.facing(self) -> Vector { toward(@heading + @belly.sign * (90.0 - @bend(:neck))) }

// A row of discs that covers her whole outline.
pub fn Pose.discs(self) -> List<Disc> {
  // Every part of her is among them, and five more are spread evenly along each bone.
  claim result.size == 31
  claim every i, part in @parts() { identical(result[6 * i], part.padded(disc_gap)) }
  claim every bone in 0..5 {
    every i in 1..6 {
      identical(
        result[6 * bone + i],
        @parts()[bone].blend(@parts()[bone + 1], F64(i) / 6.0).padded(disc_gap),
      )
    }
  }

  parts = @parts()
  var discs: List<Disc> = [parts[0]]
  for bone in 0..5 {
    for i in 1..discs_per_bone {
      discs.push(parts[bone].blend(parts[bone + 1], F64(i) / F64(discs_per_bone)))
    }

    discs.push(parts[bone + 1])
  }

  discs.map(disc => disc.padded(disc_gap))
}

pub fn Pose.is_within_limits(self) -> Bool {
  @allows(:neck)
    and @allows(:back)
    and @allows(:hips)
    and @allows(:knees)
    and 0.0 <= @lungs <= 1.0
    and 0.0 <= @twist <= 1.0
}

fn Pose.allows(self, joint: Joint) -> Bool { joint.least <= @bend(joint) <= joint.most }

pub fn Pose.is_clear_in(self, cave: Cave) -> Bool {
  claim if result and @is_within_limits() { @is_in_air(cave) }

  @discs().all(disc => cave.holds(disc))
}

pub spec fn Pose.is_in_air(self, cave: Cave) -> Bool {
  (every part in @parts() { cave.has_air_for(part) })
    and (every disc in @discs() { cave.has_air_for(disc) })
}

// The same outline, with her belly where her back was.
pub fn Pose.turned_over(self) -> Pose {
  Pose { ..self, belly: @belly.other(), bends: [-@bends[0], -@bends[1], -@bends[2], -@bends[3]] }
}

// The farthest that any part of her moves or swells between two poses.
pub fn Pose.distance_to(self, other: Pose) -> F64 {
  others = other.parts()
  var farthest = 0.0
  for i, part in @parts() {
    change = part.center.distance_to(others[i].center) + (part.radius - others[i].radius).abs()
    farthest = max(farthest, change)
  }

  farthest
}

pub fn Pose.with_straight_knees(self) -> Pose {
  Pose { ..self, bends: [@bends[0], @bends[1], @bends[2], 0.0] }
}
