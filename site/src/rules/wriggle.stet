// Works out how her body follows a small pull on her helmet. It only proposes a pose, and the Trail
// decides whether she may take it.
import ./body { Joint, Pose, discs_per_bone }
import ./cave { Cave }
import ./springs { Amounts, Spring, only, settle }
import ./vector { Disc, Vector, mix, turn_between, xy }

const rounds = 3
const heading_freedom = 2
const first_bend_freedom = 3

// Springs give a little, so these keep her short of the walls and of her true limits. A roll
// ends by straightening her knees from their margin, which moves her boots 0.21 cm toward a wall.
const wall_margin = 0.3
const joint_margin = 0.5

// `stride` is how far she is through the cycle of her legs, in radians.
pub fn propose(cave: Cave, from: Pose, pull: Vector, stride: F64) -> Pose {
  before = from.parts()
  var pose = from
  for _ in 0..rounds {
    var body = Linkage { pose, parts: pose.parts(), springs: [] }
    body.lead(from, pull)
    body.drag(before, pull.length())
    body.relax(from, pull.length(), stride)
    body.respect_joints()
    body.avoid_rock(cave)
    pose = moved(pose, settle(body.springs))
  }

  pose
}

// A pose, and the springs that act on it.
type Linkage { pose: Pose, parts: List<Disc>, springs: List<Spring> }

fn Linkage.spring(edit self, rates: Amounts, wanted: F64, strength: F64) {
  @springs.push(Spring { rates, wanted, strength })
}

fn Linkage.stop(edit self, rates: Amounts, wanted: F64) {
  @springs.push(Spring { rates, wanted, strength: 300.0, is_stop: true })
}

// How fast a point on a bone moves in a direction as each freedom changes.
fn Linkage.rates(self, bone: Int, point: Vector, direction: Vector) -> Amounts {
  var rates: Amounts = [direction.x, direction.y, 0.0, 0.0, 0.0, 0.0, 0.0]
  for pivot in 0..=bone {
    swing = (point - @parts[pivot].center).quarter_turn().dot(direction).to_radians()
    rates[heading_freedom + pivot] = if pivot == 0 { swing } else { -@pose.belly.sign * swing }
  }

  rates
}

// The helmet goes where it's pulled, and turns to look that way.
fn Linkage.lead(edit self, from: Pose, pull: Vector) {
  wanted = from.helmet + pull - @pose.helmet
  @spring(only(0), wanted.x, 10.0)
  @spring(only(1), wanted.y, 10.0)
  turn = turn_between(from.heading, pull.degrees()) * 0.06 * pull.length()
  @spring(only(heading_freedom), from.heading + turn - @pose.heading, 0.06)
}

// The rest of her resists sliding sideways. She's braced while she's still, and sags as she moves.
fn Linkage.drag(edit self, before: [Disc], effort: F64) {
  for bone in 0..5 {
    end = @parts[bone + 1].center
    sideways = across(before, bone)
    wanted = before[bone + 1].center + xy(0.0, 0.45 * effort) - end
    @spring(@rates(bone, end, sideways), wanted.dot(sideways), 0.4)
  }
}

// Where there's room, her joints drift toward the shape of a crawl.
fn Linkage.relax(edit self, from: Pose, effort: F64, stride: F64) {
  kick = stride.sin()
  crawl = [-5.0, 4.0 - 10.0 * kick, 32.0 + 30.0 * kick, -50.0 - 38.0 * kick]
  for i in 0..4 {
    wanted = mix(from.bends[i], crawl[i], 0.07 * effort)
    @spring(only(first_bend_freedom + i), wanted - @pose.bends[i], 0.08)
  }
}

// As she twists, each joint is drawn into the range that suits both ways up.
fn Linkage.respect_joints(edit self) {
  for joint in Joint.all {
    shared = min(-joint.least, joint.most)
    most = mix(joint.most, shared, @pose.twist) - joint_margin
    least = min(mix(joint.least, -shared, @pose.twist) + joint_margin, most)
    bend = @pose.bend(joint)
    freedom = first_bend_freedom + Int(joint)
    @stop(only(freedom), least - bend)
    @stop(only(freedom, -1.0), bend - most)
  }
}

fn Linkage.avoid_rock(edit self, cave: Cave) {
  for i, disc in @pose.discs() {
    air = cave.air_around(disc.center) else continue
    overlap = disc.radius + wall_margin - air.room_at(disc.center)
    if overlap < -3.0 { continue }
    bone = max(i - 1, 0) / discs_per_bone
    var push = (air.center - disc.center).unit()

    // Rock can only push the flank of a bone sideways. Otherwise a sharp lip would catch between
    // two of its discs, like the pawl of a ratchet.
    if i % discs_per_bone != 0 { push = across(@parts, bone) * push.dot(across(@parts, bone)) }
    @stop(@rates(bone, disc.center, push), overlap)
  }
}

fn across(parts: [Disc], bone: Int) -> Vector {
  (parts[bone].center - parts[bone + 1].center).unit().quarter_turn()
}

fn moved(from: Pose, moves: Amounts) -> Pose {
  var pose = from
  pose.helmet += xy(moves[0], moves[1])
  pose.heading += moves[heading_freedom]
  for i, joint in Joint.all {
    pose.bends[i] = (pose.bends[i] + moves[first_bend_freedom + i]).clamp(joint.least, joint.most)
  }

  pose
}
