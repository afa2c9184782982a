// The tackle bag, which she drags on a tether from her ankle. Hurried past a root, it snags.
import bytes { Bytes }
import ./cave { Cave }
import ./vector { Disc, Vector, xy }

pub const bag_radius = 10.0

// At this pace or less, the bag slides over a root.
pub const careful_pace = 0.6

const links = 8
const link_length = 9.0
const tether_length = F64(links) * link_length
const root_reach = 27.0
const kick_reach = 36.0

pub type Bag {
  // The knots of the tether. The first is at her boots, and the last is the bag.
  pub readonly tether: List<Vector>,
  pub readonly snagged_on: Vector? = none,
  pub readonly snapped_roots: List<Vector> = [],
}
  claim @tether.size == links + 1

pub Bag is Bytes

pub fn Bag.new(boots: Vector) -> Bag {
  Bag { tether: List.filled_by(links + 1, i => boots - xy(F64(i) * 5.0, 0.0)) }
}

pub fn Bag.position(self) -> Vector { @tether[links] }

fn Bag.paid_out(self) -> F64 {
  var length = 0.0
  for i in 0..links { length += @tether[i].distance_to(@tether[i + 1]) }
  length
}

pub fn Bag.is_holding_her(self) -> Bool {
  @snagged_on is not none and @paid_out() > tether_length + 8.0
}

pub fn Bag.follow(edit self, cave: Cave, boots: Disc) {
  @tether[0] = boots.center
  for i in 1..links {
    straightened = @tether[i].blend(@tether[i - 1].blend(@tether[i + 1], 0.5), 0.6)
    @place(cave, i, within_link(straightened + xy(0.0, 0.2), @tether[i - 1]))
  }

  if @snagged_on is some(root) {
    @place(cave, links, @position() + (root - @position()).limited_to(1.5))
    for i in reverse 1..links { @place(cave, i, within_link(@tether[i], @tether[i + 1])) }
  } else {
    @place(cave, links, within_link(shoved(@position() + xy(0.0, 1.2), boots), @tether[links - 1]))
  }
}

fn within_link(knot: Vector, neighbor: Vector) -> Vector {
  neighbor + (knot - neighbor).limited_to(link_length)
}

fn shoved(bag: Vector, boots: Disc) -> Vector {
  bag + (bag - boots.center).unit() * max(boots.room_at(bag) + bag_radius, 0.0)
}

// Moves a knot as near to a point as the rock allows. Friction holds the bag on a gentle slope.
fn Bag.place(edit self, cave: Cave, knot: Int, center: Vector) {
  radius = if knot == links { bag_radius } else { 1.5 }
  clear = cave.nudge_clear(Disc { center, radius }) else return
  if knot < links or clear.distance_to(@position()) > 0.25 { @tether[knot] = clear }
}

pub fn Bag.catch_on(edit self, roots: [Vector], pace: F64) {
  claim if pace <= careful_pace { identical(self, old self) }

  if pace <= careful_pace or @snagged_on is not none { return }
  (bag, boots) = (@position(), @tether[0])
  for root in roots {
    is_in_reach = root.distance_to(bag) < root_reach and root.distance_to(boots) > kick_reach + 8.0
    if is_in_reach and not @snapped_roots.has(root) { @snagged_on = root }
  }
}

// She kicks the root off once her boots can reach it. It also gives way if it would stop her from
// backing out.
pub fn Bag.work_loose(edit self, is_backing: Bool) {
  root = @snagged_on else return
  is_torn = is_backing and @paid_out() > tether_length + 40.0
  if is_torn or root.distance_to(@tether[0]) < kick_reach {
    @snapped_roots.push(root)
    @snagged_on = none
  }
}
