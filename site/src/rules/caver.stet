// What she does from one tick to the next: crawling, breathing, rolling over and backing out.
import ./body { Joint, Pose }
import ./trail { Trail }
import ./vector { Vector, toward, turn_between }
import ./wriggle

pub const ticks_a_second = 60
pub const breath_ticks = 5 * ticks_a_second

// These are the most that each thing changes in a tick.
const crawl_speed = 0.95
const exhale_speed = 1.0 / 24.0
const inhale_speed = 1.0 / 40.0
const twist_speed = 1.0 / 26.0

pub type Effort =
  | rest
  // She crawls at full speed if the direction's length is 1 or more.
  | crawl(direction: Vector)
  // She's steered too sharply round to follow, and lies still, just as she does at rest. Only
  // corner.stet tells the two apart, since steering toward a corner's way out is pressing on.
  | balk(direction: Vector)
  | back_out

pub type Roll = flat | turning(ticks: Int)

pub type Caver {
  pub readonly trail: Trail,
  // For how many more ticks she can keep her lungs empty.
  pub readonly breath_left: Int = 0,
  // How far she has crawled, less what she has backed. Her arms and legs keep time by it.
  pub readonly odometer: F64 = 0.0,
  // Her helmet's speed over the last few ticks, from 0 to about 1.
  pub readonly pace: F64 = 0.0,
  roll: Roll = :flat,
  ticks_jammed: Int = 0,
  ticks_wedged: Int = 0,
  ticks_backing: Int = 0,
  failed_roll_ticks: Int = 0,
}
  claim 0 <= @breath_left <= 300

pub fn Caver.new(take trail: Trail) -> Caver { Caver { trail } }

// All that's kept of her through a reload, besides her trail.
pub data KeptCaver {
  breath_left: Int,
  odometer: F64,
  pace: F64,
  roll: Roll,
  ticks_jammed: Int,
  ticks_wedged: Int,
  ticks_backing: Int,
  failed_roll_ticks: Int,
} where 0 <= breath_left <= breath_ticks

pub fn Caver.kept(self) -> KeptCaver {
  // Nothing is left out, even a field that's added later.
  claim identical(result.at_end_of(@trail), self)

  KeptCaver {
    breath_left: @breath_left,
    odometer: @odometer,
    pace: @pace,
    roll: @roll,
    ticks_jammed: @ticks_jammed,
    ticks_wedged: @ticks_wedged,
    ticks_backing: @ticks_backing,
    failed_roll_ticks: @failed_roll_ticks,
  }
}

pub fn KeptCaver.at_end_of(self, take trail: Trail) -> Caver {
  Caver {
    trail,
    breath_left: @breath_left,
    odometer: @odometer,
    pace: @pace,
    roll: @roll,
    ticks_jammed: @ticks_jammed,
    ticks_wedged: @ticks_wedged,
    ticks_backing: @ticks_backing,
    failed_roll_ticks: @failed_roll_ticks,
  }
}

pub fn Caver.pose(self) -> Pose { @trail.pose() }
pub fn Caver.is_backing(self) -> Bool { @ticks_backing > 0 }
pub fn Caver.is_holding_breath(self) -> Bool { @breath_left > 0 }

// How far she is through the cycle of her limbs, in radians.
pub fn Caver.stride(self) -> F64 { @odometer / 9.0 }

// She breathes out, or else lets her breath back in early. She needs a full breath between goes.
pub fn Caver.toggle_breath(edit self) {
  is_ready = @breath_left == 0 and @pose().lungs == 1.0
  @breath_left = if is_ready { breath_ticks } else { 0 }
}

pub fn Caver.start_roll(edit self) {
  if @pose().twist == 0.0 { @roll = :turning(0) }
}

pub fn Caver.tick(edit self, effort: Effort) {
  // Whatever state she's in, backing out takes her nearer to the entrance by the way that she came.
  claim if effort is :back_out { @trail.is_retreat_of(old @trail) }

  // Otherwise she only adds to her trail, unless she's in the middle of taking back a roll.
  claim if effort is not :back_out {
    if old (@is_backing() and @pose().twist > 0.0) {
      @trail.is_retreat_of(old @trail)
    } else {
      @trail.is_advance_of(old @trail)
    }
  }

  @breath_left = max(@breath_left - 1, 0)
  @failed_roll_ticks = max(@failed_roll_ticks - 1, 0)

  // Once she has begun to take back a roll, she takes back all of it.
  if effort is :back_out or (@is_backing() and @pose().twist > 0.0) {
    @back_out()
    return
  }

  @ticks_backing = 0
  @advance(if effort is :crawl(direction) { @pull_toward(direction) } else { Vector {} })
}

// She gathers speed as she goes, so that a long way back isn't a chore.
fn Caver.back_out(edit self) {
  claim @trail.is_retreat_of(old @trail)

  from = @pose()
  @trail.retreat(min(0.6 + F64(@ticks_backing) / 90.0, trail.fastest_retreat))
  @odometer -= from.helmet.distance_to(@pose().helmet)
  @ticks_backing += 1
  (@roll, @pace, @ticks_jammed, @ticks_wedged) = (:flat, 0.0, 0, 0)
}

// She can pull her helmet forward or sideways, but can't push herself backward with it.
fn Caver.pull_toward(self, direction: Vector) -> Vector {
  if @roll != :flat or @pose().twist > 0.0 { return Vector {} }
  heading = @pose().heading
  turn = turn_between(heading, direction.degrees()).clamp(-80.0, 80.0)
  toward(heading + turn) * min(direction.length(), 1.0) * crawl_speed
}

fn Caver.advance(edit self, pull: Vector) {
  from = @pose()
  wanted = @reshaped(from)
  did_fit = (pull.length() == 0.0 and wanted == from)
    or @try_move(wanted, pull)
    or @try_move(wanted, pull / 4.0)

  // If she can't both breathe in and come out of a twist, she can still do the second.
  if not did_fit and wanted.twist < from.twist {
    _ = @trail.step_to(Pose { ..from, twist: wanted.twist })
  }

  // No move fits while her helmet is rammed into a slot, but her chest is free and can breathe.
  if not did_fit and wanted.lungs != from.lungs and @is_helmet_pinched() {
    _ = @trail.step_to(Pose { ..@pose(), lungs: wanted.lungs })
  }

  moved = from.helmet.distance_to(@pose().helmet)
  @odometer += moved
  @pace += (moved / crawl_speed - @pace) * 0.15
  @ticks_wedged = if not did_fit and wanted.lungs > from.lungs { @ticks_wedged + 1 } else { 0 }
  if pull.length() > 0.0 {
    @ticks_jammed = if moved < 0.15 * pull.length() { @ticks_jammed + 1 } else { 0 }
  }

  @continue_roll()
}

// The pose with a tick's worth of breathing and rolling done, before anything has made room for it.
fn Caver.reshaped(self, pose: Pose) -> Pose {
  lungs = pose.lungs + (if @is_holding_breath() { -exhale_speed } else { inhale_speed })
  twist = pose.twist + (if @roll == :flat { -twist_speed } else { twist_speed })
  Pose { ..pose, lungs: lungs.clamp(0.0, 1.0), twist: twist.clamp(0.0, 1.0) }
}

fn Caver.try_move(edit self, wanted: Pose, pull: Vector) -> Bool {
  pose = wriggle.propose(@trail.cave, wanted, pull, @stride())

  // Straining against a wall would otherwise fill the trail with steps that go nowhere.
  if wanted == @pose() and pose.distance_to(wanted) < 0.03 { return true }
  @trail.step_to(pose)
}

fn Caver.continue_roll(edit self) {
  :turning(ticks) = @roll else return
  if @pose().twist == 1.0 and @trail.step_to(@pose().with_straight_knees().turned_over()) {
    (@roll, @ticks_jammed, @failed_roll_ticks) = (:flat, 0, 0)
  } else if ticks > 36 {
    (@roll, @failed_roll_ticks) = (:flat, 3 * ticks_a_second)
  } else {
    @roll = :turning(ticks + 1)
  }
}

// These are what she can feel. Want of breath hides a failed roll, and both hide being jammed.
// To find what's stopping her, which may be a corner, ask trouble.stet.
pub fn Caver.is_out_of_breath(self) -> Bool { @ticks_wedged > 10 }

pub fn Caver.has_failed_to_roll(self) -> Bool { @failed_roll_ticks > 0 and not @is_out_of_breath() }

pub fn Caver.is_jammed(self) -> Bool {
  @ticks_jammed >= 20 and not @is_out_of_breath() and not @has_failed_to_roll()
}

// This may be a corner or a plain roof, which can arch her back just as far.
pub fn Caver.is_against_rock(self) -> Bool { @is_jammed() and not @is_chest_pinched() }

fn Caver.is_chest_pinched(self) -> Bool {
  air = @trail.cave.air_around(@pose().shoulders().center) else return false
  air.radius * 2.0 < body.full_chest + 1.5
}

// Whether the way ahead is narrower than her helmet, which no squeeze is.
fn Caver.is_helmet_pinched(self) -> Bool {
  ahead = @pose().helmet + toward(@pose().heading) * body.helmet_radius
  @trail.cave.air_around(ahead) is some(air) and air.radius < body.helmet_radius
}

// A guide for the player. The roll itself finds out for certain.
pub fn Caver.has_room_to_roll(self) -> Bool {
  on_her_side = Pose { ..@pose(), twist: 1.0 }
  on_her_side.discs()
    .all(disc => (@trail.cave.air_around(disc.center)?.radius else 0.0) > disc.radius + 1.5)
}
