// One trip through a cave: the caver, her bag, her lamp and her survey, tick by tick.
import ./bag { Bag }
import ./body { Pose }
import ./cave { Cave }
import ./caver { Caver, Effort, KeptCaver, ticks_a_second }
import ./caves { CaveNumber }
import ./corner { Attempt }
import ./hollow { Cellar, Find, Hollow, House }
import ./lamp { Lamp }
import ./survey { Survey }
import ./trail { Trail }
import ./trouble { Trouble }
import ./vector { Vector, turn_between, xy }

pub type Ticks = Int where it >= 0

pub type Trip {
  pub readonly number: CaveNumber,
  pub readonly hollow: Frozen<Hollow>,
  pub readonly caver: Caver,
  pub readonly bag: Bag,
  pub readonly survey: Survey = Survey(),
  pub readonly finds: List<Find> = [],
  pub readonly ticks_underground: Ticks = 0,
  pub readonly ticks_in_cellar: Ticks = 0,
  // How far her lamp is turned from her heading.
  glance: F64 = 0.0,
  attempt: Attempt? = none,
}

pub fn Trip.new(number: CaveNumber) -> Trip {
  // She starts at the entrance, with just what she can see from there on the survey.
  claim result.number == number and result.is_in_its_cave()
  claim identical(result.caver.trail.poses[..], [result.hollow.start])
  claim every i: Int {
    result.survey.lit.has(i) == result.lamp().lit_stretches(result.cave()).has(i)
  }

  hollow = Frozen.of(caves.numbered(number))
  trail = Trail.starting_at(hollow.cave, hollow.start) else panic("she starts in the rock")
  var trip = Trip { number, hollow, caver: Caver(trail), bag: Bag(hollow.start.boots().center) }
  trip.look_around()
  trip
}

// Whether she's in the cave that its number gives.
pub spec fn Trip.is_in_its_cave(self) -> Bool {
  identical(@hollow, Frozen.of(caves.numbered(@number)))
    and identical(@caver.trail.cave, @hollow.cave)
}

pub spec fn Trip.starts_at_entrance(self) -> Bool { @caver.trail.poses[0] == @hollow.start }

// All that's kept of a trip through a reload, besides her trail. The cave is dug again.
pub data KeptTrip {
  number: CaveNumber,
  caver: KeptCaver,
  bag: Bag,
  survey: Survey,
  finds: List<Find>,
  ticks_underground: Ticks,
  ticks_in_cellar: Ticks,
  glance: F64,
  attempt: Attempt?,
}

pub fn Trip.kept(self) -> KeptTrip {
  // Carrying on gives her the very trip that she had: its cave, place, survey, time and all.
  claim if result.carried_on(@caver.trail.poses) returns again {
    if @is_in_its_cave() and @starts_at_entrance() { identical(again, some(self)) }
  }

  KeptTrip {
    number: @number,
    caver: @caver.kept(),
    bag: @bag,
    survey: @survey,
    finds: @finds,
    ticks_underground: @ticks_underground,
    ticks_in_cellar: @ticks_in_cellar,
    glance: @glance,
    attempt: @attempt,
  }
}

// This is none unless she could have come by these poses from the cave's entrance.
pub fn KeptTrip.carried_on(self, poses: [Pose]) -> Trip? {
  claim if result is some(trip) { identical(trip.kept(), self) }
  claim if result is some(trip) { trip.is_in_its_cave() and trip.starts_at_entrance() }

  hollow = Frozen.of(caves.numbered(@number))
  trail = try Trail.through(hollow.cave, poses)
  if trail.poses[0] != hollow.start { return none }
  Trip {
    number: @number,
    caver: @caver.at_end_of(trail),
    hollow,
    bag: @bag,
    survey: @survey,
    finds: @finds,
    ticks_underground: @ticks_underground,
    ticks_in_cellar: @ticks_in_cellar,
    glance: @glance,
    attempt: @attempt,
  }
}

pub fn Trip.cave(self) -> Frozen<Cave> { @caver.trail.cave }

pub fn Trip.lamp(self) -> Lamp {
  claim identical(result.position, @caver.pose().helmet)

  pose = @caver.pose()
  shut = @hollow.houses.filter(house => house.hatch_lift(pose.helmet) == 0.0)
  Lamp {
    position: pose.helmet,
    aim: pose.heading + @glance,
    shut_hatches: shut.map(house => house.hatch()),
  }
}

// The house whose cellar floor her helmet has come up through.
pub fn Trip.house(self) -> House? {
  helmet = @caver.pose().helmet
  @hollow.houses.first_where(house => house.has(helmet))
}

pub fn Trip.cellar(self) -> Cellar? { @house()?.cellar }

// She comes up helmet first, and each owner stands to the east of the hatch.
pub fn Trip.is_facing_owner(self) -> Bool {
  @cellar() is not none and @caver.pose().belly == :right
}

pub fn Trip.passage_name(self) -> Text {
  cave = @cave()
  index = cave.stretch_at(@caver.pose().helmet) else panic("she's in the rock")
  cave.names[cave.stretches[index].passage]
}

// The way that her helmet has come, less whatever she has backed out of.
pub fn Trip.route(self) -> List<Vector> {
  var route: List<Vector> = [@hollow.start.helmet]
  for pose in @caver.trail.poses {
    if pose.helmet.distance_to(route[route.size - 1]) > 12.0 { route.push(pose.helmet) }
  }

  route + [@caver.pose().helmet]
}

pub fn Trip.trouble(self) -> Trouble? { trouble.of(@caver, @attempt) }

pub fn Trip.toggle_breath(edit self) {
  claim @looks_as(old self)

  @caver.toggle_breath()
}

pub fn Trip.start_roll(edit self) {
  claim @looks_as(old self)

  @caver.start_roll()
}

// Between ticks, neither she nor her lamp moves, so there's nothing new to survey.
pub spec fn Trip.looks_as(self, earlier: Trip) -> Bool {
  identical(@caver.trail, earlier.caver.trail)
    and identical(@lamp(), earlier.lamp())
    and identical(@survey, earlier.survey)
}

// `gaze` is a direction to shine the lamp in, if she has one.
pub fn Trip.tick(edit self, effort: Effort, gaze: Vector? = none) {
  // Neither a snagged bag nor a cellar can stop her from backing out.
  claim if effort is :back_out { @caver.trail.is_retreat_of(old @caver.trail) }

  // A trip never changes caves.
  claim @number == old @number and identical(@hollow, old @hollow)

  // Nothing rewrites the way that she came.
  claim @caver.trail.is_advance_of(old @caver.trail) or @caver.trail.is_retreat_of(old @caver.trail)

  // Whatever she does, the survey gains just what her lamp reaches from where she ends up.
  claim every i: Int {
    @survey.lit.has(i) == ((old @survey).lit.has(i) or @lamp().lit_stretches(@cave()).has(i))
  }

  // Her back is blamed only at a corner that she's the wrong way up for.
  claim if @trouble() == :held_at_corner { corner.is_wrong_way_up(@hollow.passages, @caver.pose()) }

  if @should_turn_round() { @caver.start_roll() }
  @caver.tick(@possible(effort))
  @attempt = corner.attempt_after(@attempt, @hollow.passages, @caver, effort)
  @bag.follow(@cave(), @caver.pose().boots())
  @bag.catch_on(@hollow.roots, @haste(effort))
  @bag.work_loose(@caver.is_backing())

  wanted = gaze.map(way => turn_between(@caver.pose().heading, way.degrees())) else 0.0
  @glance += (wanted.clamp(-65.0, 65.0) - @glance) * 0.12
  @look_around()

  // The handover waits while she's backing away from it.
  if @cellar() is none {
    (@ticks_underground, @ticks_in_cellar) = (@ticks_underground + 1, 0)
  } else if not @caver.is_backing() {
    @ticks_in_cellar += 1
  }
}

// If she has come up with her back to the owner, she turns once her shoulders are clear of the
// hatch.
fn Trip.should_turn_round(self) -> Bool {
  is_clear = @caver.pose().helmet.y < hollow.cellar_floor - 50.0
  is_clear and @cellar() is not none and not @is_facing_owner()
}

// A snagged bag stops her crawling, and in a cellar she hauls herself up to the waist unasked.
fn Trip.possible(self, effort: Effort) -> Effort {
  if effort is :back_out { return effort }
  if @house() is some(house) {
    to_go = house.hatch() + xy(6.0, -68.0) - @caver.pose().helmet
    return if to_go.y < -3.0 { :crawl(to_go / 20.0) } else { :rest }
  }

  if @bag.is_holding_her() { :rest } else { effort }
}

// A slope can carry her faster than the player asked, which isn't held against them. Nor is the way
// that she hauls herself up in a cellar.
fn Trip.haste(self, effort: Effort) -> F64 {
  if @cellar() is not none { return 0.0 }
  if effort is :crawl(direction) { min(direction.length(), @caver.pace) } else { 0.0 }
}

fn Trip.look_around(edit self) {
  claim identical(self, Trip { ..old self, survey: @survey, finds: @finds })
  claim every i: Int {
    @survey.lit.has(i) == ((old @survey).lit.has(i) or @lamp().lit_stretches(@cave()).has(i))
  }

  (cave, lamp) = (@cave(), @lamp())
  @survey.record(cave, lamp)
  for spot in @hollow.spots {
    if not @finds.has(spot.find) and lamp.reaches(cave, spot.position) { @finds.push(spot.find) }
  }
}

pub fn Trip.seconds_underground(self) -> Int { @ticks_underground / ticks_a_second }
pub fn Trip.seconds_in_cellar(self) -> F64 { F64(@ticks_in_cellar) / F64(ticks_a_second) }
