// The trip that's under way, and all that the player can do to it.
import ./address
import ./controls
import ./director
import ./keeper
import ./rules/caver { ticks_a_second }
import ./rules/caves { CaveNumber }
import ./rules/handover
import ./rules/hollow { House, cellar_floor }
import ./rules/keepsake { Cutter }
import ./rules/trip { Trip }

pub type Phase = title | underground | surfaced(House)

pub var trip = first_trip()
pub var is_reading_survey = false
var has_started = false
var is_going_back_down = false

// The trip changes on every tick. These change only as the survey grows, which saves redrawing it.
pub live number = @trip.number
pub live hollow = @trip.hollow
live cave = @trip.cave()
live surveyed = @trip.survey
pub live entries = @surveyed.entries(@cave)
pub live surveyed_air = @surveyed.air(@cave)

pub live phase: Phase = if not @has_started {
  :title
} else if @trip.house() is some(house) {
  :surfaced(house)
} else {
  :underground
}

pub live has_handed_over =
  not @is_going_back_down and handover.beat_at(@trip.seconds_in_cellar()) == :reading

live is_in_cellar = @trip.cellar() is not none

task park_pointer {
  restart on @is_in_cellar

  controls.set_pointer_parked(@is_in_cellar)
}

// Ticks come at a fixed rate and frames don't, so part of a tick is carried to the next frame.
var ticks_owed = 0.0

// This has a name so that app.stet can claim that there are just three ways to make a trip.
fn first_trip() -> Trip { Trip(address.opening_cave()) }

// Moves time on, and returns whether there's anything new to paint.
pub fn advance(seconds: F64) -> Bool {
  @ticks_owed += seconds * F64(ticks_a_second)
  ticks = @ticks_owed.round().to_int_clamped(0, ticks_a_second)
  @ticks_owed -= F64(ticks)
  for _ in 0..ticks { tick() }
  ticks > 0
}

fn tick() {
  // Wherever she is, a tick is given what the player asks for, unless she's backing out anyway.
  claim before Trip.tick(effort: given) {
    given is :back_out or last controls.effort returned given
  }

  pose = @trip.caver.pose()
  effort = controls.effort(pose, director.shot)
  match @phase {
    :title => {}
    :underground if @is_reading_survey => {}
    _ if @is_going_back_down => back_down_the_shaft()
    :underground => @trip.tick(effort, gaze: controls.gaze(pose, director.shot))
    :surfaced(_) => @trip.tick(effort)
  }

  keeper.follow_tick()
  if effort is :crawl(_) | :back_out and not @is_reading_survey { keeper.note_play() }
  director.follow_tick()
}

fn back_down_the_shaft() {
  @trip.tick(:back_out)
  @is_going_back_down = @trip.caver.pose().helmet.y < cellar_floor + 70.0
}

// This is a function so that the claim in `choose` can say that it was asked.
pub fn is_under_way() -> Bool { @has_started }

pub fn choose(number: CaveNumber) {
  // A trip that has begun is never swapped for one in another cave.
  claim before Trip.new { last is_under_way returned false }

  if not is_under_way() and number != @trip.number { @trip = Trip(number) }
}

// The first screen always has a fresh trip behind it.
pub fn start() {
  controls.release_all()
  (@has_started, @is_reading_survey) = (true, false)
  keeper.begin(Cutter {})
}

pub fn carry_on(take kept: Trip, take cutter: Cutter) {
  if is_under_way() or kept.number != @trip.number { return }
  controls.release_all()
  (@trip, @has_started) = (kept, true)
  keeper.begin(cutter)

  // She may be short of breath, so there's no time for the camera to fly to her.
  director.cut_to_her()
}

pub fn start_over() {
  discard_trip()
  start()
}

pub fn toggle_breath() {
  @trip.toggle_breath()
  keeper.note_play()
}

pub fn roll() {
  @trip.start_roll()
  keeper.note_play()
}

// Time stands still while she reads.
pub fn open_survey() {
  controls.release_all()
  @is_reading_survey = true
}

pub fn close_survey() { @is_reading_survey = false }

pub fn go_back_down() {
  controls.release_all()
  @is_going_back_down = true
  keeper.note_play()
}

pub fn go_home() {
  keeper.drop()
  discard_trip()
  @has_started = false
}

// app.stet claims that this is never called without a yes.
fn discard_trip() { @trip = Trip(@trip.number) }
