// The trip that's under way, and the camera that follows it.
import ./art/camera { Camera }
import ./controls
import ./rules/caver { ticks_a_second }
import ./rules/hollow
import ./rules/trip { Trip }
import ./rules/vector { Vector, xy }

pub var trip = Trip()
pub var shot: Camera = camera.close_on(hollow.start.helmet, window_size())

// Ticks come at a fixed rate and frames don't, so part of a tick is carried to the next frame.
var ticks_owed = 0.0

fn window_size() -> Vector {
  (width, height) = Window.size()
  xy(F64(max(width, 1)), F64(max(height, 1)))
}

// Moves time on, and returns whether there's anything new to paint.
pub fn advance(seconds: F64) -> Bool {
  @ticks_owed += seconds * F64(ticks_a_second)
  ticks = @ticks_owed.round().to_int_clamped(0, ticks_a_second)
  @ticks_owed -= F64(ticks)
  for _ in 0..ticks { tick() }
  ticks > 0
}

fn tick() {
  pose = @trip.caver.pose()
  @trip.tick(controls.effort(pose, @shot), gaze: controls.gaze(pose, @shot))
  @shot = @shot.eased_toward(wanted_shot(), 0.07)
}

fn wanted_shot() -> Camera { camera.close_on(@trip.caver.pose().helmet, window_size()) }

pub fn toggle_breath() { @trip.caver.toggle_breath() }
pub fn roll() { @trip.caver.start_roll() }
