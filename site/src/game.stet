// The trip that's under way, and the camera that follows it.
import ./art/camera { Camera }
import ./rules/trip { Trip }
import ./rules/vector { Vector, xy }

pub var trip = Trip()
pub var shot: Camera = camera.close_on(Trip().caver.pose().helmet, window_size())

fn window_size() -> Vector {
  (width, height) = Window.size()
  xy(F64(max(width, 1)), F64(max(height, 1)))
}
