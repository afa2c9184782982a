// Where the camera is, and how dark it is away from her lamp. Both follow the trip.
import ./art/camera { Camera }
import ./game
import ./rules/vector { Vector, mix, xy }

pub var shot: Camera = title_shot()
pub var gloom = 0.0

// How many pixels the arrival card takes from the bottom of the window.
var card_room = 0.0

pub fn follow_tick() {
  @gloom = mix(@gloom, wanted_gloom(), 0.03)
  @shot = @shot.eased_toward(wanted_shot(), 0.07)
}

pub fn cut_to_her() { (@shot, @gloom) = (wanted_shot(), wanted_gloom()) }

pub fn leave_room_for_card(pixels: F64) { @card_room = pixels }

fn wanted_gloom() -> F64 {
  if game.phase == :underground { 1.0 } else { 0.0 }
}

fn wanted_shot() -> Camera {
  shoulders = game.trip.caver.pose().shoulders().center
  match game.phase {
    :title => title_shot()
    :underground if game.trip.bag.snagged_on is none => camera.close_on(shoulders, window_size())
    :underground => camera.framing(shoulders, xy(460.0, 400.0), window_size())
    :surfaced(house) => camera.on_cellar(house, window_size(), @card_room)
  }
}

// A tall window has no room for the first house.
fn title_shot() -> Camera {
  screen = window_size()
  if screen.x < screen.y {
    return camera.framing(xy(170.0, -120.0), xy(620.0, 1400.0), screen)
  }

  camera.framing(xy(740.0, -60.0), xy(1860.0, 1150.0), screen)
}

fn window_size() -> Vector {
  (width, height) = Window.size()
  xy(F64(max(width, 1)), F64(max(height, 1)))
}
