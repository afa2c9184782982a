// Up Through the Cellar: wriggle a caver through a cave until she surfaces under somebody's house.
import widgets/dialog
import widgets/shortcuts { Command }
import widgets/toasts
import ./arrival { Arrival }
import ./controls
import ./device { Browser, TripFiles, WallClock }
import ./game
import ./hud { Hud }
import ./keeper
import ./papers { SurveyDialog }
import ./rules/keepsake { head_key }
import ./rules/trip { Trip }
import ./sound
import ./stage { Stage }
import ./title { Title }

with TripFiles = Browser {}
with WallClock = Browser {}

// Nothing on the page throws a trip away for a new one until the player has said yes.
claim before game.discard_trip() { dialog.confirm returned true }
claim never uses Trip.new except [game.first_trip, game.choose, game.discard_trip]

// Nor is the kept trip dropped or replaced by a new one, unless the browser says that there's none.
claim before keeper.drop() { dialog.confirm returned true }

claim before game.start() {
  dialog.confirm returned true or Storage.get_file(head_key) returned :missing
}

type Shortcut = breathe | roll | survey

const commands = [
  Command { id: Shortcut.breathe, label: "Breathe out", keys: "space" },
  Command { id: Shortcut.roll, label: "Roll over", keys: "r" },
  Command { id: Shortcut.survey, label: "Read the survey", keys: "s" },
]

var listener = shortcuts.Listener()

fn press_key(event: KeyEvent) {
  if game.phase == :title { return }
  controls.hold_key(event)
  if game.phase != :underground { return }

  // Shift makes her creep, and mustn't turn these into other shortcuts.
  shortcut = @listener.press(KeyEvent { ..event, shift: false }, commands) else return
  if event.repeat { return }
  match shortcut {
    :breathe => game.toggle_breath()
    :roll => game.roll()
    :survey => game.open_survey()
  }
}

view Page() {
  <main class="light" on.keydown={press_key(event)} on.keyup={controls.release_key(event)}>
    <Stage/>
    match game.phase {
      :title => <Title/>
      :underground => <Hud/>
      :surfaced(house) => <Arrival cellar={house.cellar}/>
    }
    <sound.Switch/>
    if game.is_reading_survey { <SurveyDialog/> }
    <dialog.ConfirmDialog/>
    <toasts.ToastList/>
  </main>
}
