// The first screen.
import icons { Icon }
import storage
import widgets/dialog
import ./address
import ./game
import ./keeper
import ./logbook
import ./rules/caves { CaveNumber }
import ./rules/choice
import ./rules/keepsake

pub view Title() {
  <section class="title">
    <h1>"Up Through the Cellar"</h1>
    <p>
      "There are fifty caves under Nether Hollow. Wriggle through one, and come up under somebody's house."
    </p>
    <div class="choices">
      <Chooser/>
      <SetOut/>
    </div>
    <logbook.Entries number={game.number}/>
  </section>
}

// It's one button whichever it says, since a press on it may be what finishes a typed number.
view SetOut() {
  var kept_cave: CaveNumber? = none
  var has_looked = false

  live other_tabs = storage.watch(keepsake.folder, on.outside_change: look())

  task look_first {
    @kept_cave = await keeper.checked_cave()
    @has_looked = true
  }

  action look() {
    restart if running

    @kept_cave = await keeper.kept_cave()
  }

  fn set_out() {
    if @kept_cave == game.number { await carry_on() } else { await go_underground() }
    if game.phase == :title { look() }
  }

  <button
    class="primary"
    class.shown={@has_looked}
    autofocus={@has_looked}
    on.click={await set_out()}
  >
    if @kept_cave == game.number { "Carry on" } else { "Go underground" }
  </button>
}

fn carry_on() {
  (trip, pieces) = await keeper.kept_trip() else return
  game.carry_on(trip, pieces)
}

// This looks again, since a tab that was frozen hasn't heard what the others have kept.
fn go_underground() {
  if await keeper.kept_cave() is some(number) {
    is_agreed = await dialog.confirm(
      "End the trip in cave {number}?",
      detail: "Only one trip is kept, so that one and its survey will be lost. The logbook stays.",
      accept: "End that trip",
      is_destructive: true,
    )

    if not is_agreed { return }
  }

  game.start()
}

view Chooser() {
  var typed = "{game.number}"

  task show_number {
    restart on game.number

    @typed = "{game.number}"
  }

  // This waits until they've finished, or typing 51 would choose cave 5 on the way.
  fn choose_typed() {
    if choice.named_by(@typed) is some(number) {
      game.choose(number)
    } else {
      address.refuse_number()
    }

    @typed = "{game.number}"
  }

  <div class="chooser" role="group" aria-label="Choose a cave">
    <button aria-label="Previous cave" on.click={game.choose(choice.before(game.number))}>
      <Icon name={icons.chevron_left}/>
    </button>
    <label>
      "Cave"
      <input inputmode="numeric" autocomplete="off" value={edit @typed} on.change={choose_typed()}/>
    </label>
    <button aria-label="Next cave" on.click={game.choose(choice.after(game.number))}>
      <Icon name={icons.chevron_right}/>
    </button>
    <button on.click={surprise()}>"Surprise me"</button>
  </div>
  <p class="chosen" role="status">
    "Cave {game.number}: {game.surroundings.cave.names[0]}"
    if caves.is_sporting(game.number) { " " <b>"Sporting"</b> }
  </p>
}

fn surprise() {
  choices = choice.surprises(logbook.shelf, game.number)
  game.choose(choices[Random.below(choices.size)])
}
