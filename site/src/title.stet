// The first screen.
import icons { Icon }
import storage
import widgets/dialog
import widgets/toasts
import ./address
import ./finder { Kept }
import ./game
import ./logbook
import ./patience { in_time }
import ./rules/caves { CaveNumber }
import ./rules/choice
import ./rules/keepsake

pub view Title() {
  <section class="title">
    <h1>"Up Through the Cellar"</h1>
    <p>
      "There are fifty caves under Nether Hollow. Wriggle through one, and come up under somebody's house."
    </p>
    <div class="choices">
      <Chooser/>
      <SetOut/>
    </div>
    <logbook.Entries number={game.number}/>
  </section>
}

// It's one button whichever it says, since a press on it may be what finishes a typed number.
view SetOut() {
  var kept_cave: CaveNumber? = none
  var is_shown = false

  live other_tabs = storage.watch(keepsake.folder, on.outside_change: look())

  task look_first {
    while not hear(await finder.checked_cave()) { await sleep(patience.between_tries) }
  }

  action look() {
    restart if running

    while not hear(await finder.kept_cave()) { await sleep(patience.between_tries) }
  }

  // Returns whether that was an answer.
  fn hear(kept: Kept<CaveNumber>) -> Bool {
    @is_shown = true
    match kept {
      :found(number) => @kept_cave = number
      :nothing => @kept_cave = none
      :unknown => return false
    }

    true
  }

  // A browser that never answers mustn't keep her from going underground.
  task show_anyway {
    await sleep(finder.time_for_first_look())
    @is_shown = true
  }

  fn carry_on() {
    kept = await in_time(patience.for_carrying_on, () => await finder.kept_trip())
    match kept else :unknown {
      :found((trip, cutter)) => game.carry_on(trip, cutter)
      :nothing => @kept_cave = none
      :unknown => {
        @kept_cave = none
        toasts.show("This browser won't give the kept trip back just now.", kind: :warning)
      }
    }
  }

  fn set_out() {
    if @kept_cave == game.number { await carry_on() } else { await go_underground() }
    if game.phase == :title { look() }
  }

  <button class="primary" class.shown={@is_shown} autofocus={@is_shown} on.click={await set_out()}>
    if @kept_cave == game.number { "Carry on" } else { "Go underground" }
  </button>
}

// This looks again, since a tab that was frozen hasn't heard what the others have kept.
fn start_if_none_is_kept() -> Kept<CaveNumber> {
  kept = await finder.kept_cave()
  if kept is :nothing { game.start() }
  kept
}

fn go_underground() {
  kept = await in_time(patience.for_setting_out, () => await start_if_none_is_kept())
  is_agreed = match kept else :unknown {
    :nothing => return
    :found(number) => await dialog.confirm(
      "End the trip in cave {number}?",
      detail: "Only one trip is kept, so that one and its survey will be lost. The logbook stays.",
      accept: "End that trip",
      is_destructive: true,
    )
    :unknown => await dialog.confirm(
      "Go underground anyway?",
      detail: "This page can't tell whether a trip is kept. If one is, it and its survey will be lost. The logbook stays.",
      accept: "Go anyway",
      is_destructive: true,
    )
  }

  if is_agreed { game.start() }
}

view Chooser() {
  var typed = "{game.number}"

  task show_number {
    restart on game.number

    @typed = "{game.number}"
  }

  // This waits until they've finished, or typing 51 would choose cave 5 on the way.
  fn choose_typed() {
    if choice.named_by(@typed) is some(number) {
      game.choose(number)
    } else {
      address.refuse_number()
    }

    @typed = "{game.number}"
  }

  <div class="chooser" role="group" aria-label="Choose a cave">
    <button aria-label="Previous cave" on.click={game.choose(choice.before(game.number))}>
      <Icon name={icons.chevron_left}/>
    </button>
    <label>
      "Cave"
      <input inputmode="numeric" autocomplete="off" value={edit @typed} on.change={choose_typed()}/>
    </label>
    <button aria-label="Next cave" on.click={game.choose(choice.after(game.number))}>
      <Icon name={icons.chevron_right}/>
    </button>
    <button on.click={surprise()}>"Surprise me"</button>
  </div>
  <p class="chosen" role="status">
    "Cave {game.number}: {game.hollow.cave.names[0]}"
    if caves.is_sporting(game.number) { " " <b>"Sporting"</b> }
  </p>
}

fn surprise() {
  choices = choice.surprises(logbook.shelf, game.number)
  game.choose(choices[Random.below(choices.size)])
}
