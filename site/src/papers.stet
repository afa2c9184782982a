// The dialogs in which the survey is read.
import widgets/dialog
import ./game
import ./sheet { Sheet }

pub view SurveySoFar() {
  <dialog.Dialog class="papers" aria-label="The survey so far" on.close={game.close_survey()}>
    <h2>"The survey so far"</h2>
    <Sheet entries={game.entries} route={game.trip.route()}/>
    <Finds/>
    <footer>
      <button on.click={await start_over()}>"Start over"</button>
      <button class="primary" autofocus on.click={game.close_survey()}>"Keep going"</button>
    </footer>
  </dialog.Dialog>
}

fn start_over() {
  detail = "She'll be back at the entrance, with a blank survey."
  if await dialog.confirm(
    "Start over?",
    detail: detail,
    accept: "Tear it up",
    is_destructive: true,
  ) {
    game.start()
  }
}

view Finds() {
  if not game.trip.finds.is_empty() {
    <p class="finds">"Found on the way: {game.trip.finds.map(find => find.label).join(", ")}."</p>
  }
}
