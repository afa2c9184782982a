// The dialog in which the survey is read.
import widgets/dialog
import ./game
import ./sheet { Sheet }

pub view SurveyDialog() {
  live heading =
    game.trip.cellar().map(cellar => "A survey for {cellar.owner}") else "The survey so far"

  <dialog.Dialog class="papers" aria-label={@heading} on.close={game.close_survey()}>
    <hgroup><p class="cave-number">"Cave {game.number}"</p><h2>{@heading}</h2></hgroup>
    <Sheet surveyed={game.trip.survey} hollow={game.hollow} route={game.trip.route()}/>
    <Finds/>
    <footer>
      <button on.click={await start_over()}>"Start over"</button>
      <button class="primary" autofocus on.click={game.close_survey()}>"Fold it up"</button>
    </footer>
  </dialog.Dialog>
}

fn start_over() {
  detail = "She'll be back at the entrance, with a blank survey."
  if await dialog.confirm(
    "Start over?",
    detail: detail,
    accept: "Tear it up",
    is_destructive: true,
  ) {
    game.start_over()
  }
}

view Finds() {
  if not game.trip.finds.is_empty() {
    <p class="finds">"Found on the way: {game.trip.finds.map(find => find.label).join(", ")}."</p>
  }
}
