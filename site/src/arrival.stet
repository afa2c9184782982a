// What the owner has to say, once they've been handed the survey.
import browser
import widgets/dialog
import ./controls
import ./director
import ./game
import ./rules/advice
import ./rules/handover
import ./rules/hollow { Cellar }

// It's laid out unseen from when she surfaces, so the camera has made room by the time that it
// shows.
pub view Arrival(cellar: Cellar) {
  <section class="arrival" class.shown={game.has_handed_over} on.mount={keep_clear_of(element)}>
    <hgroup>
      <p class="cave-number">"Cave {game.number}"</p>
      <h1>"Up through {cellar.place} in {advice.clock(game.trip.seconds_underground())}"</h1>
    </hgroup>
    <p><q>{handover.reply(cellar)}</q> " " <span class="owner">"— {cellar.owner}"</span></p>
    <div class="row">
      <button class="primary" autofocus={game.has_handed_over} on.click={game.open_survey()}>
        "Read the survey"
      </button>
      <button on.click={game.go_back_down()}>"Back down for another cellar"</button>
      <button on.click={go_home()}>"Go home"</button>
    </div>
  </section>
}

fn keep_clear_of(card: HTMLElement) {
  ResizeObserver(_ => director.leave_room_for_card(F64(Window.size().1 - card.offset_top)))
    .observe(card)
}

action go_home() {
  skip if running

  // A key that's still held would back her out while the question is open.
  controls.release_all()
  detail = "This trip and its survey will be lost. The logbook keeps the visit."
  if await dialog.confirm(
    "Go home?",
    detail: detail,
    accept: "End the trip",
    is_destructive: true,
  ) {
    game.go_home()
  }
}
