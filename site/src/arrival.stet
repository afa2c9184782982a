// What the owner has to say, once they've been handed the survey.
import ./game
import ./rules/advice
import ./rules/handover
import ./rules/hollow { Cellar }

pub view Arrival(cellar: Cellar) {
  <section class="arrival">
    <h1>"Up through {cellar.place} in {advice.clock(game.trip.seconds_underground())}"</h1>
    <p><q>{handover.reply(cellar)}</q> " — {cellar.owner}"</p>
    <div class="row">
      <button class="primary" autofocus on.click={game.open_survey()}>"Read the survey"</button>
      <button on.click={game.go_back_down()}>"Back down for another cellar"</button>
      <button on.click={game.go_home()}>"Go home"</button>
    </div>
  </section>
}
