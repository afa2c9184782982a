// The first screen.
import ./game
import ./logbook

pub view Title() {
  <section class="title">
    <h1>"Up Through the Cellar"</h1>
    <p>
      "There's a cave under Nether Hollow, and nobody who lives there knows. Wriggle through it, and come up under somebody's house."
    </p>
    <button class="primary" autofocus on.click={game.start()}>"Go underground"</button>
    <logbook.Entries number={game.number}/>
  </section>
}
