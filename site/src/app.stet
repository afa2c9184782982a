// Up Through the Cellar: wriggle a caver through a cave until she surfaces under somebody's house.
import ./controls
import ./stage { Stage }

view Page() {
  <main on.keydown={controls.hold_key(event)} on.keyup={controls.release_key(event)}><Stage/></main>
}
