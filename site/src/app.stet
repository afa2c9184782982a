// Up Through the Cellar: wriggle a caver through a cave until she surfaces under somebody's house.
import ./stage { Stage }

view Page() {
  <main><Stage/></main>
}
