// What the page tests do with a tab.
import test_tabs { BoundingBox, BrowserTab, becomes_true, css, open_tab, wait }
import ./rules/caves { CaveNumber }
import ./rules/pilot
import ./rules/trip { Trip }
import ./rules/vector { Vector, xy }

pub const wont_keep = "This browser won't keep the trip, so a reload will lose it."
pub const roll_over = "Her back won't arch that far. Back out to somewhere roomy, and roll over."

// Few frames make for quick tests, and the game's ticks keep their rate regardless.
pub fn at_title(address: Str = "/", browser: Str = "tab") -> BrowserTab {
  tab = open_tab(address, browser: browser)
  tab.resize(800, 600)
  tab.set_frame_rate(5)
  tab
}

pub fn underground(address: Str = "/", browser: Str = "tab") -> BrowserTab {
  tab = at_title(address, browser: browser)
  tab.click("Go underground")
  wait(2s)
  tab
}

pub fn offer(tab: BrowserTab) -> Text { tab.texts(css(".title .primary")).join("") }

pub fn carry_on(tab: BrowserTab) {
  tab.reload()
  tab.click("Carry on")
}

pub fn start_over(tab: BrowserTab) {
  tab.press("s")
  tab.click("Start over")
  tab.click("Tear it up")
}

pub fn go_home(tab: BrowserTab) {
  tab.click("Go home")
  tab.click("End the trip")
  expect becomes_true(2s, () => offer(tab) != "")
}

pub fn type_cave(tab: BrowserTab, text: Str) {
  tab.type("Cave", text)
  tab.press("enter")
}

// Where the canvas's description says that her helmet is, in centimeters.
pub fn helmet(tab: BrowserTab) -> Vector {
  label = tab.attribute(css("canvas"), "aria-label") else panic("the canvas has no label")
  numbers = label.split(' ').list().filter_map(word => word.to_float())
  xy((numbers[0] * 100).round(), (numbers[1] * 100).round())
}

pub fn hold(tab: BrowserTab, key: Str, time: Duration) {
  tab.key_down(key)
  wait(time)
  tab.key_up(key)
}

// This crawls east, and does the same in a trip of the test's own, which says what should be shown.
pub fn crawl_beside(tab: BrowserTab, edit twin: Trip, seconds: Int) {
  hold(tab, "right", 1s * seconds)
  for _ in 0..seconds * 60 { twin.tick(:crawl(xy(1, 0)), gaze: xy(1, 0)) }
  rest_beside(tab, edit twin)
}

// Two seconds is enough for a roll to end, and for the camera to settle.
pub fn rest_beside(tab: BrowserTab, edit twin: Trip) {
  wait(2s)
  pilot.spend(edit twin, 120, :rest)
}

pub fn is_still(tab: BrowserTab) -> Bool {
  before = helmet(tab)
  wait(1s)
  helmet(tab) == before
}

// Reads back the open survey: its lettering is big enough, and no label is on another.
pub fn expect_legible_sheet(tab: BrowserTab) {
  boxes = tab.bounding_boxes(css(".sheet text"))
  expect boxes.size > tab.count(css(".sheet li"))
  for i, box in boxes {
    // A digit is about three fifths as high as its box.
    expect box.height >= 16 and boxes[..i].all(other => not other.overlaps(box))
  }

  for ring in tab.bounding_boxes(css(".sheet .station")) {
    expect boxes.count(box => box.overlaps(ring)) == 1
  }

  paper = tab.bounding_box(css(".paper"))
  expect [".sheet .her", ".sheet .scale"].all(it => encloses(paper, tab.bounding_box(css(it))))

  // The dashes start at their west end, just above the word.
  (start, route) = (tab.bounding_box(css(".start")), tab.bounding_box(css(".route")))
  expect tab.texts(css(".start")) == ["Start"] and start.x < route.x < start.x + start.width

  if tab.is_enabled("Show all") {
    tab.click("Show all")
    wait(1s)
  }

  expect tab.bounding_boxes(css(".sheet text, .sheet .air")).all(box => encloses(paper, box))
}

fn encloses(outer: BoundingBox, inner: BoundingBox) -> Bool {
  outer.x <= inner.x <= outer.x + outer.width - inner.width
    and outer.y <= inner.y <= outer.y + outer.height - inner.height
}

// Her cave, passage, depth, posture and chest, as the corner of the screen has them.
pub fn state(tab: BrowserTab) -> Text { tab.texts(css(".whereabouts"))[0] }

// The time on the card, once she has come up in the jam cellar.
pub fn arrival_time(tab: BrowserTab) -> Text {
  heading = tab.texts(css("h1"))[0]
  heading.strip_prefix("Up through the jam cellar in ") else panic("she hasn't surfaced")
}

pub fn tip(tab: BrowserTab) -> Text { tab.texts(css(".tip")).join("") }

// Leads her along these passages with the pointer, and does whatever the tips say. It stops at the
// end of them, at a slot, or when she surfaces.
pub fn lead_along(tab: BrowserTab, names: [Text], number: CaveNumber = 1) {
  line = pilot.line_along(caves.numbered(number), names)
  box = tab.bounding_box(css("canvas"))
  middle = xy(box.width, box.height) / 2
  tab.point_at(css("canvas"), middle.x + 100, middle.y)
  tab.pointer_down()
  for _ in 0..900 {
    if tab.count(css(".moves")) == 0 or tip(tab).contains("another way") { break }

    // This aims 32 cm ahead. The page gives her place only to 10 cm, so that can lead her into the
    // inside wall of a corner.
    way = pilot.way_on(line, helmet(tab)) else break
    pointer = middle + way * middle.length() * 0.5
    tab.point_at(css("canvas"), pointer.x, pointer.y)
    wait(400ms)
    obey_tip(tab)
  }

  tab.pointer_up()
}

fn obey_tip(tab: BrowserTab) {
  words = tip(tab)
  if words.contains("Breathe out") { tab.press("space") }
  if words.contains("Back up") { hold(tab, "b", 1200ms) }
  if words.contains("roll over") or words.contains("try again") {
    while not tab.is_visible("room here") { hold(tab, "b", 600ms) }
    if words.contains("roll over") { tab.press("r") }
    wait(1s)
  }
}
