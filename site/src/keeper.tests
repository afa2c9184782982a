import test_tabs { BrowserTab, css, wait }
import ./player {
  arrival_time, at_title, carry_on, go_home, helmet, hold, lead_along, offer, roll_over, start_over,
  state, tip, underground, wont_keep,
}
import ./rules/caves
import ./rules/fixtures { files_of }
import ./rules/keepsake { Cutter, Head, head_key }
import ./rules/pilot
import ./rules/trip { Trip }
import ./rules/vector { xy }

with test_tabs

// The survey's list, widths and "?" marks, and the air and the route that it draws.
fn sheet(tab: BrowserTab) -> List<Text> {
  tab.press("s")
  wait(1s)
  air = tab.attribute(css(".sheet .air"), "d") else panic("it has no air")
  shown = tab.texts(css(".sheet li, .sheet text, .finds")) + [air]
  places = tab.bounding_boxes(css(".sheet text, .sheet .route")).map(it => "{it.x} {it.width}")
  tab.press("escape")
  shown + places
}

test "at the Letterbox, she carries on in the same place with the same survey, and gets through" {
  set_time_limit(5m)
  tab = at_title()
  expect offer(tab) == "Go underground"
  tab.click("Go underground")
  start = helmet(tab)
  hold(tab, "right", 10s)
  wait(3s)
  (place, before, surveyed) = (helmet(tab), state(tab), sheet(tab))
  expect tab.texts(css("h1")) == ["The Letterbox"] and surveyed.has("26 cm") and surveyed.has("?")

  tab.reload()
  expect offer(tab) == "Carry on" and tab.is_focused("Carry on")
  tab.click("Carry on")
  expect (helmet(tab), state(tab), sheet(tab)) == (place, before, surveyed)
  tab.press("space")
  hold(tab, "right", 4s)
  expect tab.texts(css("h1")) == ["Pancake Parlor"]

  wait(2s)
  carry_on(tab)
  hold(tab, "b", 8s)
  expect helmet(tab) == start
}

test "her breath waits for her while she reads the survey, and while she's away" {
  set_time_limit(5m)
  tab = underground()
  tab.resize(400, 400)
  tab.press("space")
  wait(3s)
  tab.press("s")
  wait(63s)
  carry_on(tab)
  expect state(tab).ends_with("chest 22 cm")
  expect ["2 s", "3 s", "4 s"].any(it => tab.has_text("Breathe in", it))
  wait(5s)
  expect state(tab).ends_with("chest 29 cm")
}

test "held at the Crankshaft's corner, she's still told to roll when she carries on" {
  set_time_limit(5m)
  tab = underground("/?cave=36")
  tab.resize(400, 600)
  tab.set_frame_rate(10)
  hold(tab, "right", 6s)
  hold(tab, "down", 8100ms)
  tab.key_down("up")
  hold(tab, "right", 4s)
  tab.key_up("up")
  wait(2s)
  carry_on(tab)
  always(() => helmet(tab) == xy(700, 800) and tip(tab) == roll_over, () => wait(2s))
}

test "a snagged bag still holds her when she carries on, until she backs up to it" {
  set_time_limit(5m)
  tab = underground()
  tab.resize(400, 600)
  hold(tab, "right", 8s)
  tab.press("space")
  for (key, time) in [("right", 8s), ("down", 3s), ("right", 9s)] { hold(tab, key, time) }
  expect tip(tab).starts_with("Her bag has snagged")
  wait(2s)
  place = helmet(tab)
  carry_on(tab)
  hold(tab, "right", 2s)
  expect helmet(tab) == place and tip(tab).starts_with("Her bag has snagged")
  hold(tab, "b", 1500ms)
  expect tip(tab) == ""
}

// An earlier version of the game left these in Chromium, after five seconds of Right in cave 7.
// Players have such files, so don't make them afresh to get this test to pass.
const old_head: [u8] = embed "old_trip/head.bin"
const old_piece: [u8] = embed "old_trip/piece.bin"

test "she carries on with a trip that an earlier version of the game kept" {
  tab = at_title("/?cave=7")
  tab.store(:local, "turn", "1")
  tab.store_file("trip/0-3429554697", old_piece)
  tab.store_file("trip/head", old_head)
  tab.reload()
  expect offer(tab) == "Carry on"
  tab.click("Carry on")
  expect helmet(tab) == xy(380, 490) and tab.count(css(".toast")) == 0
}

test "a find stays found, and isn't announced again" {
  set_time_limit(5m)
  tab = underground()
  tab.resize(400, 400)
  lead_along(tab, pilot.to_parlor + ["The Belfry"])
  expect tab.is_visible("Her lamp has found three sleeping bats!")
  wait(3s)
  tab.reload()
  expect tab.is_visible("1 of 4 finds")

  // This is what a killed browser can do to the logbook.
  tab.store(:local, "logbook", none)
  tab.click("Carry on")
  wait(1s)
  expect tab.count(css(".toast")) == 0 and sheet(tab).has("Found on the way: three sleeping bats.")
  tab.reload()
  expect tab.is_visible("1 of 4 finds")
}

test "she carries on in a cellar with the same time, until Go home drops the trip" {
  set_time_limit(15m)
  tab = underground("/?cave=2")
  tab.resize(400, 400)
  lead_along(tab, pilot.way_up(caves.numbered(2), :jam), number: 2)
  wait(6s)
  (place, card) = (helmet(tab), tab.texts(css(".arrival")))
  time = arrival_time(tab)

  tab.reload()
  wait(60s)
  expect tab.texts(css(".logbook .done")) == ["Mrs. Pickering {time}"]
  tab.click("Carry on")
  wait(2s)
  expect helmet(tab) == place and tab.texts(css(".arrival")) == card

  go_home(tab)
  expect offer(tab) == "Go underground"
  tab.reload()
  expect offer(tab) == "Go underground"
  expect tab.texts(css(".logbook .done")) == ["Mrs. Pickering {time}"]
}

test "Start over replaces the kept trip" {
  set_time_limit(5m)
  tab = underground()
  (start, fresh) = (helmet(tab), sheet(tab))
  hold(tab, "right", 9s)
  expect tab.texts(css("h1")) == ["The Letterbox"] and sheet(tab) != fresh
  start_over(tab)
  wait(3s)
  carry_on(tab)
  expect helmet(tab) == start and sheet(tab) == fresh
}

test "Start over in a cellar replaces the kept trip, and the logbook keeps the visit" {
  set_time_limit(15m)
  tab = underground()
  tab.resize(400, 400)
  lead_along(tab, pilot.way_to(:jam))
  wait(4s)
  time = arrival_time(tab)
  for label in ["Read the survey", "Start over", "Tear it up"] { tab.click(label) }
  expect tab.texts(css("h1")) == ["Badger Pot"] and tab.count(css(".arrival")) == 0
  wait(3s)
  tab.reload()
  expect tab.texts(css(".logbook .done")) == ["Mrs. Pickering {time}"]
  tab.click("Carry on")
  expect helmet(tab) == xy(240, 410)
}

test "closing the tab in mid-crawl loses under two seconds, and nothing if the tab was hidden first" {
  set_time_limit(5m)
  (time, is_hidden) = (each(2200ms, 2800ms), each(false, true))
  tab = underground()
  tab.key_down("right")
  wait(time)
  if is_hidden { tab.hide() }
  place = helmet(tab)
  tab.close()
  reopened = at_title()
  reopened.click("Carry on")

  // She crawls 57 cm a second.
  expect place.x > 320 and 0 <= place.x - helmet(reopened).x <= (if is_hidden { 0 } else { 110 })
}

test "going underground in another cave asks first, and only a yes replaces the kept trip" {
  set_time_limit(5m)
  tab = underground("/?cave=7")
  tab.visit("/?cave=8")
  expect offer(tab) == "Go underground"
  button = tab.bounding_box("Go underground")
  for is_by_escape in [true, false] {
    tab.click("Go underground")
    expect tab.is_visible("End the trip in cave 7?")
    if is_by_escape { tab.press("escape") } else { tab.click("Cancel") }
    wait(2s)
  }

  tab.click("Previous cave")
  expect offer(tab) == "Carry on" and tab.bounding_box("Carry on") == button
  tab.reload()
  expect offer(tab) == "Carry on"

  tab.click("Next cave")
  tab.click("Go underground")
  tab.click("End that trip")
  wait(3s)
  tab.reload()
  expect tab.value("Cave") == "8" and offer(tab) == "Carry on"
  tab.click("Previous cave")
  expect offer(tab) == "Go underground"
}

test "a number that's typed without Enter decides whether she carries on or is asked" {
  set_time_limit(5m)
  tab = underground("/?cave=7")
  tab.reload()
  tab.type("Cave", "8")
  tab.click(css(".title .primary"))
  expect tab.is_visible("End the trip in cave 7?")
  tab.click("Cancel")
  wait(1s)
  tab.type("Cave", "7")
  tab.click(css(".title .primary"))
  expect tab.texts(css(".whereabouts .cave-number")) == ["Cave 7"]
}

test "a first screen that's already open follows what another tab keeps" {
  set_time_limit(5m)
  waiting = at_title("/?cave=7")
  expect offer(waiting) == "Go underground"
  playing = underground("/?cave=7")
  expect offer(waiting) == "Carry on"
  hold(playing, "right", 2s)
  wait(2s)
  waiting.click("Carry on")
  expect helmet(waiting) == helmet(playing)
}

fn kept_head(tab: BrowserTab) -> Head? { keepsake.read_head((try tab.stored_file(head_key)).body) }

// Both tabs have a trip under way, and the second one's is kept.
fn two_trips() -> (BrowserTab, BrowserTab) {
  first = underground("/?cave=7")
  first.resize(400, 400)
  hold(first, "right", 5s)
  wait(200ms)
  second = at_title("/?cave=8")
  second.resize(400, 600)
  second.click("Go underground")
  second.click("End that trip")
  (first, second)
}

test "of two trips that are open, the one that was played last is kept, whole" {
  set_time_limit(10m)
  (first, second) = two_trips()
  for (tab, key, number) in [
    (first, "s", 8),
    (first, "escape", 8),
    (first, "r", 7),
    (second, "space", 8),
  ] {
    tab.press(key)
    wait(1s)
    for _ in 0..4 {
      wait(400ms)
      expect kept_head(tab)?.trip.number == number
    }
  }

  // They write at the same moments, and each takes away the other's pieces.
  second.key_down("right")
  hold(first, "down", 5s)
  second.key_up("right")
  hold(first, "b", 400ms)
  wait(3s)
  (place, surveyed) = (helmet(first), sheet(first))
  expect kept_head(first)?.sums.size != 0
  carry_on(first)
  expect helmet(first) == place and sheet(first) == surveyed
}

// Keeps a trip that's made here, as another tab would.
fn store(tab: BrowserTab, trip: Trip, when: Moment) {
  for key, contents in files_of(trip, when) { tab.store_file(key, contents) }
}

const long_ago = Moment.from_ms(0)

test "Go home leaves a trip that was played later, and a tab that's left open brings none back" {
  set_time_limit(10m)
  first = at_title()
  store(first, pilot.in_jam_cellar(), long_ago)
  pieces = kept_head(first)?.piece_keys() else panic("nothing is kept")
  first.click("Carry on")
  wait(1s)
  second = at_title()
  second.click("Carry on")
  wait(1s)
  third = at_title()
  third.click("Carry on")
  wait(1s)

  go_home(first)
  wait(3s)
  expect offer(first) == "Carry on"
  go_home(third)
  wait(3s)
  expect offer(first) == "Go underground" and second.is_visible("Go home")
  expect pieces.size > 5 and (pieces + [head_key]).all(key => first.stored_file(key) is none)
}

test "a kept trip that's dated in the future doesn't keep out the next" {
  tab = at_title()
  store(tab, Trip(7), Moment.from_ms(4_000_000_000_000))
  tab.click("Go underground")
  tab.click("End that trip")
  wait(1s)
  expect kept_head(tab)?.trip.number == 1
}

const dropped = "The kept trip couldn't be read, so it has been dropped."
const logbooks = `{"books":[[2,{"best_times":{"jam":83},"finds":[]}]]}`

type Damage = nonsense | empty_head | changed_time | changed_piece | lost_piece

test "a kept trip that can't be read is dropped with one message, and the logbook is unharmed" {
  set_time_limit(5m)
  tab = at_title("/?cave=2")
  tab.store(:local, "logbooks", logbooks)
  var trip = Trip(2)
  pilot.spend(edit trip, 300, :crawl(xy(0.3, 0)))
  store(tab, trip, long_ago)
  head = kept_head(tab) else panic("nothing is kept")
  piece = head.piece_keys()[0]
  expect offer(tab) == "Carry on"
  match each(Damage.all) {
    :nonsense => tab.store_file(head_key, "nonsense".bytes)
    :empty_head => tab.store_file(head_key, [])
    :changed_time => {
      // This is how 300 ticks are written, and then 256.
      changed = head.written().replace([25, 44, 1], [25, 0, 1])
      expect changed != head.written()
      tab.store_file(head_key, changed)
    }
    :changed_piece => tab.store_file(piece, "nonsense".bytes)
    :lost_piece => tab.store_file(piece, none)
  }

  tab.reload()
  expect tab.is_visible(dropped) and offer(tab) == "Go underground"
  expect tab.is_visible("Mrs. Pickering 1:23") and tab.stored_file(piece) is none
  tab.click("Go underground")
  expect tab.texts(css(".whereabouts .cave-number")) == ["Cave 2"]
  tab.reload()
  expect not tab.is_visible(dropped) and tab.stored(:local, "logbooks") == logbooks
}

test "a kept trip that doesn't fit its cave is dropped when she tries to carry on" {
  tab = at_title("/?cave=2")
  var head = Cutter {}.head(Trip(1), long_ago)
  head.trip.number = 2
  tab.store_file(head_key, head.written())
  tab.click("Carry on")
  expect tab.is_visible(dropped) and offer(tab) == "Go underground"
  tab.reload()
  expect not tab.is_visible(dropped) and offer(tab) == "Go underground"
}

test "if the browser won't keep the trip, it says so once, plays on, and keeps it when it can" {
  set_time_limit(5m)
  tab = at_title()
  tab.store(:local, "logbooks", logbooks)
  tab.set_storage_full(true)
  tab.click("Go underground")
  tab.resize(400, 400)
  hold(tab, "right", 3s)
  expect tab.is_visible(wont_keep) and tab.count(css(".toast")) == 1
  expect not tab.screen().contains("couldn't be saved")
  hold(tab, "right", 6s)
  expect tab.texts(css("h1")) == ["The Letterbox"] and not tab.is_visible(wont_keep)
  start_over(tab)
  hold(tab, "right", 2s)
  expect not tab.is_visible(wont_keep) and kept_head(tab) is none

  tab.set_storage_full(false)
  wait(2s)
  place = helmet(tab)
  carry_on(tab)
  expect helmet(tab) == place and tab.stored(:local, "logbooks") == logbooks
}

test "a trip takes none of the logbook's storage, but for the count of turns" {
  tab = underground()
  hold(tab, "right", 2s)
  expect kept_head(tab) is not none and tab.stored(:local, "turn") == "1"
  expect tab.stored_keys(:local).all(key => key == "last_cave" or key == "turn")
}

test "a piece that another tab takes away is written again, and one that she backs into goes" {
  set_time_limit(5m)
  tab = underground()
  tab.resize(400, 400)
  hold(tab, "right", 5s)
  wait(2s)
  piece = kept_head(tab)?.piece_keys().first() else panic("it has no piece")
  tab.store_file(piece, none)
  wait(2s)
  expect tab.stored_file(piece) is not none
  hold(tab, "b", 2s)
  wait(2s)
  expect tab.stored_file(piece) is none and kept_head(tab)?.sums.size == 0
}
