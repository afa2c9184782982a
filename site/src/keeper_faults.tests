// Keeping a trip on a device whose storage fails or goes silent, or whose clock is changed.
import test_tabs { BrowserTab, becomes_true, css, wait }
import ./device { TripFiles, WallClock }
import ./fake_device { Fault, Faults, FaultyDevice, leave_on_device, stored_cave }
import ./player {
  arrival_time, at_title, carry_on, go_home, helmet, hold, offer, start_over, underground,
  wont_keep,
}
import ./rules/pilot
import ./rules/trip { Trip }
import ./rules/vector { xy }

with test_tabs, Faults, TripFiles, WallClock = FaultyDevice {}

fn in_cave_7() -> BrowserTab {
  tab = underground("/?cave=7")
  tab.resize(400, 600)
  hold(tab, "right", 5s)
  wait(2s)
  tab
}

test "with no fault, the trip is kept on the test's device" {
  set_time_limit(5m)
  tab = in_cave_7()
  expect stored_cave() == 7
  carry_on(tab)
  expect helmet(tab) == xy(380, 490)
}

const cant_tell = "This page can't tell whether a trip is kept"

fn is_asking(tab: BrowserTab) -> Bool { tab.count(css("dialog[open]")) == 1 }

test "after one failed read, Go underground still asks, and declining leaves the kept trip" {
  set_time_limit(5m)
  tab = in_cave_7()
  tab.visit("/?cave=8")
  Faults.set(:one_failed_read)
  tab.click("Go underground")
  expect is_asking(tab)
  tab.click("Cancel")
  tab.click("Previous cave")
  tab.click("Carry on")
  expect helmet(tab) == xy(380, 490)
}

test "while storage is silent Go underground asks, and once it answers Carry on is offered" {
  set_time_limit(5m)
  tab = in_cave_7()
  Faults.set(:silent)
  tab.reload()
  wait(13s)
  tab.click("Go underground")
  expect becomes_true(6s, () => is_asking(tab)) and tab.has_text(css("dialog[open]"), cant_tell)
  tab.click("Cancel")
  wait(13s)
  Faults.set(none)
  expect becomes_true(2s, () => offer(tab) == "Carry on")
  tab.click("Carry on")
  expect helmet(tab) == xy(380, 490)
}

test "if storage is silent for ten seconds after Carry on, the page says so, and looks again" {
  set_time_limit(5m)
  tab = in_cave_7()
  tab.reload()
  expect offer(tab) == "Carry on"
  Faults.set(:silent)
  tab.click("Carry on")
  always(() => tab.count(css(".toast")) == 0, () => wait(8s))
  wait(4s)
  expect tab.is_visible("This browser won't give the kept trip back just now.")
  expect offer(tab) == "Go underground"

  Faults.set(none)
  always(() => tab.count(css(".moves")) == 0, () => wait(2s))
  expect offer(tab) == "Carry on"
  tab.click("Carry on")
  expect helmet(tab) == xy(380, 490)
}

fn leave_trip_in_cave_7() {
  var trip = Trip(7)
  pilot.spend(edit trip, 300, :crawl(xy(1, 0)))
  leave_on_device(trip)
}

fn small_title(number: Int) -> BrowserTab {
  tab = at_title("/?cave={number}")
  tab.resize(400, 600)
  tab
}

test "whatever storage does, and whenever, the first screen loses no trip without a yes" {
  set_time_limit(10m)
  (fault, is_from_load, number) = (each(Fault.all), each(true, false), each(7, 8))
  leave_trip_in_cave_7()
  kept = Faults.stored()
  if is_from_load { Faults.set(fault) }
  tab = small_title(number)
  tab.set_frame_rate(1)
  if not is_from_load { Faults.set(fault) }
  expect becomes_true(6s, () => offer(tab) != "")

  // A press on Carry on that gets no answer is followed by one on Go underground.
  for _ in 0..2 {
    tab.click(css(".title .primary"))
    expect becomes_true(11s, () => is_asking(tab) or tab.count(css(".toast, .moves")) > 0)
    if tab.count(css(".moves")) > 0 {
      expect (fault, number, helmet(tab)) == (:one_failed_read, 7, xy(380, 490))
      return
    }

    if becomes_true(3s, () => is_asking(tab)) { tab.click("Cancel") }
  }

  Faults.set(none)
  if number == 8 { tab.click("Previous cave") }
  expect becomes_true(2s, () => offer(tab) == "Carry on") and Faults.stored() == kept
}

test "whatever storage does, she sets out after a yes, and that trip is kept once it can be" {
  set_time_limit(5m)
  leave_trip_in_cave_7()
  tab = small_title(8)
  Faults.set(each(Fault.all))
  tab.click("Go underground")
  expect becomes_true(3s, () => is_asking(tab)) and tab.has_text(css("dialog[open]"), cant_tell)
  tab.click("Go anyway")
  expect tab.texts(css(".whereabouts .cave-number")) == ["Cave 8"]
  wait(2s)
  Faults.set(none)
  wait(2s)
  expect stored_cave() == 8
}

fn at_the_card() -> BrowserTab {
  leave_on_device(pilot.in_jam_cellar())
  tab = small_title(1)
  tab.click("Carry on")
  wait(2s)
  tab
}

fn go_anyway(tab: BrowserTab) {
  tab.click("Go underground")
  expect becomes_true(3s, () => is_asking(tab))
  tab.click("Go anyway")
}

test "while storage is silent she goes home at once, and its answer doesn't end her next trip" {
  set_time_limit(5m)
  tab = at_the_card()
  time = arrival_time(tab)
  Faults.set(:silent)
  go_home(tab)
  expect tab.texts(css(".logbook .done")) == ["Mrs. Pickering {time}"]
  go_anyway(tab)
  hold(tab, "right", 8s)
  place = helmet(tab)
  Faults.set(none)
  always(() => tab.texts(css("h1")) == ["The Letterbox"], () => wait(5s))
  carry_on(tab)
  expect helmet(tab) == place
}

test "if storage never answers, she can still go home from a cellar and set out in another cave" {
  set_time_limit(15m)
  Faults.set(:silent)
  tab = small_title(1)
  wait(5s)
  go_anyway(tab)
  tab.resize(400, 400)
  player.lead_along(tab, pilot.way_to(:jam))
  wait(6s)
  go_home(tab)
  tab.click("Next cave")
  go_anyway(tab)
  expect tab.texts(css(".whereabouts .cave-number")) == ["Cave 2"]
}

// When a later trip is begun in another tab, if one is.
type Rival = absent | before_the_yes | after_the_yes

test "whatever storage does, Go home brings the first screen, and drops that trip and no later one" {
  set_time_limit(15m)
  (fault, rival) = (each(Fault.all), each(Rival.all))
  (tab, other) = (at_the_card(), small_title(8))
  for it in [tab, other] { it.set_frame_rate(2) }
  other.click("Go underground")
  if rival == :before_the_yes { other.click("End that trip") }
  if rival != :after_the_yes { other.close() }

  Faults.set(fault)
  always(
    () => offer(tab) != "Carry on",
    () => {
      go_home(tab)
      if rival == :after_the_yes { other.click("End that trip") }

      // A press on the first screen isn't play.
      tab.point_at(css("canvas"), 390, 500)
      tab.pointer_down()
      wait(1s)
      tab.pointer_up()
      Faults.set(none)
      wait(2s)
    },
  )

  expect if rival == :absent { Faults.stored().is_empty() } else { stored_cave() == 8 }
}

fn warnings(tab: BrowserTab) -> Int { tab.count(css(".toast"), showing: wont_keep) }

test "if storage goes silent in mid-trip, the page says so, and keeps the trip when it answers" {
  set_time_limit(5m)
  tab = underground()
  tab.resize(400, 400)
  hold(tab, "right", 1s)
  wait(2s)
  Faults.set(:silent)
  tab.key_down("right")
  expect becomes_true(10s, () => warnings(tab) == 1)
  wait(3s)
  tab.key_up("right")
  Faults.set(none)
  wait(5s)
  carry_on(tab)
  expect tab.texts(css("h1")) == ["The Letterbox"]
}

test "whichever call meets the silence, there's one warning in time, even if she starts over" {
  set_time_limit(10m)
  leave_trip_in_cave_7()
  tab = small_title(8)
  tab.set_frame_rate(1)
  tab.click("Go underground")

  // It reads the head, lists the files, writes its own head and removes the old trip's piece.
  Faults.go_silent_after(each(0..4))
  tab.click("End that trip")
  for _ in 0..2 {
    wait(4s)
    start_over(tab)
  }

  expect becomes_true(2s, () => warnings(tab) == 1)
  Faults.set(none)
  wait(8s)
  expect stored_cave() == 8
  Faults.set(:silent)
  always(() => warnings(tab) == 0, () => wait(10s))
}

test "there's no warning for a short silence, or for one while the page is hidden" {
  set_time_limit(5m)
  tab = small_title(1)
  tab.set_frame_rate(1)
  tab.click("Go underground")
  always(
    () => warnings(tab) == 0,
    () => {
      for is_hidden in [false, false, true] {
        Faults.set(:silent)
        if is_hidden {
          tab.hide()
          wait(20s)
          tab.show()
        }

        wait(4s)
        Faults.set(none)
        wait(1s)
      }
    },
  )
}

test "after the clock is changed, a tab that's left open doesn't replace the trip that's played" {
  set_time_limit(10m)
  left_open = underground("/?cave=7")
  left_open.resize(400, 400)
  hold(left_open, "right", 2s)
  wait(2s)
  left_open.hide()
  tab = small_title(8)
  Faults.move_clock(each(-1h, -1m, 1h))
  tab.click("Go underground")
  tab.click("End that trip")
  hold(tab, "right", 5s)
  wait(3s)
  tab.reload()
  always(() => offer(tab) == "Carry on" and stored_cave() == 8, () => wait(2s))
  tab.click("Previous cave")
  expect offer(tab) == "Go underground"
}

// Both have a trip under way, and cave 8's was played last.
fn two_tabs(has_count: Bool) -> List<BrowserTab> {
  tabs: List<BrowserTab> = [small_title(7), small_title(8)]
  for tab in tabs {
    tab.set_frame_rate(1)

    // That's just the texts, since the files are the test's.
    tab.set_storage_full(not has_count)
    tab.click("Go underground")
    if is_asking(tab) { tab.click("End that trip") }
    wait(1500ms)
  }

  tabs
}

test "the trip that was played last is kept, however the clock is changed between plays" {
  set_time_limit(10m)
  tabs = two_tabs(each(true, false))
  for i, change in [-1h, -3s, 1h, 0s, -2s] {
    Faults.move_clock(change)
    tabs[i % 2].press("space")
    wait(1100ms)
    always(() => stored_cave() == 7 + i % 2, () => wait(1900ms))
  }
}

test "of two trips that were both played while storage was down, the later one is kept" {
  set_time_limit(10m)
  (fault, last) = (each(Fault.silent, Fault.refusing), each(0, 1))
  tabs = two_tabs(true)
  for change in [-1h, 1h] {
    Faults.set(fault)
    for tab in [tabs[1 - last], tabs[last]] {
      tab.press("space")
      wait(1s)
      Faults.move_clock(change)
    }

    Faults.set(none)
    wait(1100ms)
    always(() => stored_cave() == 7 + last, () => wait(2s))
  }
}
