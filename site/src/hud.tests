import test_tabs { BrowserTab, becomes_true, css, wait }
import ./player { helmet, hold, is_still, roll_over, state, tip, underground }
import ./rules/caves
import ./rules/pilot
import ./rules/vector { xy }

with test_tabs

test "she starts on her front in Badger Pot, and the page says how to crawl" {
  tab = underground()
  expect tab.texts(css("h1")) == ["Badger Pot"]
  expect state(tab) == "Cave 1 Badger Pot 4.1 m down · on her front · chest 29 cm"
  expect tip(tab).starts_with("Press and hold ahead")
}

test "the Letterbox stops her until she does as the tip says" {
  set_time_limit(120s)
  tab = underground()
  hold(tab, "right", 9s)
  expect tab.texts(css("h1")) == ["The Letterbox"]
  expect tip(tab) == "Too tight for her chest. Breathe out, and keep going!"

  expect tab.is_visible("cramped")
  tab.press("r")
  wait(1s)
  expect tip(tab).starts_with("No room for her shoulders")

  tab.press("space")
  hold(tab, "right", 4s)
  expect tab.texts(css("h1")) == ["Pancake Parlor"] and tip(tab) == ""
}

test "out of breath in the Letterbox, she can't go on, and gets her breath back by backing out" {
  set_time_limit(5m)
  tab = underground()
  tab.resize(400, 400)
  tab.set_frame_rate(10)
  hold(tab, "right", 9s)
  tab.press("space")
  hold(tab, "right", 500ms)
  wait(6s)
  place = helmet(tab)
  expect place.x == 600
  expect tip(tab) == "Out of breath, with no room to take another. Back out and try again."

  tab.press("space")
  hold(tab, "right", 2s)
  expect helmet(tab) == place
  hold(tab, "b", 2s)
  wait(2s)
  expect tip(tab) == "" and state(tab).ends_with("chest 29 cm")
}

test "a breath lasts five seconds, or until it's pressed again" {
  tab = underground()
  tab.click("Breathe out")
  wait(4s)
  expect state(tab).ends_with("chest 22 cm")
  wait(2s)
  expect state(tab).ends_with("chest 29 cm")

  // The button has the focus now, and Space mustn't count twice.
  tab.press("space")
  wait(1s)
  tab.click("Breathe in")
  wait(1s)
  expect state(tab).ends_with("chest 29 cm")
}

test "she rolls by a tap, by Enter on the button, and by R with Shift held" {
  tab = underground()
  expect tab.is_visible("room here")
  tab.tap("Roll over")
  wait(2s)
  expect state(tab).contains("on her back")
  tab.press_in("Roll over", "enter")
  wait(2s)
  expect state(tab).contains("on her front")
  tab.press("shift+r")
  wait(2s)
  expect state(tab).contains("on her back")
}

test "Back out works while it's held, and stops even if it's let go off the button" {
  tab = underground()
  hold(tab, "right", 4s)
  farthest = helmet(tab).x
  tab.hover("Back out")
  tab.pointer_down()
  wait(1s)
  tab.point_at(css("canvas"), 700, 100)
  tab.pointer_up()
  expect 40 <= farthest - helmet(tab).x <= 100 and is_still(tab)
}

test "Back out goes on working when the arrow that was leading her is let go" {
  tab = underground()
  tab.key_down("right")
  wait(4s)
  tab.hover("Back out")
  tab.pointer_down()
  wait(400ms)
  tab.key_up("right")
  expect not is_still(tab)
}

// All but the last are ways to back out.
type Grip = mouse | finger | other_finger | enter | b | shift

fn take_hold(tab: BrowserTab, grip: Grip) {
  match grip {
    :mouse => {
      tab.hover("Back out")
      tab.pointer_down()
    }
    :finger => tab.finger_down("Back out", 20, 20)
    :other_finger => tab.finger_down("Back out", 60, 20, finger: 2)
    :enter | :b | :shift => tab.key_down(grip.name)
  }
}

fn let_go(tab: BrowserTab, grip: Grip) {
  match grip {
    :mouse => tab.pointer_up()
    :finger => tab.finger_up()
    :other_finger => tab.finger_up(finger: 2)
    :enter | :b | :shift => tab.key_up(grip.name)
  }
}

test "she backs out for as long as any way of asking is held, whatever else comes and goes" {
  set_time_limit(120s)
  held = each(Grip.mouse, Grip.finger, Grip.enter, Grip.b)
  tab = underground()
  hold(tab, "right", 5s)
  tab.focus("Back out")
  for passing in Grip.all.filter(grip => grip != held) {
    take_hold(tab, held)
    take_hold(tab, passing)
    let_go(tab, passing)
    start = helmet(tab)
    wait(600ms)
    expect (passing, helmet(tab).x <= start.x - 20) == (passing, true)
    let_go(tab, held)
    expect is_still(tab)
  }
}

test "hurrying down the Coal Chute snags her bag, until she backs up to it" {
  set_time_limit(180s)
  tab = underground()
  hold(tab, "right", 8s)
  tab.press("space")
  hold(tab, "right", 8s)
  hold(tab, "down", 3s)
  hold(tab, "right", 3s)
  expect tip(tab).starts_with("Mind that root")

  tab.key_down("right")
  wait(6s)
  expect tip(tab).starts_with("Her bag has snagged") and is_still(tab)
  hold(tab, "b", 1500ms)
  expect tip(tab) == "" and not is_still(tab)
}

test "at cave 12's slot she's told to back out, breathing out doesn't help, and it's marked" {
  set_time_limit(15m)
  hollow = caves.numbered(12)
  slot = hollow.slot else panic("it has no slot")
  way = pilot.way_along(hollow.cave, pilot.passage_at(hollow.cave, slot))
  tab = underground("/?cave=12")
  tab.resize(400, 400)
  start = helmet(tab)
  expect tab.texts(css(".cave-number")) == ["Cave 12"]
  player.lead_along(tab, way, number: 12)

  words = "That's too tight even with empty lungs. Back out, and try another way."
  ahead = (slot - helmet(tab)).unit()
  tab.point_at(css("canvas"), 200 + ahead.x * 120, 200 + ahead.y * 120)
  tab.pointer_down()
  for second in 0..9 {
    if second == 2 { tab.press("space") }
    wait(1s)
    expect tip(tab) == words and (slot - helmet(tab)).dot(ahead) > 10
    if second == 4 { expect state(tab).ends_with("chest 22 cm") }
  }

  tab.pointer_up()
  tab.press("s")
  line = tab.texts(css(".sheet li")).first_where(it => it.starts_with(way[way.size - 1])) else ""
  width = ["16", "17", "18", "19", "20"].first_where(it => line.ends_with(", {it} cm squeeze"))
    else panic("no mark")
  expect tab.texts(css(".squeeze text")).has("{width} cm")
  tab.press("escape")
  hold(tab, "b", 30s)
  expect helmet(tab) == start
}

test "rocking at the corner of cave 36's Crankshaft, she's told to roll until she has backed out" {
  set_time_limit(5m)
  tab = underground("/?cave=36")
  tab.resize(400, 400)
  tab.set_frame_rate(10)
  hold(tab, "right", 6s)
  hold(tab, "down", 4s)
  tab.key_down("down")
  hold(tab, "right", 5s)
  tab.key_up("down")
  expect tab.texts(css("h1")) == ["The Crankshaft"] and tip(tab) == ""

  tab.key_down("right")
  var was_told = false
  for half_second in 1..=20 {
    if half_second % 2 == 1 { tab.key_down("up") } else { tab.key_up("up") }
    wait(500ms)
    if was_told or half_second >= 6 { expect tip(tab) == roll_over }
    was_told = tip(tab) == roll_over
  }

  expect state(tab).contains("on her front")
  tab.key_up("right")
  tab.press("r")
  wait(1s)
  expect tip(tab).starts_with("No room for her shoulders")
  wait(3s)
  expect tip(tab) == roll_over

  // The way back goes through all that rocking.
  tab.key_down("b")
  expect becomes_true(10s, () => tab.is_visible("room here")) and tip(tab) == ""
}

test "lying still at the Crankshaft's corner, she's told to roll, and the same keys then take her round" {
  set_time_limit(5m)
  tab = underground("/?cave=36")
  tab.resize(400, 400)
  tab.set_frame_rate(10)
  hold(tab, "right", 6s)
  hold(tab, "down", 8100ms)
  expect helmet(tab) == xy(700, 800)
  for key in ["up", "right"] { tab.key_down(key) }
  expect becomes_true(3s, () => tip(tab) == roll_over)
  always(() => tip(tab) == roll_over, () => wait(5s))
  expect helmet(tab) == xy(700, 800)
  for key in ["up", "right"] { tab.key_up(key) }

  while not tab.is_visible("room here") { hold(tab, "b", 600ms) }
  tab.press("r")
  wait(2s)
  always(
    () => tip(tab) != roll_over,
    () => {
      tab.key_down("down")
      expect becomes_true(8s, () => helmet(tab) == xy(700, 800))
      tab.key_up("down")
      tab.key_down("up")
      hold(tab, "right", 4s)
    },
  )

  expect helmet(tab).distance_to(xy(700, 800)) > 100 and helmet(tab).x > 700
}

test "against a plain roof, she's told that it's solid rock, and never to roll" {
  set_time_limit(5m)
  tab = underground("/?cave={each(40, 24)}")
  tab.resize(400, 400)
  always(
    () => tip(tab) != roll_over,
    () => {
      hold(tab, "right", 2s)
      hold(tab, "up", 4s)
    },
  )

  expect tip(tab) == "That's solid rock. Steer round it, or back out."
}
