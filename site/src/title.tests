import json
import test_tabs { BrowserTab, css, wait }
import ./player { at_title, helmet, hold, type_cave, underground }
import ./rules/log { Logbook, Shelf }

with test_tabs

const refusal = "Choose a cave by a whole number from 1 to 50."

// The field, the caption, the address and the scene all have this cave.
fn expect_chosen(tab: BrowserTab, number: caves.CaveNumber) {
  hollow = caves.numbered(number)
  expect tab.value("Cave") == "{number}" and tab.address() == "/?cave={number}"
  expect tab.texts(css(".chosen"))[0].starts_with("Cave {number}: {hollow.cave.names[0]}")
  expect helmet(tab).distance_to(hollow.start.helmet) < 8
}

test "a new player has cave 1 chosen, and steps through the caves either way" {
  tab = at_title()
  expect_chosen(tab, 1)
  expect tab.is_visible("0 of 50 caves finished") and tab.count(css(".toast")) == 0
  for (button, number) in [("Next", 2), ("Previous", 1), ("Previous", 50), ("Next", 1)] {
    tab.click("{button} cave")
    expect_chosen(tab, number)
  }
}

test "caves from 26 on are called Sporting" {
  tab = at_title()
  for (number, is_sporting) in [(37, true), (25, false), (26, true), (1, false), (50, true)] {
    type_cave(tab, "{number}")
    expect_chosen(tab, number)
    expect tab.is_visible("Sporting") == is_sporting
  }
}

test "a shared address gives the same cave, and the same keys then give the same survey" {
  set_time_limit(3m)
  mine = at_title()
  type_cave(mine, "37")
  theirs = at_title(mine.address(), browser: "theirs")
  expect_chosen(theirs, 37)
  var sheets = List<(List<Text>, Text?)>()
  for tab in [mine, theirs] {
    tab.click("Go underground")
    hold(tab, "right", 4s)
    hold(tab, "down", 1s)
    tab.press("s")
    wait(1s)
    sheets.push((tab.texts(css(".sheet li")), tab.attribute(css(".sheet .air"), "d")))
  }

  expect sheets[0] == sheets[1] and sheets[0].0[0].starts_with("Thunder Pot")
}

test "anything else that's typed gets a message, and the cave stays chosen" {
  tab = at_title("/?cave=7")
  for text in ["0", "51", "3.5", "abc", "", "-7"] {
    expect not tab.is_visible(refusal)
    type_cave(tab, text)
    expect tab.is_visible(refusal)
    expect_chosen(tab, 7)
    wait(7s)
  }

  // It isn't taken a digit at a time.
  tab.type("Cave", "5")
  expect tab.address() == "/?cave=7"
}

test "a number that's typed without Enter is still the cave that she goes down" {
  tab = at_title()
  tab.type("Cave", "12")
  tab.click("Go underground")
  expect tab.texts(css("h1")) == ["Nettle Pot"] and tab.address() == "/?cave=12"
}

test "an address with a leading zero names its cave, and loses the zero" {
  tab = at_title("/?cave=07")
  expect tab.texts(css(".chosen")) == ["Cave 7: Weasel Pot"] and tab.count(css(".toast")) == 0
  expect tab.address() == "/?cave=7"
}

test "an address with any other number gets a message, and is ignored" {
  set_time_limit(3m)
  address = "/?cave={each("51", "0", "3.5", "abc", "")}"
  tab = at_title(address)
  expect tab.is_visible(refusal)
  expect_chosen(tab, 1)
  _ = underground("/?cave=9")
  tab.visit(address)
  expect tab.is_visible(refusal)
  expect_chosen(tab, 9)
}

test "an address that names no cave opens the one she last went down, not the one last chosen" {
  tab = underground("/?cave=30")
  tab.visit("/?cave=4")
  tab.click("Next cave")
  tab.visit("/")
  expect_chosen(tab, 30)
  expect not tab.is_visible(refusal)
  tab.store(:local, "last_cave", "99")
  tab.visit("/")
  expect_chosen(tab, 1)
}

test "choosing adds nothing to the history" {
  tab = at_title("/?cave=3")
  tab.visit("/?cave=20")
  tab.click("Next cave")
  tab.click("Surprise me")
  type_cave(tab, "8")
  tab.back()
  expect_chosen(tab, 3)
}

fn log_a_cellar_in(tab: BrowserTab, numbers: [caves.CaveNumber]) {
  var shelf = Shelf {}
  for number in numbers { shelf.add(number, :visit(:beer, 100)) }
  tab.store(:local, "logbook", json.encode(shelf.book(1)))
  tab.store(:local, "logbooks", json.encode(shelf.with_first(Logbook {})))
}

test "Surprise me chooses a cave with no cellar logged, or else any other" {
  set_time_limit(2m)
  tab = at_title("/?cave=9")
  log_a_cellar_in(tab, caves.all().filter(it => it != 9 and it != 44))
  for number in [44, 9, 44] {
    tab.click("Surprise me")
    expect_chosen(tab, number)
  }

  log_a_cellar_in(tab, caves.all())
  var seen = Set<Text>()
  for _ in 0..8 {
    before = tab.value("Cave")
    tab.click("Surprise me")
    expect tab.value("Cave") != before
    seen.add(tab.value("Cave"))
  }

  expect seen.size > 4
}

test "the chooser fits a phone, and no button moves as the cave changes" {
  tab = at_title()
  tab.resize(320, 560)
  labels = ["Previous cave", "Cave", "Next cave", "Surprise me", "Go underground"]
  boxes = labels.map(label => tab.bounding_box(label))
  expect boxes.all(box => box.x >= 0 and box.x + box.width <= 320 and box.y + box.height <= 560)
  type_cave(tab, "42")
  expect labels.map(label => tab.bounding_box(label)) == boxes
}
