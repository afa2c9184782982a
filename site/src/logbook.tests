import json
import test_tabs { BrowserTab, css, open_tab, wait }
import ./player { arrival_time, at_title, go_home, helmet, lead_along, type_cave, underground }
import ./rules/pilot

with test_tabs

fn entries(tab: BrowserTab) -> List<Text> { tab.texts(css(".logbook li")) }

test "a find is announced, goes on the survey, and is remembered" {
  set_time_limit(5m)
  tab = underground()
  lead_along(tab, pilot.to_parlor + ["The Belfry"])
  expect tab.is_visible("Her lamp has found three sleeping bats!")
  tab.press("s")
  expect tab.is_visible("Found on the way: three sleeping bats.")
  tab.reload()
  expect tab.is_visible("1 of 4 finds")
}

test "a saved logbook is shown, and a damaged one is left blank" {
  tab = open_tab("/")
  tab.store(:local, "logbook", `{"best_times":{"beer":125},"finds":["gnome","yeti"]}`)
  tab.reload()
  expect tab.texts(css(".logbook li"))
    == ["Cellar 1: ?", "Big Denise 2:05", "Cellar 3: ?", "Cellar 4: ?", "1 of 4 finds"]
  tab.store(:local, "logbook", `{"best_times":{"beer":-1}}`)
  tab.reload()
  expect tab.is_visible("Cellar 2: ?")
}

test "a cave is counted as finished once it has all four cellars and all four finds" {
  tab = open_tab("/")
  expect tab.texts(css(".progress")) == ["0 of 50 caves finished"]
  full = `{"best_times":{"jam":1,"beer":2,"railway":3,"crypt":4},`
    + `"finds":["bats","ammonite","gnome","crystals"]}`
  short = full.replace("crystals", "yeti")
  tab.store(:local, "logbook", full)
  tab.store(:local, "logbooks", `{"books":[` + "[3,{short}],[50,{full}],[51,{full}]" + `]}`)
  tab.reload()
  expect tab.texts(css(".progress")) == ["2 of 50 caves finished"]
}

test "a logbook from before there were fifty caves is cave 1's, and cave 2's time is its own" {
  set_time_limit(15m)
  tab = at_title()
  old = `{"best_times":{"jam":57},"finds":["bats"]}`
  old_entries: List<Text> = [
    "Mrs. Pickering 0:57",
    "Cellar 2: ?",
    "Cellar 3: ?",
    "Cellar 4: ?",
    "1 of 4 finds",
  ]
  tab.store(:local, "logbook", old)
  tab.reload()
  expect entries(tab) == old_entries
  tab.click("Next cave")
  expect entries(tab)
    == ["Cellar 1: ?", "Cellar 2: ?", "Cellar 3: ?", "Cellar 4: ?", "0 of 4 finds"]

  tab.click("Go underground")
  tab.resize(400, 400)
  wait(2s)
  lead_along(tab, pilot.way_up(caves.numbered(2), :jam), number: 2)
  wait(4s)
  time = arrival_time(tab)
  go_home(tab)
  new_entries: List<Text> = [
    "Mrs. Pickering {time}",
    "Cellar 2: ?",
    "Cellar 3: ?",
    "Cellar 4: ?",
    "0 of 4 finds",
  ]
  expect tab.value("Cave") == "2" and entries(tab) == new_entries
  tab.click("Previous cave")
  expect entries(tab) == old_entries and tab.stored(:local, "logbook") == old
  tab.visit("/")
  expect tab.value("Cave") == "2" and entries(tab) == new_entries
}

test "the last find finishes cave 3, even if she starts over and another tab saves meanwhile" {
  set_time_limit(15m)
  hollow = caves.numbered(3)
  ways = hollow.spots.map(
    it => (it.find, pilot.way_along(hollow.cave, pilot.passage_at(hollow.cave, it.position)))
  )
  (last, way) = ways.min_by(it => it.1.size) else panic("no finds")
  var saved = Shelf {}
  for cellar in Cellar.all { saved.add(3, :visit(cellar, 100)) }
  for find in Find.all.filter(it => it != last) { saved.add(3, :find(find)) }
  tab = at_title("/?cave=3")
  tab.store(:local, "logbooks", json.encode(saved))
  expect tab.is_visible("3 of 4 finds") and tab.is_visible("0 of 50 caves finished")

  tab.click("Go underground")
  tab.resize(400, 400)
  wait(2s)
  start = helmet(tab)
  tab.press("s")
  fresh = tab.texts(css(".sheet li"))
  tab.press("escape")
  saved.add(8, :visit(:beer, 61))
  tab.store(:local, "logbooks", json.encode(saved))
  tab.store(:local, "last_cave", "8")
  lead_along(tab, way, number: 3)

  tab.press("s")
  expect tab.is_visible("Found on the way: {last.label}.")
  tab.click("Start over")
  tab.click("Tear it up")
  expect helmet(tab) == start and tab.texts(css(".cave-number")) == ["Cave 3"]
  tab.press("s")
  expect tab.texts(css(".sheet li")) == fresh
  tab.reload()
  expect tab.is_visible("4 of 4 finds") and tab.is_visible("1 of 50 caves finished")
  type_cave(tab, "8")
  expect tab.is_visible("Big Denise 1:01") and tab.is_visible("0 of 4 finds")
}
