import test_tabs { css, open_tab }
import ./player { lead_along, underground }
import ./rules/pilot

with test_tabs

test "a find is announced, goes on the survey, and is remembered" {
  set_time_limit(5m)
  tab = underground()
  lead_along(tab, pilot.to_parlor + ["The Belfry"])
  expect tab.is_visible("Her lamp has found three sleeping bats!")
  tab.press("s")
  expect tab.is_visible("Found on the way: three sleeping bats.")
  tab.reload()
  expect tab.is_visible("1 of 4 finds")
}

test "a saved logbook is shown, and a damaged one is left blank" {
  tab = open_tab("/")
  tab.store(:local, "logbook", `{"best_times":{"beer":125},"finds":["gnome","yeti"]}`)
  tab.reload()
  expect tab.texts(css(".logbook li"))
    == ["Cellar 1: ?", "Big Denise 2:05", "Cellar 3: ?", "Cellar 4: ?", "1 of 4 finds"]
  tab.store(:local, "logbook", `{"best_times":{"beer":-1}}`)
  tab.reload()
  expect tab.is_visible("Cellar 2: ?")
}

test "a cave is counted as finished once it has all four cellars and all four finds" {
  tab = open_tab("/")
  expect tab.texts(css(".progress")) == ["0 of 50 caves finished"]
  full = `{"best_times":{"jam":1,"beer":2,"railway":3,"crypt":4},`
    + `"finds":["bats","ammonite","gnome","crystals"]}`
  short = full.replace("crystals", "yeti")
  tab.store(:local, "logbook", full)
  tab.store(:local, "logbooks", `{"books":[` + "[3,{short}],[50,{full}],[51,{full}]" + `]}`)
  tab.reload()
  expect tab.texts(css(".progress")) == ["2 of 50 caves finished"]
}
