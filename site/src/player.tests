// What the page tests do with a tab.
import test_tabs { BrowserTab, css, open_tab, wait }
import ./rules/vector { Vector, xy }

// Few frames make for quick tests, and the game's ticks keep their rate regardless.
pub fn underground() -> BrowserTab {
  tab = open_tab("/")
  tab.resize(800, 600)
  tab.set_frame_rate(5)
  tab.click("Go underground")
  wait(2s)
  tab
}

// Where the canvas's description says that her helmet is, in centimeters.
pub fn helmet(tab: BrowserTab) -> Vector {
  label = tab.attribute(css("canvas"), "aria-label") else panic("the canvas has no label")
  numbers = label.split(' ').list().filter_map(word => word.to_float())
  xy((numbers[0] * 100).round(), (numbers[1] * 100).round())
}

pub fn hold(tab: BrowserTab, key: Str, time: Duration) {
  tab.key_down(key)
  wait(time)
  tab.key_up(key)
}

pub fn is_still(tab: BrowserTab) -> Bool {
  before = helmet(tab)
  wait(1s)
  helmet(tab) == before
}

pub fn tip(tab: BrowserTab) -> Text { tab.texts(css(".tip")).join("") }
