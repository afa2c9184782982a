// What she has done over all her trips.
import json { Json }
import ./hollow { Cellar, Find }

pub type Seconds = Int where it >= 0

// Cellars and finds are saved by name.
pub data Logbook { best_times: Map<Text, Seconds> = Map(), finds: List<Text> = [] }
pub Logbook is Json

pub fn Logbook.best_time(self, cellar: Cellar) -> Seconds? { @best_times.get(cellar.name) }

pub fn Logbook.add_visit(edit self, cellar: Cellar, seconds: Seconds) {
  @best_times[cellar.name] = min(seconds, @best_time(cellar) else seconds)
}

pub fn Logbook.add_find(edit self, find: Find) {
  if not @finds.has(find.name) { @finds.push(find.name) }
}

pub fn Logbook.find_count(self) -> Int { Find.all.count(find => @finds.has(find.name)) }

test "the logbook keeps each cellar's best time, and each find once" {
  var book = Logbook {}
  for seconds in [90, 70, 80] {
    book.add_visit(:beer, seconds)
    book.add_find(:gnome)
  }

  expect book.best_time(:beer) == 70 and book.best_time(:jam) is none and book.finds == ["gnome"]
}
