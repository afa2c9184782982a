// What she has done over all her trips.
import json { Json }
import ./caves { CaveNumber }
import ./hollow { Cellar, Find }

pub type Seconds = Int where it >= 0

// Each cave has a logbook of its own. Cellars and finds are saved by name.
pub data Logbook { best_times: Map<Text, Seconds> = Map(), finds: List<Text> = [] }
pub Logbook is Json

pub fn Logbook.best_time(self, cellar: Cellar) -> Seconds? { @best_times.get(cellar.name) }

fn Logbook.add_visit(edit self, cellar: Cellar, seconds: Seconds) {
  @best_times[cellar.name] = min(seconds, @best_time(cellar) else seconds)
}

fn Logbook.add_find(edit self, find: Find) {
  if not @finds.has(find.name) { @finds.push(find.name) }
}

pub fn Logbook.find_count(self) -> Int { Find.all.count(find => @finds.has(find.name)) }

pub fn Logbook.is_finished(self) -> Bool {
  claim result
    == ((every cellar: Cellar { @best_times.has(cellar.name) })
      and (every find: Find { @finds.has(find.name) }))

  Cellar.all.all(cellar => @best_time(cellar) is not none) and @find_count() == Find.all.size
}

pub type Deed = visit(cellar: Cellar, seconds: Seconds) | find(Find)

pub fn Logbook.add(edit self, deed: Deed) {
  // Nothing that's logged is lost, and no best time gets worse.
  claim every name in old @finds { @finds.has(name) }
  claim every name, best in old @best_times { @best_times.get(name) is some(now) and now <= best }

  match deed {
    :visit(cellar, seconds) => @add_visit(cellar, seconds)
    :find(find) => @add_find(find)
  }
}

// The logbooks, by their caves' numbers.
pub data Shelf { books: Map<Int, Logbook> = Map() }
pub Shelf is Json

pub fn Shelf.book(self, number: CaveNumber) -> Logbook { @books.get(number) else Logbook {} }

pub fn Shelf.with_first(self, first: Logbook) -> Shelf {
  claim identical(result.book(1), first)
  claim every number in 2..=50 { identical(result.books.get(number), @books.get(number)) }

  var shelf = copy self
  shelf.books[1] = first
  shelf
}

pub fn Shelf.add(edit self, number: CaveNumber, deed: Deed) {
  // A time or a find goes under no other cave.
  claim every other: Int {
    other == number or identical(@books.get(other), (old @books).get(other))
  }

  @books.get_or_insert(number, Logbook {}).add(deed)
}

pub fn Shelf.finished_count(self) -> Int {
  caves.all().count(number => @book(number).is_finished())
}

test "the logbook keeps each cellar's best time, and each find once" {
  var book = Logbook {}
  for seconds in [90, 70, 80] {
    book.add_visit(:beer, seconds)
    book.add_find(:gnome)
  }

  expect book.best_time(:beer) == 70 and book.best_time(:jam) is none and book.finds == ["gnome"]
}

test "a cave is finished by its own four cellars and four finds, and by no seven of them" {
  deeds = Cellar.all.map(cellar => Deed.visit(cellar, 60)) + Find.all.map(find => Deed.find(find))
  (number, missing) = (each(1, 3, 50), each(deeds))
  var shelf = Shelf {}
  for deed in deeds {
    shelf.add(if deed == missing { 4 } else { number }, deed)
  }

  expect shelf.finished_count() == 0
  shelf.add(number, missing)
  expect shelf.finished_count() == 1 and shelf.book(number).is_finished()
}
