// The ways to choose a cave.
import ./caves { CaveNumber, cave_count }
import ./hollow { Cellar }
import ./log { Shelf }

// The cave that's named by what was typed, or by the address.
pub fn named_by(text: Str) -> CaveNumber? { CaveNumber.of(try text.trim().bytes.parse_digits(10)) }

test named_by {
  "1"                    => 1
  " 50 "                 => 50
  "07"                   => 7
  "0"                    => none
  "51"                   => none
  "-3"                   => none
  "3.5"                  => none
  "1e1"                  => none
  "7 up"                 => none
  "abc"                  => none
  ""                     => none
  "18446744073709551617" => none
}

pub fn after(number: CaveNumber) -> CaveNumber {
  if number == cave_count { 1 } else { number + 1 }
}

pub fn before(number: CaveNumber) -> CaveNumber {
  if number == 1 { cave_count } else { number - 1 }
}

// The caves that Surprise me picks from.
pub fn surprises(shelf: Shelf, chosen: CaveNumber) -> List<CaveNumber> {
  spec is_any_fresh = any other in 1..=50 { other != chosen and not has_a_cellar(shelf, other) }
  claim every number in 1..=50 {
    result.has(number) == (number != chosen and not (is_any_fresh and has_a_cellar(shelf, number)))
  }

  others = caves.all().filter(number => number != chosen)
  fresh = others.filter(number => is_fresh(shelf, number))
  if fresh.is_empty() { others } else { fresh }
}

fn is_fresh(shelf: Shelf, number: CaveNumber) -> Bool {
  claim result == not has_a_cellar(shelf, number)

  Cellar.all.all(cellar => shelf.book(number).best_time(cellar) is none)
}

spec fn has_a_cellar(shelf: Shelf, number: Int) -> Bool {
  book = shelf.books.get(number) else return false
  any cellar: Cellar { book.best_times.has(cellar.name) }
}

test "a find doesn't spoil a surprise, and the chosen cave is never one" {
  var shelf = Shelf {}
  expect surprises(shelf, 1) == caves.all()[1..]
  for number in caves.all() {
    shelf.add(number, if number == 9 or number == 44 { :find(:bats) } else { :visit(:crypt, 99) })
  }

  expect surprises(shelf, 9) == [44] and surprises(shelf, 10) == [9, 44]
  shelf.add(44, :visit(:jam, 0))
  expect surprises(shelf, 9).size == 49 and not surprises(shelf, 9).has(9)
}
