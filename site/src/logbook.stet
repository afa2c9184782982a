// Keeps her logbook in the browser, and shows it on the first screen.
import storage
import widgets/toasts
import ./game
import ./news { next_change }
import ./rules/advice
import ./rules/caves { CaveNumber, cave_count }
import ./rules/hollow { Cellar, Find }
import ./rules/log { Deed, Logbook, Shelf }

// Cave 1's is where it was when there was only one cave. A tab that still has that game open can go
// on saving there, and can't drop the others.
live first_book = storage.slot("logbook", Logbook {})
live later_books = storage.slot("logbooks", Shelf {})
pub live shelf = @later_books.value.with_first(@first_book.value)

live visiting = game.trip.cellar()
live finds = game.trip.finds

task log_visit {
  restart on @visiting

  cellar = @visiting else return
  write_up(:visit(cellar, game.trip.seconds_underground()))
}

task log_finds {
  run while game.is_under_way()

  // A browser that was killed may have kept the trip, and yet lost the logbook's last minute.
  for find in @finds { write_up(:find(find)) }

  loop {
    find: Find = (await next_change(() => @finds)).last() else continue
    write_up(:find(find))
    toasts.show("Her lamp has found {find.label}!", kind: :success)
  }
}

fn write_up(deed: Deed) {
  number = game.trip.number
  if number == 1 {
    @first_book.change(it => it.add(deed))
  } else {
    @later_books.change(it => it.add(number, deed))
  }
}

pub view Entries(number: CaveNumber) {
  live book = @shelf.book(number)

  <div class="record">
    <ul class="logbook" aria-label="Logbook">
      for cellar in Cellar.all {
        if @book.best_time(cellar) is some(seconds) {
          <li class="done">"{cellar.owner} {advice.clock(seconds)}"</li>
        } else {
          <li>"Cellar {Int(cellar) + 1}: ?"</li>
        }
      }
      <li>"{@book.find_count()} of {Find.all.size} finds"</li>
    </ul>
    <p class="progress">"{@shelf.finished_count()} of {cave_count} caves finished"</p>
  </div>
}
