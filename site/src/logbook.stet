// Keeps her logbook in the browser, and shows it on the first screen.
import storage
import widgets/toasts
import ./game
import ./rules/advice
import ./rules/hollow { Cellar, Find }
import ./rules/log { Logbook }

live book = storage.slot("logbook", Logbook {})
live visiting = game.trip.cellar()
live finds = game.trip.finds

task log_visit {
  restart on @visiting

  cellar = @visiting else return
  seconds = game.trip.seconds_underground()
  @book.change(it => it.add_visit(cellar, seconds))
}

task log_find {
  restart on @finds

  find: Find = @finds.last() else return
  @book.change(it => it.add_find(find))
  toasts.show("Her lamp has found {find.label}!", kind: :success)
}

pub view Entries() {
  <ul class="logbook" aria-label="Logbook">
    for cellar in Cellar.all {
      if @book.value.best_time(cellar) is some(seconds) {
        <li class="done">"{cellar.owner} {advice.clock(seconds)}"</li>
      } else {
        <li>"Cellar {Int(cellar) + 1}: ?"</li>
      }
    }
    <li>"{@book.value.find_count()} of {Find.all.size} finds"</li>
  </ul>
}
