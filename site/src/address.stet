// Keeps the chosen cave in the page's address, and remembers the one that she last went down.
import router
import storage
import widgets/toasts
import ./game
import ./rules/caves { CaveNumber, cave_count }
import ./rules/choice

// This is saved as a trip begins, when the keeper has its own message for a browser that refuses.
live last_cave = storage.slot<CaveNumber>("last_cave", 1, shows_notice: false)

// This is what the address said as the page opened.
var asked_for = router.query("cave")

pub fn opening_cave() -> CaveNumber { choice.named_by(@asked_for else "") else @last_cave.value }

pub fn refuse_number() {
  toasts.show("Choose a cave by a whole number from 1 to {cave_count}.", kind: :warning)
}

task check_address {
  if @asked_for is some(text) and choice.named_by(text) is none { refuse_number() }
}

task name_cave {
  restart on game.number

  router.replace(router.with_current_query("?cave={game.number}"))
}

task remember_cave {
  run while game.is_under_way()

  @last_cave.set(game.number)
}
