// Which rival the open pan is shown against. An unfinished pan follows the player's choice, even if
// that's made in another tab. A finished one keeps a rival of its own, who is the latest of these:
//
// - when it's opened, the rival of its first weighing;
// - when it's weighed, the rival who was played;
// - when one is picked in this tab, that one.
import browser
import router
import ./game
import ./opponent { Opponent }
import ./rival { Rival }
import ./saves

live chosen = saves.latest.rival
var kept: Rival? = none

pub live rival = if game.pan.is_finished() { @kept else @chosen } else { @chosen }
pub live opponent = Opponent(@rival, game.deal, game.lexicon)

// This is none until the player's pan has been weighed.
pub live pan = @opponent.shown_to(game.pan)

fn keep(rival: Rival?) {
  @kept = if game.pan.is_finished() { rival } else { none }
}

task keep_on_opening {
  restart on router.url, game.first_weighing

  keep(game.first_weighing?.rival)
}

// Opening a finished pan starts this too, so it comes second, and keeps whoever is shown by then.
task keep_on_weighing {
  restart on game.pan.is_finished()

  keep(@rival)
}

pub fn pick(rival: Rival) {
  saves.change(notebook => notebook.rival = rival)
  keep(rival)
}

// A link to the pan that's already open counts as opening it, though the address doesn't change.
pub fn reset() { keep_on_opening.restart() }

// So does Back, which may end at the same address, or bring the page out of the browser's cache.
task reset_on_returning {
  window.on_pageshow(event => if event.persisted { reset() })
  window.on_popstate(_ => reset())
  await until false
}
