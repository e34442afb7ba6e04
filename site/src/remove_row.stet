// The button that removes a row from the logbook, and the question that it asks first.
import ./deal { PanNumber }
import ./moves
import ./question
import ./saves

var asked_about: PanNumber? = none

pub view Remove(number: PanNumber) {
  <button class="ghost small" aria-label="Remove pan {number}" on.click={ask_to_remove(number)}>
    "Remove"
  </button>
}

action ask_to_remove(number: PanNumber) {
  skip if running

  @asked_about = number
  await question.ask(
    "Remove pan {number} from the logbook?",
    detail: "The pan keeps its swirls and tips, but won't be logged again. This can't be undone.",
    accept: "Remove it",
    decline: "Keep it",
    if_agreed: () => moves.remove_row(number),
  )
}

task take_down_question_about_a_gone_row {
  run while @asked_about is some(number) and not saves.latest.logbook_shows(number)

  ask_to_remove.stop()
}
