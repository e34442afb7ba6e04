// "Start over" and "Retry from here", and the question that they ask first.
import icons { Icon }
import ./field
import ./game
import ./moves
import ./question
import ./saves

pub view StartOver() {
  <button disabled={game.pan.swirls.is_empty()} on.click={ask_to_erase(0)}>
    <Icon name={icons.rotate_ccw}/>"Start over"
  </button>
}

// This keeps the swirls before the one at `turn`, which counts from 0.
pub view Retry(turn: Size) {
  <button class="small" aria-description="Swirl {turn + 1}" on.click={ask_to_erase(turn)}>
    <Icon name={icons.rotate_ccw}/>"Retry from here"
  </button>
}

action ask_to_erase(turn: Size) {
  skip if running

  (number, swirls) = (game.number, copy game.swirls)

  // These come from the pan, since what's saved may have words that the rules leave out.
  kept = game.pan.after(turn).swirls.map(swirl => swirl.text)
  (title, erased) = if turn == 0 {
    ("Start this pan over?", "Your swirls on pan {number}")
  } else {
    ("Retry from swirl {turn + 1}?", "Your swirls on pan {number}, from that one on,")
  }

  await question.ask(
    title,
    detail: "{erased} will be erased. {fate_of_tips()}This can't be undone.",
    accept: "Erase swirls",
    decline: "Keep them",
    if_agreed: () => {
      moves.erase(number, swirls, kept)
      field.focus()
    },
  )
}

fn fate_of_tips() -> Str {
  if game.tips.is_empty() { return "" }
  if saves.latest.has_first_weighing(game.number) {
    "So will your tips and their fees. "
  } else {
    "Your tips and their fees will stay. "
  }
}

// The player was asked about one pan's swirls, so the answer would say nothing of any others.
task take_down_old_question {
  restart on game.number, game.swirls

  ask_to_erase.stop()
}
