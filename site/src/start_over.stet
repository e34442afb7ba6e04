// "Start over", and the question that it asks first.
import browser
import icons { Icon }
import widgets/dialog
import ./game

pub view StartOver() {
  <button disabled={game.pan.swirls.is_empty()} on.click={ask_to_start_over()}>
    <Icon name={icons.rotate_ccw}/>"Start over"
  </button>
}

action ask_to_start_over() {
  skip if running

  (number, swirls) = (game.number, copy game.swirls)
  is_agreed = await dialog.confirm(
    "Start this pan over?",
    detail: "Your swirls on pan {number} will be erased. {fate_of_tips()}This can't be undone.",
    accept: "Erase swirls",
    decline: "Keep them",
    is_destructive: true,
  )
  if not is_agreed { return }
  game.start_over(number, swirls)
  Window.focus("word")
}

fn fate_of_tips() -> Str {
  if game.tips.is_empty() { return "" }
  if game.first_weighing is none {
    "Your tips and their fees will stay. "
  } else {
    "So will your tips and their fees. "
  }
}

// The player was asked about one pan's swirls, so the answer would say nothing of any others.
task take_down_old_question {
  restart on game.number, game.swirls

  ask_to_start_over.stop()
}

// The browser may keep a page that's been left, and show it again just as it was.
task take_down_question_on_leaving {
  window.on_pagehide(_ => ask_to_start_over.stop())
  await until false
}
