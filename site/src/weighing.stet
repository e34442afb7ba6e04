// The end of a game: who won, and both prospectors' swirls.
import browser
import icons { Icon }
import widgets/toasts
import ./assay { dollars }
import ./game
import ./ledger { Haul }
import ./notebook { is_practice }
import ./replay { Side, Step }
import ./report { AssayersReport }
import ./saves
import ./shown_rival
import ./wording

pub view Weighing() {
  live yours = game.pay
  live theirs = shown_rival.opponent.assay()

  action copy_result() {
    skip if running

    link = "{window.location.origin}{window.location.pathname}?pan={game.number}"
    boast = wording.boast(game.number, @yours, game.first_weighing, @theirs, shown_rival.rival)
    if await Clipboard.write("{boast}\n{link}") {
      toasts.show("Copied, with a link to this pan.", kind: :success)
    } else {
      toasts.show("This browser wouldn't copy it.", kind: :error)
    }
  }

  <section class="weighing" aria-label="The weighing">
    <h2 tabindex="-1" autofocus class.won={@yours.against(@theirs) == :won}>
      {wording.verdict(@yours, @theirs, shown_rival.rival.nickname)}
    </h2>
    <p>"{wording.habit(shown_rival.rival)} Pick any swirl to see the pan after it."</p>
    <div class="sides">
      <Swirls side={:player} title="Your swirls"/>
      <Swirls side={:rival} title="{shown_rival.rival.nickname}'s swirls"/>
    </div>
    <div class="buttons">
      <Watch/>
      <button on.click={copy_result()}><Icon name={icons.share_2}/>"Copy result"</button>
      <AssayersReport/>
    </div>
    if game.first_weighing is some(first) and is_practice(@yours, first) {
      <p class="practice">
        if saves.latest.logbook_shows(game.number) {
          "The logbook keeps your first weighing of this pan, {dollars(first.pay().cents())}."
        } else {
          "You removed this pan from the logbook, and it won't be logged again."
        }
      </p>
    }
  </section>
}

// One button both starts and stops the replay, so that it keeps the focus.
view Watch() {
  live is_watching = replay.watch_rival.running

  <button
    class.primary={not @is_watching}
    on.click={
      // A double click mustn't undo itself.
      if event.click_count > 1 { return }
      if @is_watching { replay.show(none) } else { replay.watch_rival() }
    }
  >
    <Icon name={if @is_watching { icons.square } else { icons.play }}/>
    if @is_watching { "Stop watching" } else { "Watch {shown_rival.rival.nickname} pan" }
  </button>
}

view Swirls(side: Side, title: Str) {
  pan = replay.pan_of(side) else return

  <div class="side {side.name}">
    <h3>{title}</h3>
    <ol aria-label={title}>
      for turn, (swirl, washed) in pan.history() key turn {
        step = Step { side, swirls: turn + 1 }
        <li>
          <button class="plain" aria-pressed={replay.step == step} on.click={replay.show(step)}>
            <b>{swirl.text}</b>" "<Haul washed={washed}/>
          </button>
        </li>
      }
    </ol>
  </div>
}
