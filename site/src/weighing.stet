// The end of a game: who won, and both prospectors' swirls.
import icons { Icon }
import ./game
import ./ledger { Haul }
import ./replay { Side, Step }
import ./wording

pub view Weighing() {
  live yours = game.pan.assay()
  live theirs = game.rival_pan.assay()

  <section class="weighing" aria-label="The weighing">
    <h2 tabindex="-1" autofocus class.won={@yours.against(@theirs) == :won}>
      {wording.verdict(@yours, @theirs, game.rival.nickname)}
    </h2>
    <p>"{wording.habit(game.rival)} Pick any swirl to see what it left."</p>
    <div class="sides">
      <Swirls side={:player} title="Your swirls"/>
      <Swirls side={:rival} title="{game.rival.nickname}'s swirls"/>
    </div>
    <div class="buttons">
      if replay.watch_rival.running {
        <button on.click={replay.show(none)}><Icon name={icons.square}/>"Stop watching"</button>
      } else {
        <button class="primary" on.click={replay.watch_rival()}>
          <Icon name={icons.play}/>"Watch {game.rival.nickname} pan"
        </button>
      }
    </div>
  </section>
}

view Swirls(side: Side, title: Str) {
  <div class="side {side.name}">
    <h3>{title}</h3>
    <ol aria-label={title}>
      for turn, (swirl, washed) in replay.pan_of(side).history() key turn {
        step = Step { side, swirls: turn + 1 }
        <li>
          <button class="plain" aria-pressed={replay.step == step} on.click={replay.show(step)}>
            <b>{swirl.text}</b>" "<Haul washed={washed}/>
          </button>
        </li>
      }
    </ol>
  </div>
}
