import icons { Icon }
import ./game
import ./ledger { Ledger }
import ./pan_canvas { PanCanvas }
import ./replay
import ./scales { Scales }
import ./swirl_form { SwirlForm }
import ./weighing { Weighing }

view Page() {
  <title>"Panning for Words, No. {game.number}"</title>
  <main class="claim light">
    <header>
      <h1>"Panning for Words"</h1>
    </header>
    <div class="stage">
      <PanCanvas
        pan={replay.shown_pan}
        draft={replay.shown_draft}
        stamp="{replay.owner} PAN · No. {game.number}"
      />
    </div>
    <div class="desk">
      <Scales/>
      if game.pan.is_finished() {
        <Weighing/>
      } else {
        <SwirlForm/>
        <Ledger pan={game.pan}/>
      }
      <footer>
        <button disabled={game.pan.swirls.is_empty()} on.click={game.start_over()}>
          <Icon name={icons.rotate_ccw}/>"Start over"
        </button>
        <button on.click={game.open_todays_pan()}><Icon name={icons.sun}/>"Today's pan"</button>
        <button on.click={game.open_new_pan()}><Icon name={icons.shovel}/>"New pan"</button>
      </footer>
    </div>
  </main>
}
