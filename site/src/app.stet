import icons { Icon }
import ./game
import ./ledger { Ledger }
import ./pan_canvas { PanCanvas }
import ./swirl_form { SwirlForm }

view Page() {
  <main class="claim light">
    <header>
      <h1>"Panning for Words"</h1>
    </header>
    <div class="stage"><PanCanvas pan={game.pan} draft={game.draft} stamp="PAN No. 8"/></div>
    <div class="desk">
      if not game.pan.is_finished() { <SwirlForm/> }
      <Ledger pan={game.pan}/>
      <footer>
        <button disabled={game.pan.swirls.is_empty()} on.click={game.start_over()}>
          <Icon name={icons.rotate_ccw}/>"Start over"
        </button>
      </footer>
    </div>
  </main>
}
