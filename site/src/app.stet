import ./game
import ./pan_canvas { PanCanvas }

view Page() {
  <main class="claim">
    <header>
      <h1>"Panning for Words"</h1>
    </header>
    <div class="stage"><PanCanvas pan={game.pan} stamp="PAN No. 8"/></div>
  </main>
}
