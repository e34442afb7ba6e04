// What the player's pan and the rival's are worth.
import ./assay { Assay, dollars, top_cents }
import ./game
import ./rival { Rival }
import ./wording

pub view Scales() {
  <section class="scales" aria-label="The scales">
    <Scale assay={game.pan.assay()} is_rival={false}><b>"Your pan"</b></Scale>
    <Scale assay={game.opponent.assay()} is_rival={true}>
      <select aria-label="Rival" value={game.rival} on.change={game.choose_rival(value)}>
        for rival in Rival.all {
          <option value={rival.name}>"{rival.full_name} ({rival.level})"</option>
        }
      </select>
    </Scale>
  </section>
}

view Scale(assay: Assay, is_rival: Bool, children: view()) {
  <div class="scale" class.rival={is_rival}>
    children()
    <strong class="worth">{dollars(assay.cents())}</strong>
    <div class="trough">
      <div class="dust" style.width="{100 * assay.cents() / top_cents}%"></div>
    </div>
    <small>{wording.reckoning(assay)}</small>
  </div>
}
