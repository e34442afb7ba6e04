// What the player's pan and the rival's would pay.
import ./assay { Pay, dollars, top_cents }
import ./game
import ./rival { Rival }
import ./shown_rival
import ./wording

pub view Scales() {
  <section class="scales" aria-label="The scales">
    <Scale pay={game.pay} is_rival={false}><b>"Your pan"</b></Scale>
    <Scale pay={Pay { assay: shown_rival.opponent.assay(), tips: 0 }} is_rival={true}>
      <select aria-label="Rival" value={shown_rival.rival} on.change={shown_rival.pick(value)}>
        for rival in Rival.all {
          <option value={rival.name}>"{rival.full_name} ({rival.level})"</option>
        }
      </select>
    </Scale>
  </section>
}

view Scale(pay: Pay, is_rival: Bool, children: view()) {
  <div class="scale" class.rival={is_rival}>
    children()
    <strong class="worth">{dollars(pay.cents())}</strong>
    <div class="trough">
      <div class="dust" style.width="{100 * pay.cents() / top_cents}%"></div>
    </div>
    <small>{wording.reckoning(pay)}</small>
  </div>
}
