// The player's five swirls, with what each one washed away.
import ./pan { Pan, Washed, swirls_allowed }

pub view Ledger(pan: Pan) {
  <ol class="ledger" aria-label="Your swirls">
    for turn, (swirl, washed) in pan.history() key turn {
      <li><b>{swirl.text}</b>" "<Haul washed={washed}/></li>
    }
    for turn in pan.swirls.size..swirls_allowed {
      <li class="unused">"Swirl {turn + 1}"</li>
    }
  </ol>
}

pub view Haul(washed: Washed) {
  <span class="haul">
    "−{washed.gravel} gray"
    if not washed.gold.is_empty() { " "<em>"−{washed.gold.size} gold"</em> }
  </span>
}
