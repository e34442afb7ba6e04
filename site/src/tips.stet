// "Ask the assayer", the offer that he makes, and the tips that have been bought.
import icons { Icon }
import widgets/toasts
import ./assay { tips_allowed }
import ./assayer { Advice }
import ./field
import ./game
import ./moves
import ./notebook { Attempt }
import ./opponent { tip_for }
import ./question
import ./saves
import ./wording { gray_words, tip_price }

pub view AskTheAssayer() {
  <div class="assayer">
    <button class="small" on.click={ask()}><Icon name={icons.scale}/>"Ask the assayer"</button>
    if not game.tips.is_empty() {
      <ul aria-label="Your tips">
        for i, tip in game.tips key i {
          <li><button class="plain" on.click={field.fill(tip)}>{tip}</button></li>
        }
      </ul>
    }
  </div>
}

// The search takes a moment, so it's only made when the player asks.
action ask() {
  skip if running

  // News from another tab clears the field and takes down offers, so it has to land first.
  saves.catch_up()
  await next_draw()
  if game.pan.is_finished() { return }

  tip = tip_for(game.pan, game.lexicon) else {
    toasts.show("The assayer has no word for this pan, and charges nothing.")
    return
  }

  match game.terms(tip.word.text) {
    :free => field.fill(tip.word.text)
    :for_sale => offer(tip)
    :sold_out => toasts.show("The assayer sells only {tips_allowed} tips a pan, and you have them.")
  }
}

action offer(tip: Advice) {
  skip if running

  offered_on = Attempt { number: game.number, swirls: game.swirls, tips: game.tips }
  await question.ask(
    "The assayer has a word that washes {gray_words(tip.gravel)}.",
    detail: "It spares your gold. His fee comes out of this pan's pay, whether you swirl it or not.",
    accept: "Buy for {tip_price}",
    decline: "No thanks",
    if_agreed: () => sell(tip, offered_on),
  )
}

fn sell(tip: Advice, offered_on: Attempt) {
  moves.buy(tip.word.text, offered_on)

  // The word is only given once the notebook says that it's the player's, whichever tab bought it.
  if game.swirls == offered_on.swirls and game.terms(tip.word.text) == :free {
    field.fill(tip.word.text)
  } else {
    toasts.show("This pan was played in another tab, so nothing was sold.")
  }
}

// An offer is for one pan as it stood, and might be a bad buy for any other.
task take_down_old_offer {
  restart on game.number, game.swirls, game.tips

  offer.stop()
}
