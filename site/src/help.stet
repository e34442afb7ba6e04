// The rules, as the player is told them.
import widgets/dialog
import ./assay { nugget_weight, tips_allowed }
import ./word { Word }
import ./wording { tip_price }

const example_swirl = "stream"
const example_words = ["mask", "crab", "mamma"]

pub view Help(on.close) {
  <dialog.Dialog aria-label="How to pan" on.close={on.close()}>
    <h2 tabindex="-1" autofocus>"How to pan"</h2>
    <p>"Wash out the gray words, and keep the three golden ones. You have five swirls."</p>
    <p>
      "A swirl is a word that you type. It washes away every word that shares "
      <strong>"three or more different letters"</strong>
      " with it. Swirl "<b class="word">{example_swirl}</b>", and:"
    </p>
    <ul>
      for text in example_words { <Example swirl={Word(example_swirl)} word={Word(text)}/> }
    </ul>
    <p>
      <strong>"Gold washes away just the same."</strong>
      " So look for long words that brush past it, sharing two letters at most. Every gray word has"
      " a swirl that spares the gold. Click one in the pan to see it."
    </p>
    <p>
      "Then the pan is weighed. Its purity is the gold's share of the weight, and a nugget weighs as"
      " much as {nugget_weight} gray words. Each nugget pays $1 for each percent. Earn more than your"
      " rival, who pans the same words."
    </p>
    <p>
      <strong>"Stuck? Ask the assayer."</strong>
      " He sells the word that washes the most and spares your gold, though never a rival's. Each tip"
      " takes {tip_price} off your pay, used or not, and you can buy {tips_allowed} a pan."
    </p>
    <p>
      "After the weighing, his report sets the best word beside each of your swirls, and you can retry"
      " from any of them. That's practice: tips are free, and the logbook keeps your first weighing."
    </p>
    <footer>
      <button class="primary" on.click={on.close()}>"Start panning"</button>
    </footer>
  </dialog.Dialog>
}

view Example(swirl: Word, word: Word) {
  <li class.washed={swirl.washes(word)}>
    <b class="word">
      for i, letter in word.text.bytes key i {
        <span class.shared={swirl.text.has(letter)}>"{Char(letter)}"</span>
      }
    </b>
    " shares {swirl.shared_with(word)}, and "
    if swirl.washes(word) { "goes" } else { "stays" }
  </li>
}
