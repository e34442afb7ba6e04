// The field that a swirl is typed in, with the gold above it and the forecast below.
import widgets/combobox
import ./game
import ./word { Word, letters_to_wash }
import ./wording

const suggestions_shown = 4

pub view SwirlForm() {
  live suggestions = if game.draft.text.size < 3 {
    []
  } else {
    game.lexicon.completions(game.draft.text, suggestions_shown)
  }

  <form class="swirl-form" on.submit={game.swirl_draft()}>
    <ul class="nuggets" aria-label="Your gold">
      for nugget in game.pan.deal.gold key nugget.text { <Nugget nugget={nugget}/> }
    </ul>
    <div class="entry">
      <combobox.Combobox
        id="word"
        aria-label="Your word"
        aria-describedby="forecast"
        placeholder="Type a word"
        maxlength="24"
        autocapitalize="none"
        autocorrect="off"
        spellcheck="false"
        autofocus
        text={game.typed}
        options={@suggestions}
        no_options=""
        popup_class="suggestions"
        on.input={game.set_typed(value)}
        on.pick={game.set_typed(value)}
      >
        view row(text) { {text} }
      </combobox.Combobox>
      <button class="primary">"Swirl"</button>
    </div>
    <Forecast/>
  </form>
}

view Nugget(nugget: Word) {
  live is_kept = game.pan.keeps(nugget)
  live shared = game.draft.shared_with(nugget)

  <li class.lost={not @is_kept} class.doomed={@is_kept and game.draft.washes(nugget)}>
    <b>
      for i, letter in nugget.text.bytes key i {
        <span class.shared={@is_kept and game.draft.text.has(letter)}>"{Char(letter)}"</span>
      }
    </b>
    <small>
      if @is_kept { "shares {@shared}" } else { "washed away" }
    </small>
  </li>
}

view Forecast() {
  live washed = game.pan.washed_by(game.draft)

  <p id="forecast" role="status" class.warning={game.was_refused or not @washed.gold.is_empty()}>
    if game.draft.text.is_empty() {
      "It washes away every word that shares {letters_to_wash} different letters with it, gold too."
    } else if game.was_refused {
      "“{game.draft.text}” isn't on the word list. No swirl was used."
    } else if game.is_listed {
      <strong>{wording.forecast(@washed)}</strong>
    } else {
      "Not a listed word yet. So far: {@washed.gravel} gray, {@washed.gold.size} gold."
    }
  </p>
}
