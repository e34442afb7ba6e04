// The field that a swirl is typed in, with the gold above it and the forecast below.
import browser
import widgets/combobox
import ./field
import ./game
import ./keyboard { Keyboard }
import ./moves
import ./pan { swirls_allowed }
import ./taps { Key }
import ./word { Word, letters_to_wash }
import ./wording

const suggestions_shown = 4
const longest_entry = 24

pub view SwirlForm() {
  live suggestions = if field.draft.text.size < 3 {
    []
  } else {
    game.lexicon.completions(field.draft.text, suggestions_shown)
  }

  live list = combobox.choices(@suggestions, on.pick: field.set(value))

  // A phone's own keyboard would cover the pan, so a finger uses the page's instead.
  var is_touched = Window.matches_media("(pointer: coarse)")

  fn retype(text: Str) {
    field.fill(text)
    @list.start_over()
  }

  // The field's caret only moves once the page is drawn, so keys that come together make one edit.
  fn press(keys: [Key]) {
    var (before, selected, after) = cut_at_selection()
    var has_acted = false
    for key in keys {
      match key {
        :letter(_) if before.char_count() + after.char_count() >= longest_entry => continue
        :letter(letter) => before.push_char(letter)
        :erase => if selected.is_empty() {
          before = before.first_chars(max(before.char_count() - 1, 0))
        }
      }

      (selected, has_acted) = ("", true)
    }

    if not has_acted { return }
    retype(before + after)
    Window.place_caret("word", before)
  }

  <form class="swirl-form" on.submit={moves.swirl_draft()}>
    <ul class="nuggets" aria-label="Your gold">
      for nugget in game.pan.deal.gold key nugget.text { <Nugget nugget={nugget}/> }
    </ul>
    <div class="entry">
      <input
        id="word"
        role="combobox"
        aria-label="Your word"
        aria-describedby="forecast"
        aria-autocomplete="list"
        aria-expanded={@list.is_showing}
        aria-controls={@list.id}
        aria-activedescendant={@list.active_id}
        placeholder="Type a word"
        inputmode={if @is_touched { "none" } else { "text" }}
        maxlength={longest_entry}
        autocomplete="off"
        autocapitalize="none"
        spellcheck="false"
        autofocus
        value={field.typed}
        on.input={retype(value)}
        on.click={if @is_touched { Window.scroll_into_view("keys") }}
        on.keydown={_ = @list.press(event)}
        on.blur={@list.close()}
      />
      <combobox.Listbox list={@list} popup_class="suggestions">
        view row(text) { {text} }
      </combobox.Listbox>
      <button class="primary">"Swirl"</button>
    </div>
    <Forecast/>
    <Keyboard pan={game.pan} draft={field.draft} on.press={press(value)}/>
  </form>
}

// The field's text before its selection, in it and after it. A caret is an empty selection.
fn cut_at_selection() -> (Text, Text, Text) {
  input = document.element("input#word")
  start = input.selection_start else panic("a text field has a selection")
  end = input.selection_end else panic("a text field has a selection")
  (
    String.slice(field.typed, 0, start),
    String.slice(field.typed, start, end),
    String.slice(field.typed, end, field.typed.utf16_size()),
  )
}

view Nugget(nugget: Word) {
  live is_kept = game.pan.keeps(nugget)
  live shared = field.draft.shared_with(nugget)

  <li class.lost={not @is_kept} class.doomed={@is_kept and field.draft.washes(nugget)}>
    <b>
      for i, letter in nugget.text.bytes key i {
        <span class.shared={@is_kept and field.draft.text.has(letter)}>"{Char(letter)}"</span>
      }
    </b>
    <small>
      if @is_kept { "shares {@shared}" } else { "washed away" }
    </small>
  </li>
}

view Forecast() {
  live washed = game.pan.washed_by(field.draft)

  <p id="forecast" role="status" class.warning={field.was_refused or not @washed.gold.is_empty()}>
    if field.draft.text.is_empty() {
      <b>"Swirl {game.pan.swirls.size + 1} of {swirls_allowed}. "</b>
      "Your word washes away all that share {letters_to_wash} or more different letters with it, gold too."
    } else if field.was_refused {
      "“{field.draft.text}” isn't on the word list. No swirl was used."
    } else if field.is_listed {
      <strong>{wording.forecast(@washed)}</strong>
    } else {
      "Not a listed word yet. So far: {@washed.gravel} gray, {@washed.gold.size} gold."
    }
  </p>
}
