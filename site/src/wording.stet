// The sentences in which the page tells the player what a swirl does.
import ./pan { Washed }

pub fn forecast(washed: Washed) -> Text {
  gravel = washed.gravel.with_noun("gray word", "gray words")
  if not washed.gold.is_empty() {
    return "Washes {gravel}, but also your gold: {gold_list(washed)}!"
  }

  if washed.gravel == 0 { "Washes nothing away." } else { "Washes {gravel}, and no gold." }
}

fn gold_list(washed: Washed) -> Text { washed.gold.map(word => word.text.upper_ascii()).join(", ") }
