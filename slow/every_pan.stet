// Deals every numbered pan and has each rival play it. The proofs say what's true of a deal that's
// made, and this shows that one always is. Run it after any change to the word lists:
//
//     stet run --release slow/every_pan.stet
import parallel
import /site/src/deal { Deal, PanNumber, last_number }
import /site/src/heap
import /site/src/lexicon { Lexicon }
import /site/src/pan { Pan }
import /site/src/rival { Rival }

fn is_playable(number: PanNumber, lexicon: Lexicon) -> Bool {
  deal = Deal.numbered(number, lexicon)
  stones = heap.arrange(Pan(deal))
  Set.of(stones.map(stone => stone.word.text)).size == 200
    and Rival.all.all(rival => rival.play(deal, lexicon).assay().gravel < deal.gravel.size)
}

fn main() -> u8 {
  lexicon = Lexicon.built_in()
  numbers = List.filled_by(last_number, i => i + 1)
  playable = parallel.map(numbers, number => is_playable(number, lexicon)).count(it => it)
  Console.print("{playable} of {last_number} pans are playable")
  if playable == last_number { 0 } else { 1 }
}
