// Deals every numbered pan and has each rival play it. The proofs say what's true of a deal that's
// made, and this shows that one always is, and that the rivals swirl as they did when the game was
// published. Run it after any change to dealing or to the rivals:
//
//     stet run --release slow/every_pan.stet
import fnv
import parallel
import /site/src/deal { Deal, PanNumber, last_number }
import /site/src/heap
import /site/src/lexicon { Lexicon }
import /site/src/pan { Pan }
import /site/src/rival { Rival }

// If this no longer matches, mend the code or the word list, and not the hash.
const published_swirls: u64 = 0xc0ceaf799b5e7354

// The rivals' swirls, or none if the pan can't be played.
fn swirls_of(number: PanNumber, lexicon: Lexicon) -> Text? {
  deal = Deal.numbered(number, lexicon)
  stones = heap.arrange(Pan(deal))
  pans = Rival.all.map(rival => rival.play(deal, lexicon))
  if Set.of(stones.map(stone => stone.word.text)).size != 200 { return none }
  if pans.any(pan => pan.assay().gravel == deal.gravel.size) { return none }
  pans.map(pan => pan.swirls.map(swirl => swirl.text).join(" ")).join(",")
}

fn main() -> u8 {
  lexicon = Lexicon.built_in()
  numbers = List.filled_by(last_number, i => i + 1)
  played = parallel.map(numbers, number => swirls_of(number, lexicon)).filter_map(it => it)
  Console.print("{played.size} of {last_number} pans are playable")
  if fnv.hash_64(played.join("\n")) != published_swirls {
    Log.line("the rivals' swirls have changed")
    return 1
  }

  if played.size == last_number { 0 } else { 1 }
}
