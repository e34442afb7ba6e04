// Has each rival play every tenth pan, and checks that they swirl as they did when the game was
// published. Logbooks and shared results hold their scores. slow/every_pan.stet tries every pan.
import fnv
import parallel
import /site/src/deal { Deal, PanNumber }
import /site/src/lexicon { Lexicon }
import /site/src/rival { Rival }

// If this no longer matches, mend the code or the word list, and not the hash.
const published: u64 = 0x1e52122b7d2a39f7

fn swirls_of(number: PanNumber, lexicon: Lexicon) -> Text {
  deal = Deal.numbered(number, lexicon)
  pans = Rival.all.map(rival => rival.play(deal, lexicon))
  pans.map(pan => pan.swirls.map(swirl => swirl.text).join(" ")).join(",")
}

fn main() -> u8 {
  lexicon = Lexicon.built_in()
  numbers = List.filled_by(1000, i => 10 * i + 8)
  played = parallel.map(numbers, number => swirls_of(number, lexicon))
  if fnv.hash_64(played.join("\n")) == published { return 0 }
  Log.line("the rivals' swirls have changed")
  1
}
