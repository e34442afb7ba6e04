// Deals every numbered pan, and checks that it's the one that was first published. Shared links and
// saved games hold only a number, so a number that came to deal other words would spoil them.
// It also checks that each hint is the one that was published, unless that was crude.
import fnv
import parallel
import /site/src/crude { is_crude }
import /site/src/deal { Deal, PanNumber }
import /site/src/lexicon { Lexicon }

// Each is a hash of the words of 1,111 pans in a row. If one no longer matches, mend the code or
// the word list, and not the hash.
const published: List<u64> = [
  0x99e4790fe76f8070, 0xad1dc3bdcee33d86, 0xd56f82df864b3ca4,
  0x4cd908a381617306, 0x1546b36da33de7e3, 0xc0919453d75542c9,
  0xfe5d41898640070d, 0xbf4eccdcaea058e8, 0xff78eb83324702ef,
]

const pans_per_hash = 1111

// A published hint was the shortest other word that would do, and the first of those by spelling.
fn check_hints(number: PanNumber, deal: Deal, lexicon: Lexicon) {
  safe = lexicon.original
    .filter(word => not deal.gold.any(nugget => word.washes(nugget)))
    .sorted_by(word => word.text.size)
  for stone in deal.gravel {
    first = safe.first_where(word => word.washes(stone.word) and word != stone.word)
      else panic("on pan {number}, nothing washes {stone.word.text}")
    if is_crude(stone.remedy.text) or (stone.remedy != first and not is_crude(first.text)) {
      panic("on pan {number}, the hint for {stone.word.text} is {stone.remedy.text}")
    }
  }
}

fn words_of(number: PanNumber, lexicon: Lexicon, listed: Set<Text>) -> Text {
  deal = Deal.numbered(number, lexicon)
  texts = deal.gold.map(word => word.text) + deal.gravel.map(stone => stone.word.text)
  if Set.of(texts).size != 200 or not texts.all(text => listed.has(text)) {
    panic("pan {number} doesn't have 200 different listed words")
  }

  check_hints(number, deal, lexicon)
  texts.join(" ")
}

fn main() -> u8 {
  lexicon = Lexicon.built_in()
  listed = Set.of(lexicon.words.map(word => word.text))
  var is_unchanged = true
  for i, expected in published {
    (first, last) = (i * pans_per_hash + 1, (i + 1) * pans_per_hash)
    numbers = List.filled_by(pans_per_hash, n => first + n)
    hash = fnv.hash_64(parallel.map(numbers, n => words_of(n, lexicon, listed)).join("\n"))
    if hash != expected {
      Log.line("pans {first} to {last} have changed: their hash is now 0x{hash.hex(16)}")
      is_unchanged = false
    }
  }

  if is_unchanged { 0 } else { 1 }
}
