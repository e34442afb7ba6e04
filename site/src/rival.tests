import random
import ./helpers { simple_deal, simple_lexicon, would_wash }
import ./word { alphabet }

fn swirl_texts(pan: Pan) -> List<Text> { pan.swirls.map(swirl => swirl.text) }

test "a rival takes the biggest safe bite that they have a word for" {
  expect swirl_texts(Rival.pete.play(simple_deal(), simple_lexicon()))[..4]
    == ["lump", "kids", "golf", "spa"]
  expect swirl_texts(Rival.ida.play(simple_deal(), simple_lexicon()))[..3]
    == ["dumplings", "golf", "spa"]
}

test "no word that a rival knows would have washed more than the one that they swirled" {
  set_time_limit(120s)
  lexicon = Lexicon.built_in()
  deal = Deal.numbered(4096, lexicon)
  safe = lexicon.original
    .map(word => word.text)
    .filter(text => not deal.gold.any(nugget => would_wash(text, nugget.text)))
  (rival, longest) = each((Rival.pete, 5), (Rival.sal, 7), (Rival.ida, 18))
  var left = deal.gravel.map(stone => stone.word.text)
  for swirl in swirl_texts(rival.play(deal, lexicon)) {
    hauls = safe
      .filter(text => text.size <= longest)
      .map(text => left.count(word => would_wash(text, word)))
    expect hauls.max() == left.count(word => would_wash(swirl, word))
    left.retain(word => not would_wash(swirl, word))
  }
}

test "a rival keeps the gold, and is weighed on just what their swirls leave" {
  lexicon = Lexicon.built_in()
  for number in [1, 8, 9999] {
    deal = Deal.numbered(number, lexicon)
    var gravel_to_beat = 197
    for rival in Rival.all {
      pan = rival.play(deal, lexicon)
      swirls = swirl_texts(pan)
      left = deal.gravel.count(stone => not swirls.any(swirl => would_wash(swirl, stone.word.text)))
      expect pan.assay().gravel == left and pan.assay().nuggets == 3
      expect swirls.all(swirl => swirl.size <= rival.longest_word)
      expect left < gravel_to_beat
      gravel_to_beat = left
    }
  }
}

// Made-up words are the likeliest to do harm: a short one sorts ahead of the hints, and a long one
// beats the rivals' swirls.
test "whatever words are added, the deal, its hints and the rivals' swirls stay as they were" {
  set_time_limit(120s)
  number = each(8, 949, 9999)
  texts = Lexicon.built_in().original.map(word => word.text)
  var rng = random.new(number)
  letters = alphabet.bytes.map(letter => "{Char(letter)}")
  added = List.filled_by(5000, i => rng.sample(letters, 3 + i % 10).join(""))
  (before, after) = (Lexicon(texts), Lexicon(texts, added: added))
  deal = Deal.numbered(number, before)
  expect after.words.size == before.words.size + 5000 and Deal.numbered(number, after) == deal
  for rival in Rival.all { expect rival.play(deal, after) == rival.play(deal, before) }
}
