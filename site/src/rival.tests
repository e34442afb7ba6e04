import ./helpers { simple_deal, simple_lexicon, would_wash }

fn swirl_texts(pan: Pan) -> List<Text> { pan.swirls.map(swirl => swirl.text) }

test "a rival takes the biggest safe bite that they have a word for" {
  expect swirl_texts(Rival.pete.play(simple_deal(), simple_lexicon()))[..4]
    == ["lump", "kids", "golf", "spa"]
  expect swirl_texts(Rival.ida.play(simple_deal(), simple_lexicon()))[..3]
    == ["dumplings", "golf", "spa"]
}

test "no word that a rival knows would have washed more than the one that they swirled" {
  set_time_limit(120s)
  lexicon = Lexicon.built_in()
  deal = Deal.numbered(4096, lexicon)
  safe = lexicon.words
    .map(word => word.text)
    .filter(text => not deal.gold.any(nugget => would_wash(text, nugget.text)))
  (rival, longest) = each((Rival.pete, 5), (Rival.sal, 7), (Rival.ida, 18))
  var left = deal.gravel.map(stone => stone.word.text)
  for swirl in swirl_texts(rival.play(deal, lexicon)) {
    hauls = safe
      .filter(text => text.size <= longest)
      .map(text => left.count(word => would_wash(text, word)))
    expect hauls.max() == left.count(word => would_wash(swirl, word))
    left.retain(word => not would_wash(swirl, word))
  }
}

test "a rival keeps the gold, and is weighed on just what their swirls leave" {
  lexicon = Lexicon.built_in()
  for number in [1, 8, 9999] {
    deal = Deal.numbered(number, lexicon)
    var gravel_to_beat = 197
    for rival in Rival.all {
      pan = rival.play(deal, lexicon)
      swirls = swirl_texts(pan)
      left = deal.gravel.count(stone => not swirls.any(swirl => would_wash(swirl, stone.word.text)))
      expect pan.assay().gravel == left and pan.assay().nuggets == 3
      expect swirls.all(swirl => swirl.size <= rival.longest_word)
      expect left < gravel_to_beat
      gravel_to_beat = left
    }
  }
}
