import ./helpers { would_wash }

fn texts(deal: Deal) -> List<Text> {
  deal.gold.map(word => word.text) + deal.gravel.map(stone => stone.word.text)
}

test "a pan has 200 different listed words, and each gray one has a safe remedy" {
  lexicon = Lexicon.built_in()
  listed = Set.of(lexicon.words.map(word => word.text))
  for number in [1, 2, 8, 60, 777, 4096, 9999] {
    deal = Deal.numbered(number, lexicon)
    expect Set.of(texts(deal)).size == 200
    expect texts(deal).all(text => listed.has(text))
    for stone in deal.gravel {
      expect listed.has(stone.remedy.text) and would_wash(stone.remedy.text, stone.word.text)
      expect not deal.gold.any(nugget => would_wash(stone.remedy.text, nugget.text))
    }
  }
}

test "a number always deals the same pan, and the next number another" {
  lexicon = Lexicon.built_in()
  expect Deal.numbered(8, lexicon) == Deal.numbered(8, lexicon)
  expect Deal.numbered(8, lexicon).gold != Deal.numbered(9, lexicon).gold
}

test another_number {
  8, 0       => 9
  8, 9997    => 7
  9999, 0    => 1
  9999, 9997 => 9998
}

test "a word that can't be washed without the gold is passed over" {
  gold = [Word("heart"), Word("coin"), Word("ruby")]
  stuck = [Word("earth"), Word("icon"), Word("noon"), Word("ruby")]
  lexicon = Lexicon(["hearty", "icons", "noon", "lumps"])
  deal = Deal.from_candidates(gold, stuck + List.filled(197, Word("plum")), lexicon)
    else panic("there are enough candidates")
  expect deal.gravel.all(stone => stone.word.text == "plum" and stone.remedy.text == "lumps")
  expect Deal.from_candidates(gold, stuck + List.filled(196, Word("plum")), lexicon) is none
}

test "every golden word is listed, and can be washed away like any other" {
  lexicon = Lexicon.built_in()
  for text in gold_words.words() {
    expect lexicon.find(text) is not none and would_wash(text, text)
  }
}
