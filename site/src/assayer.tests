import random
import ./deal { Deal }
import ./helpers { plain_best_word, simple_deal }

// The best of `words` for the simple deal, whose gravel is "plum", "skid", "fog" and "shape".
fn best_of(words: [Text], swirls: [Text] = [], passed_over: [Text] = []) -> Text {
  lexicon = Lexicon(swirls, added: words)
  pan = Pan.replayed(simple_deal(), swirls, lexicon)
  best = best_word(pan, lexicon, passed_over.map(text => Word(text))) else return "none"
  "{best.word.text} {best.gravel}"
}

expect best_of(["kids", "lump", "golf"]) == "lump 100"
expect best_of(["lump", "kids"], passed_over: ["lump"]) == "kids 60"

// Ties go to the shorter, and then by the alphabet.
expect best_of(["clumps", "plum", "lump"]) == "lump 100"

// "lumber" washes "ruby", which only matters while that's in the pan.
expect best_of(["lumber", "kids"]) == "kids 60"
expect best_of(["lumber", "kids"], swirls: ["bury"]) == "lumber 100"

// A crude word is passed over, however well it would do.
expect best_of(["shag", "spas"]) == "spas 7"
expect best_of(["shag"]) == "none"

// There's no gold left, nothing that washes anything, or no word at all.
expect best_of(["lump"], swirls: ["earth", "icon", "bury"]) == "none"
expect best_of(["noon"], swirls: ["lump"]) == "none"
expect best_of([]) == "none"

test "the best word is the one that a plain search finds, as a pan is played at random" {
  set_time_limit(120s)
  number = each(101, 949, 9999)
  lexicon = Lexicon.built_in()
  var pan = Pan(Deal.numbered(number, lexicon)), rng = random.new(number)
  for _ in 0..5 {
    found = best_word(pan, lexicon).map(best => (best.word.text, Int(best.gravel)))
    expect found == plain_best_word(pan, lexicon, [])
    pan.swirl((rng.choice(lexicon.words) else panic("there are words")).text, lexicon)
  }
}

fn finding_on(swirl: Text, words: [Text]) -> Finding {
  judge(Word(swirl), Pan(simple_deal()), Lexicon(words + [swirl]))
}

// A swirl needn't be the best word itself, and a crude one may even beat it.
expect finding_on("clumps", ["lump"]) == :best
expect finding_on("pricks", ["spa"]) == :best

// "lumber" washes more than "kids" does, but loses "ruby".
expect finding_on("lumber", ["kids"]) == :instead(Advice { word: Word("kids"), gravel: 60 })
expect finding_on("lumber", ["noon"]) == :nothing_to_gain
