// A pan in play. It stores only its deal and its swirls, so what's left and what that's worth
// always follow from them.
import ./assay { Assay }
import ./deal { Deal }
import ./lexicon { Lexicon }
import ./word { Word }

pub const swirls_allowed = 5

pub type Refusal = finished | not_listed

pub type Pan { pub readonly deal: Deal, pub readonly swirls: List<Word> }
  claim @swirls.size <= 5

pub fn Pan.new(take deal: Deal) -> Pan {
  claim result.deal == deal and result.swirls.is_empty()

  Pan { deal, swirls: [] }
}

// Saved swirls may have been edited by hand, so any that the rules refuse are left out.
pub fn Pan.replayed(deal: Deal, texts: [Text], lexicon: Lexicon) -> Pan {
  claim result.deal == deal
  claim every swirl in result.swirls { lexicon.words.any(word => word.text == swirl.text) }

  // Its swirls are the first five that are listed, in the order that they were saved.
  spec listed = texts.filter(text => lexicon.words.any(word => word.text == text))
  claim result.swirls.map(swirl => swirl.text) == listed[..min(listed.size, 5)]

  var pan = Pan(deal)
  for text in texts {
    pan.swirl(text, lexicon) catch _ { continue }
  }

  pan
}

pub fn Pan.is_finished(self) -> Bool { @swirls.size == swirls_allowed }

pub fn Pan.swirl(edit self, text: Str, lexicon: Lexicon) {
  claim succeeds == (old @swirls.size < 5 and lexicon.words.any(word => word.text == text))
  claim if fails { identical(self, old self) }
  claim if succeeds {
    @deal == old @deal
      and @swirls.size == old @swirls.size + 1
      and @swirls[..old @swirls.size] == old @swirls
      and @swirls[old @swirls.size].text == text
  }

  if @is_finished() { fail Refusal.finished }
  @swirls.push(lexicon.find(text) else fail Refusal.not_listed)
}

// This is asked of gold and gravel alike, and isn't told which it has.
pub fn Pan.keeps(self, word: Word) -> Bool {
  claim result == every swirl in @swirls { swirl.shared_with(word) < 3 }

  not @swirls.any(swirl => swirl.washes(word))
}

pub fn Pan.gold(self) -> List<Word> {
  claim result == @deal.gold.filter(word => every swirl in @swirls { swirl.shared_with(word) < 3 })

  @deal.gold.filter(word => @keeps(word))
}

pub fn Pan.gravel(self) -> List<Word> {
  claim result == @deal.gravel
    .map(stone => stone.word)
    .filter(word => every swirl in @swirls { swirl.shared_with(word) < 3 })

  @deal.gravel.map(stone => stone.word).filter(word => @keeps(word))
}

pub fn Pan.assay(self) -> Assay {
  claim result.nuggets == @gold().size and result.gravel == @gravel().size

  Assay { nuggets: @gold().size, gravel: @gravel().size }
}

// The pan as it was after its first `count` swirls.
pub fn Pan.after(self, count: Size) -> Pan {
  claim result.deal == @deal and result.swirls == @swirls[..min(count, @swirls.size)]

  Pan { deal: @deal, swirls: @swirls[..min(count, @swirls.size)] }
}

// What a swirl takes out of a pan.
pub data Washed { gravel: Size, gold: List<Word> }

pub fn Pan.washed_by(self, swirl: Word) -> Washed {
  claim result.gravel == @gravel().count(word => swirl.shared_with(word) >= 3)
  claim result.gold == @gold().filter(word => swirl.shared_with(word) >= 3)

  Washed {
    gravel: @gravel().count(word => swirl.washes(word)),
    gold: @gold().filter(word => swirl.washes(word)),
  }
}

// A forecast never misleads: the swirl then takes that much gravel, and just the nuggets it names.
pub proof fn forecast_comes_true(before: Pan, swirl: Word, after: Pan) {
  require after.deal == before.deal, after.swirls == before.swirls + [swirl]

  spec forecast = before.washed_by(swirl)
  claim after.gravel().size == before.gravel().size - forecast.gravel
  claim after.gold().size == before.gold().size - forecast.gold.size
  claim every nugget in before.gold() { after.keeps(nugget) == not forecast.gold.has(nugget) }

  kept_words_go_or_stay(before.deal.gold, before, swirl, after)
  kept_words_go_or_stay(before.deal.gravel.map(stone => stone.word), before, swirl, after)
}

proof fn kept_words_go_or_stay(words: [Word], before: Pan, swirl: Word, after: Pan) {
  require after.swirls == before.swirls + [swirl]

  spec kept = words.filter(word => before.keeps(word))
  claim words.filter(word => after.keeps(word)).size
    == kept.size - kept.count(word => swirl.washes(word))

  if words.size > 0 {
    kept_words_go_or_stay(words[..words.size - 1], before, swirl, after)
  }
}

// Each swirl so far, with what it took out.
pub fn Pan.history(self) -> List<(Word, Washed)> {
  claim result.map(line => line.0) == @swirls
  claim every turn, line in result {
    line.1.gravel == @after(turn).gravel().size - @after(turn + 1).gravel().size
      and line.1.gold.size == @after(turn).gold().size - @after(turn + 1).gold().size
  }

  claim every turn, line in result {
    every nugget in @after(turn).gold() {
      line.1.gold.has(nugget) == not @after(turn + 1).keeps(nugget)
    }
  }

  List.filled_by(@swirls.size, turn => {
    proof forecast_comes_true(@after(turn), @swirls[turn], @after(turn + 1))
    (@swirls[turn], @after(turn).washed_by(@swirls[turn]))
  })
}
