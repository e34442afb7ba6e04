// A pan in play. It stores only its deal and its swirls, so what's left and what that's worth
// always follow from them.
import ./assay { Assay }
import ./deal { Deal }
import ./lexicon { Lexicon }
import ./word { Word }

pub const swirls_allowed = 5

pub type Refusal = finished | not_listed

pub type Pan { pub readonly deal: Deal, pub readonly swirls: List<Word> }
  claim @swirls.size <= 5

pub fn Pan.new(take deal: Deal) -> Pan {
  claim result.deal == deal and result.swirls.is_empty()

  Pan { deal, swirls: [] }
}

// Saved swirls may have been edited by hand, so any that the rules refuse are left out.
pub fn Pan.replayed(deal: Deal, texts: [Text], lexicon: Lexicon) -> Pan {
  claim result.deal == deal
  claim every swirl in result.swirls { lexicon.words.any(word => word.text == swirl.text) }

  var pan = Pan(deal)
  for text in texts {
    pan.swirl(text, lexicon) catch _ { continue }
  }

  pan
}

pub fn Pan.is_finished(self) -> Bool { @swirls.size == swirls_allowed }

pub fn Pan.swirl(edit self, text: Str, lexicon: Lexicon) {
  claim succeeds == (old @swirls.size < 5 and lexicon.words.any(word => word.text == text))
  claim if fails { identical(self, old self) }
  claim if succeeds {
    @deal == old @deal
      and @swirls.size == old @swirls.size + 1
      and @swirls[..old @swirls.size] == old @swirls
      and @swirls[old @swirls.size].text == text
  }

  if @is_finished() { fail Refusal.finished }
  @swirls.push(lexicon.find(text) else fail Refusal.not_listed)
}

// This is asked of gold and gravel alike, and isn't told which it has.
pub fn Pan.keeps(self, word: Word) -> Bool {
  claim result == every swirl in @swirls { swirl.shared_with(word) < 3 }

  not @swirls.any(swirl => swirl.washes(word))
}

pub fn Pan.gold(self) -> List<Word> {
  claim result == @deal.gold.filter(word => every swirl in @swirls { swirl.shared_with(word) < 3 })

  @deal.gold.filter(word => @keeps(word))
}

pub fn Pan.gravel(self) -> List<Word> {
  claim result == @deal.gravel
    .map(stone => stone.word)
    .filter(word => every swirl in @swirls { swirl.shared_with(word) < 3 })

  @deal.gravel.map(stone => stone.word).filter(word => @keeps(word))
}

pub fn Pan.assay(self) -> Assay {
  claim result.nuggets == @gold().size and result.gravel == @gravel().size

  Assay { nuggets: @gold().size, gravel: @gravel().size }
}

// The pan as it was after its first `count` swirls.
pub fn Pan.after(self, count: Size) -> Pan {
  claim result.deal == @deal and result.swirls == @swirls[..min(count, @swirls.size)]

  Pan { deal: @deal, swirls: @swirls[..min(count, @swirls.size)] }
}

// What a swirl takes out of a pan.
pub data Washed { gravel: Size, gold: List<Word> }

pub fn Pan.washed_by(self, swirl: Word) -> Washed {
  Washed {
    gravel: @gravel().count(word => swirl.washes(word)),
    gold: @gold().filter(word => swirl.washes(word)),
  }
}

// Each swirl so far, with what it took out.
pub fn Pan.history(self) -> List<(Word, Washed)> {
  List.filled_by(@swirls.size, turn => (@swirls[turn], @after(turn).washed_by(@swirls[turn])))
}
