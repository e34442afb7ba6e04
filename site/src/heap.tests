import ./stone
import ./deal { Deal }
import ./lexicon { Lexicon }
import ./rival { Rival }

fn overlap(a: Stone, b: Stone) -> Bool {
  (a.x - b.x).abs() < (a.width() + b.width()) / 2.0
    and (a.y - b.y).abs() < (a.height() + b.height()) / 2.0
}

fn expect_tidy(pan: Pan) {
  stones = arrange(pan)
  for (mineral, words) in [(stone.Mineral.gold, pan.gold()), (stone.Mineral.gravel, pan.gravel())] {
    expect stones.filter(it => it.mineral == mineral).map(it => it.word.text).sorted()
      == words.map(word => word.text).sorted()
  }

  for i, it in stones {
    far_corner = (it.x.abs() + it.width() / 2.0).hypot(it.y.abs() + it.height() / 2.0)
    expect far_corner <= floor_radius and it.size >= 18.0
    expect not stones[..i].any(other => overlap(it, other))
  }
}

test "every word that's left lies inside the pan, clear of the others" {
  lexicon = Lexicon.built_in()
  for number in 1..=10 {
    played = Rival.ida.play(Deal.numbered(number, lexicon), lexicon)
    for swirls in 0..=5 { expect_tidy(played.after(swirls)) }
  }
}

test "a pan that has lost its gold is laid out too" {
  lexicon = Lexicon.built_in()
  var pan = Pan(Deal.numbered(8, lexicon))
  for nugget in copy pan.deal.gold {
    pan.swirl(nugget.text, lexicon)
    expect_tidy(pan)
  }

  expect pan.gold().is_empty()
}
