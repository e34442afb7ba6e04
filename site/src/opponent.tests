import ./helpers { plain_best_word }

test "a finished pan of another deal doesn't show the rival's swirls" {
  lexicon = Lexicon.built_in()
  five_swirls = List<Text>.filled(5, "noon")
  (eight, nine) = (Deal.numbered(8, lexicon), Deal.numbered(9, lexicon))
  opponent = Opponent(:sal, eight, lexicon)
  expect opponent.shown_to(Pan.replayed(nine, five_swirls, lexicon)) is none
  expect opponent.shown_to(Pan.replayed(eight, five_swirls[..4], lexicon)) is none
  expect opponent.shown_to(Pan.replayed(eight, five_swirls, lexicon))
    == Rival.sal.play(eight, lexicon)
}

fn tip_after(number: Int, swirls: [Text], lexicon: Lexicon) -> Text {
  pan = Pan.replayed(Deal.numbered(number, lexicon), swirls, lexicon)
  tip = tip_for(pan, lexicon) else return "none"
  "{tip.word.text} {tip.gravel}"
}

test "tips on pans 8 and 9 match those that were worked out apart from the game" {
  set_time_limit(120s)
  lexicon = Lexicon.built_in()
  expect tip_after(8, [], lexicon) == "reproductions 136"
  expect tip_after(8, ["reproductions"], lexicon) == "milkshakes 27"
  expect tip_after(8, ["reproductions", "milkshakes"], lexicon) == "wrappings 10"
  expect tip_after(8, ["regularly"], lexicon) == "thermodynamics 107"
  expect tip_after(8, ["regularly", "clutch"], lexicon) == "none"

  // Ida swirls "prohibited" (102) and "milkshake" (30).
  expect tip_after(9, [], lexicon) == "soundbite 98"
  expect tip_after(8, ["introduces"], lexicon) == "milkshakes 30"
}

// Following a rival is what makes their next word the likeliest to be the best.
test "a tip is the best word that no rival swirls, even for a player in a rival's tracks" {
  set_time_limit(120s)
  (number, followed) = each((949, Rival.ida), (101, Rival.sal), (9999, Rival.pete))
  lexicon = Lexicon.built_in()
  deal = Deal.numbered(number, lexicon)
  theirs = [Rival.pete, Rival.sal, Rival.ida].flat_map(rival => rival.play(deal, lexicon).swirls)
  for turn in 0..5 {
    pan = followed.play(deal, lexicon).after(turn)
    expect tip_for(pan, lexicon).map(tip => (tip.word.text, Int(tip.gravel)))
      == plain_best_word(pan, lexicon, theirs.map(word => word.text))
  }
}
