test "a finished pan of another deal doesn't show the rival's swirls" {
  lexicon = Lexicon.built_in()
  five_swirls = List<Text>.filled(5, "noon")
  (eight, nine) = (Deal.numbered(8, lexicon), Deal.numbered(9, lexicon))
  opponent = Opponent(:sal, eight, lexicon)
  expect opponent.shown_to(Pan.replayed(nine, five_swirls, lexicon)) is none
  expect opponent.shown_to(Pan.replayed(eight, five_swirls[..4], lexicon)) is none
  expect opponent.shown_to(Pan.replayed(eight, five_swirls, lexicon))
    == Rival.sal.play(eight, lexicon)
}
