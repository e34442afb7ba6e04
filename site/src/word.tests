fn shared(a: Str, b: Str) -> Int { Word(a).shared_with(Word(b)) }

test "three shared letters wash a word away, and two don't" {
  expect Word("stream").washes(Word("mast"))
  expect Word("stream").washes(Word("crabs"))
  expect not Word("stream").washes(Word("crab"))
}

test "a letter counts once, however often either word has it" {
  expect shared("banana", "cabana") == 3
  expect shared("banana", "manna") == 2
  expect not Word("noon").washes(Word("noon"))
}

test "both ends of the alphabet count" {
  expect shared("zebra", "jazz") == 2
  expect shared("", "jazz") == 0
}
