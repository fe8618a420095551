fn copied(mistakes: [Mistake]) -> Text {
  words = ["a", "b", "c", "d", "e", "f"]
  transcribe(mistakes, 0, words.size).map(position => words[position]).join(" ")
}

test "each kind of mistake" {
  expect copied([]) == "a b c d e f"
  expect copied([Mistake { kind: :drop, at: 0 }]) == "b c d e f"
  expect copied([Mistake { kind: :repeat, at: 5 }]) == "a b c d e f f"
  expect copied([Mistake { kind: :swap, at: 4 }]) == "a b c d f e"
}

test "an earlier mistake doesn't move a later one" {
  expect copied([
    Mistake { kind: :repeat, at: 5 },
    Mistake { kind: :drop, at: 0 },
    Mistake { kind: :swap, at: 2 },
  ]) == "b d c e f f"
}

test "mistakes are clear of each other only with a word between them" {
  at = each(0..7)
  swapped = Mistake { kind: :swap, at: 2 }
  dropped = Mistake { kind: :drop, at }
  expect swapped.is_clear_of(dropped) == (at is 0 | 5 | 6)
  expect dropped.is_clear_of(swapped) == (at is 0 | 5 | 6)
}
