test "a passage holds a mistake in every other distinct word" {
  expect capacity([]) == 0
  expect capacity(passage.split("a b c d e f")) == 3
  expect capacity(passage.split("a b c d e f g")) == 4
  expect capacity(passage.split("no no no no — never")) == 1
}

test "a word with a twin nearby can't go wrong, and nor can a dash" {
  words = passage.split("Day by day — we had had our day")
  expect usable_positions(words).map(at => words[at].text) == ["by", "we", "our", "day"]
}

test "with room to spare, the kinds take turns and keep off punctuation" (seed: u32) {
  words = passage.split("a b, c d e f. g h i j; k l m n, o p q r. s t u v, w x y z.")
  var rng = random.new(seed)
  mistakes = choose(words, 6, edit rng, :prose)
  expect Kind.all.map(kind => mistakes.count(mistake => mistake.kind == kind)) == [2, 2, 2]
  for mistake in mistakes {
    expect words[mistake.at..mistake.end()].all(word => word.text.size == 1)
  }
}

// In each of these, a browser prints the last two words just the same if they're swapped.
test "a word that runs against the passage isn't swapped, though others are" {
  words = passage.split(
    each(
      "one two three four five six seven eight תהלים 23",
      "אחת שתיים שלוש ארבע חמש שש שבע שמונה Windows 95",
    )
  )

  var swapped = Set<Size>()
  for seed in 0..100 {
    var rng = random.new(seed)
    for mistake in choose(words, 3, edit rng, :prose) {
      if mistake.kind is :swap { swapped.add(mistake.at) }
    }
  }

  expect swapped.keys().sorted() == [0, 1, 2, 3, 4, 5, 6]
}

// Without the second word, a browser joins its neighbors up, and prints them the other way around.
test "the word that keeps a foreign word from another, or from a number, isn't dropped" {
  words = passage.split(
    each("Windows או Linux אחת שתיים שלוש ארבע חמש שש", "תהלים chapter 23 one two three four five")
  )

  for seed in 0..100 {
    var rng = random.new(seed)
    expect not choose(words, 3, edit rng, :prose).has(Mistake { kind: :drop, at: 1 })
  }
}

type Letter = Int where 0 <= it <= 9
type Letters = List<Letter> where it.size <= 40

test "any passage can be filled to its capacity" (letters: Letters, seed: u32) {
  words = passage.split(letters.map(letter => "{letter}").join(" "))
  var rng = random.new(seed)
  mistakes = choose(words, capacity(words), edit rng, :prose).sorted_by(mistake => mistake.at)
  expect mistakes.size == capacity(words)
  for index, mistake in mistakes {
    if index > 0 { expect mistakes[index - 1].end() < mistake.at }
    for at in mistake.at..mistake.end() {
      expect words[at].is_one_word() and is_distinct(words, at)
    }
  }
}

test "in verse, two words are swapped only if they're on one line" {
  (form, expected) = each((Form.prose, "a b c d e f g h"), (Form.verse, "a b e g h"))
  words = passage.split("a b c\nd\ne f\n\ng h i")
  var swapped = Set<Size>()
  for seed in 0..100 {
    var rng = random.new(seed)
    for mistake in choose(words, 3, edit rng, form) {
      if mistake.kind is :swap { swapped.add(mistake.at) }
    }
  }

  expect swapped.keys().sorted().map(at => words[at].text).join(" ") == expected
}
