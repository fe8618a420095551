import ./samples { alice, alphabet }

fn mistake_count(puzzle: Puzzle) -> Int {
  Set.of(puzzle.tree.manuscripts.flat_map(manuscript => manuscript.mistakes)).size
}

// Only this module can build a Puzzle, so sheet.tests borrows this.
pub fn with_seed(puzzle: Puzzle, seed: Int) -> Puzzle { Puzzle { ..puzzle, seed } }

fn surviving_letters(puzzle: Puzzle) -> Text {
  puzzle.survivors().map(at => "{puzzle.letters[at]}").join("")
}

test "each level has its copies, its mistakes and its lost copy" (level: Level, seed: u32) {
  puzzle = make(alice, level, seed, :prose)
  lost = puzzle.tree.manuscripts.count(manuscript => manuscript.is_lost)
  expected: (Text, Int, Int) = match level {
    :easy => ("ABCD", 4, 0)
    :medium => ("ABCDEF", 8, 0)
    :hard => ("ABCDEF", 10, 1)
    :expert => ("ABCDEFGH", 14, 1)
  }

  expect (surviving_letters(puzzle), mistake_count(puzzle), lost) == expected
}

test "a tree is neither too plain nor too large, and each scribe slips once or twice" (
  level: Level,
  seed: u32,
) {
  tree = make(alice, level, seed, :prose).tree.manuscripts
  var generations: List<Int> = [0], childless = 0
  for at in 1..tree.size {
    generations.push(generations[tree[at].parent] + 1)
    if tree.all(other => other.parent != at) { childless += 1 }
    expect tree[at].mistakes.size - tree[tree[at].parent].mistakes.size is 1 | 2
  }

  expect generations.max() is some(2..=4)
  expect childless is 2..=4
}

test "the shortest passage works with any seed, and one word less with none" (
  level: Level,
  seed: u32,
) {
  words = List.filled_by(2 * level.copies - 1, at => "w{at}")
  expect mistake_count(make(words.join(" "), level, seed, :prose)) == level.copies
  expect make(words[1..].join(" "), level, seed, :prose) fails :too_short(_)
}

test "verse needs no more words than prose, even with each on its own line" (
  level: Level,
  seed: u32,
) {
  words = List.filled_by(2 * level.copies - 1, at => "w{at}")
  between = each(" ", "\n", "\n\n")
  expect mistake_count(make(words.join(between), level, seed, :verse)) == level.copies
  expect make(words[1..].join(between), level, seed, :verse) fails :too_short(_)
}

expect make(alice, :easy, 1, :verse).label() == "easy · verse · seed 1"

expect make("", :easy, 1, :prose) fails :too_short(0)
expect make("la ".repeat(50), :easy, 1, :prose) fails :too_short(0)

test "a passage that repeats a phrase still makes a puzzle" {
  _ = make("row your boat ".repeat(each(6, 20)), each(Level.all), each(0..5), :prose)
}

test "a passage that has a doubled word still makes a puzzle" {
  _ = make("{each("Row, row, row.", "She had had enough.")} {alice}", each(Level.all), 0, :prose)
}

test "a passage in which no drop could be traced is too repetitive" {
  // Only a "di" can go wrong. But "la di la la di" without its first "di" could instead have lost
  // its second, with a repeat, a swap and a drop moving the first one along.
  refrain = "la la di ".repeat(10) + "la la"
  expect make(refrain, each(Level.all), each(0..3), :prose) fails :too_repetitive
}

test "mistakes that are apart but look like others aren't legible" {
  // "a b c a b c" loses its first b and its last a and c. "a c b" could also be "a b c" swapped.
  var tree = Stemma.new()
  tree.add_copy(original, [1, 3, 5].map(at => Mistake { kind: :drop, at }))
  expect not is_legible(passage.split("a b c a b c"), tree)
  expect is_legible(passage.split("a b c d e f"), tree)
}

test "the oldest copy is as likely to have one letter as another" {
  var times = Map<Char, Int>()
  for seed in 0..400 { times.increment(make(alice, :easy, seed, :prose).letters[1]) }
  expect times.size == 4 and times.all((_, count) => 70 <= count <= 130)
}

test "of any two scraps, the older is as likely to have the earlier letter as the later" {
  level = each(Level.all)
  var times = Map<(Size, Size), Int>(), times_in_order = Map<(Size, Size), Int>()
  for seed in 0..300 {
    survivors = make(alphabet, level, seed, :prose).survivors()
    for place, first in survivors {
      for second in survivors[place + 1..] {
        pair = (min(first, second), max(first, second))
        times.increment(pair)
        if first < second { times_in_order.increment(pair) }
      }
    }
  }

  expect times.size == level.copies * (level.copies - 1) / 2
  for pair, count in times {
    expect 35 <= 100 * (times_in_order.get(pair) else 0) / count <= 65
  }
}

// A mistake in a word that appears just once can't be explained in any other way.
fn repeats_a_word_that_could_go_wrong(words: [Word]) -> Bool {
  for at, word in words {
    could_go_wrong = word.is_one_word() and placement.is_distinct(words, at)
    if could_go_wrong and words.count(other => other.id == word.id) > 1 { return true }
  }

  false
}

expect make("c a a c a a c a a c a a c a a c a", :medium, 0, :prose) fails :too_repetitive

test "any text makes a puzzle or is refused" (parts: List<Text>, level: Level, seed: Int) {
  text = parts.join(" ")
  puzzle = make(text, level, seed, :prose) catch refusal {
    match refusal {
      :too_short(room) => expect room < level.copies
      :too_repetitive => expect repeats_a_word_that_could_go_wrong(passage.split(text))
    }

    return
  }

  expect mistake_count(puzzle) >= level.copies
}
