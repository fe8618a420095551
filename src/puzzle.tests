import unicode
import ./scraps
import ./sheet
import ./svg { Paper }

const alice: Str = embed "../passages/alice.txt"

fn mistake_count(puzzle: Puzzle) -> Int {
  Set.of(puzzle.tree.manuscripts.flat_map(manuscript => manuscript.mistakes)).size
}

fn surviving_letters(puzzle: Puzzle) -> Text {
  puzzle.survivors().map(at => "{puzzle.letters[at]}").join("")
}

test "each level has its copies, its mistakes and its lost copy" (level: Level, seed: u32) {
  puzzle = make(alice, level, seed)
  lost = puzzle.tree.manuscripts.count(manuscript => manuscript.is_lost)
  expected: (Text, Int, Int) = match level {
    :easy => ("ABCD", 4, 0)
    :medium => ("ABCDEF", 8, 0)
    :hard => ("ABCDEF", 10, 1)
    :expert => ("ABCDEFGH", 14, 1)
  }

  expect (surviving_letters(puzzle), mistake_count(puzzle), lost) == expected
}

test "a tree is neither too plain nor too large, and each scribe slips once or twice" (
  level: Level,
  seed: u32,
) {
  tree = make(alice, level, seed).tree.manuscripts
  var generations: List<Int> = [0], childless = 0
  for at in 1..tree.size {
    generations.push(generations[tree[at].parent] + 1)
    if tree.all(other => other.parent != at) { childless += 1 }
    expect tree[at].mistakes.size - tree[tree[at].parent].mistakes.size is 1 | 2
  }

  expect generations.max() is some(2..=4)
  expect childless is 2..=4
}

test "the shortest passage works with any seed, and one word less with none" (
  level: Level,
  seed: u32,
) {
  words = List.filled_by(2 * level.copies - 1, at => "w{at}")
  expect mistake_count(make(words.join(" "), level, seed)) == level.copies
  expect make(words[1..].join(" "), level, seed) fails :too_short(_)
}

test "verse needs no more words than prose, even with each on its own line" (
  level: Level,
  seed: u32,
) {
  words = List.filled_by(2 * level.copies - 1, at => "w{at}")
  between = each(" ", "\n", "\n\n")
  expect mistake_count(make(words.join(between), level, seed, :verse)) == level.copies
  expect make(words[1..].join(between), level, seed, :verse) fails :too_short(_)
}

expect make(alice, :easy, 1, :verse).label() == "easy · verse · seed 1"

expect make("", :easy, 1) fails :too_short(0)
expect make("la ".repeat(50), :easy, 1) fails :too_short(0)

test "a passage that repeats a phrase still makes a puzzle" {
  _ = make("row your boat ".repeat(each(6, 20)), each(Level.all), each(0..5))
}

test "a passage that has a doubled word still makes a puzzle" {
  _ = make("{each("Row, row, row.", "She had had enough.")} {alice}", each(Level.all), 0)
}

test "a passage in which no drop could be traced is too repetitive" {
  // Only a "di" can go wrong. But "la di la la di" without its first "di" could instead have lost
  // its second, with a repeat, a swap and a drop moving the first one along.
  refrain = "la la di ".repeat(10) + "la la"
  expect make(refrain, each(Level.all), each(0..3)) fails :too_repetitive
}

test "mistakes that are apart but look like others aren't legible" {
  // "a b c a b c" loses its first b and its last a and c. "a c b" could also be "a b c" swapped.
  var tree = Stemma.new()
  tree.add_copy(original, [1, 3, 5].map(at => Mistake { kind: :drop, at }))
  expect not is_legible(passage.split("a b c a b c"), tree)
  expect is_legible(passage.split("a b c d e f"), tree)
}

// The letters in each group look alike, as capitals or as small letters, and are from different
// scripts. The first is Latin.
const alike =
  "aаα bвβ cс dԁ eеε fϝ hнη iіι jјϳ kкκ mмμ nν oоο pрρ qԛ sѕ tтτ vѵ wԝ xхχ yуυ zζ ëё ïїϊ óό"

test "no mistake falls within two words of a lookalike" (seed: u32) {
  groups = alike.words().map(group => group.char_list())
  var rng = random.new(seed)
  for group in groups {
    // Two words, one or two apart, differ just in the script of one letter, and maybe in its case.
    pair = rng.sample(group, 2).map(c => if rng.chance(0.5) { unicode.upper_char(c) } else { c })
    (first, gap) = (rng.between(0, 9), rng.between(1, 2))
    var words = List.filled_by(12, at => "{at}")
    words[first] = "{pair[0]}1"
    words[first + gap] = "{pair[1]}1"
    for mistake in make(words.join(" "), :easy, seed).tree.all_mistakes() {
      expect not mistake.covers(first) and not mistake.covers(first + gap)
    }
  }
}

test "the oldest copy is as likely to have one letter as another" {
  var times = Map<Char, Int>()
  for seed in 0..400 { times.increment(make(alice, :easy, seed).letters[1]) }
  expect times.size == 4 and times.all((_, count) => 70 <= count <= 130)
}

const alphabet = "a b c d e f g h i j k l m n o p q r s t u v w x y z"

test "of any two scraps, the older is as likely to have the earlier letter as the later" {
  level = each(Level.all)
  var times = Map<(Size, Size), Int>(), times_in_order = Map<(Size, Size), Int>()
  for seed in 0..300 {
    survivors = make(alphabet, level, seed).survivors()
    for place, first in survivors {
      for second in survivors[place + 1..] {
        pair = (min(first, second), max(first, second))
        times.increment(pair)
        if first < second { times_in_order.increment(pair) }
      }
    }
  }

  expect times.size == level.copies * (level.copies - 1) / 2
  for pair, count in times {
    expect 35 <= 100 * (times_in_order.get(pair) else 0) / count <= 65
  }
}

// The passage is all Greek and nothing else on a sheet is, so this takes out just the texts.
fn without_texts(pages: [Text]) -> Text {
  var rest = ""
  for c in pages.join("").chars {
    if c is not ' ' | 'α'..='ω' { rest.push_char(c) }
  }

  rest
}

test "sheets for different trees differ only in their texts" {
  (level, paper) = (each(Level.all), each(Paper.all))
  letters = "αβγδεζηθ".char_list()
  greek = List.filled_by(40, at => "{letters[at / 8]}{letters[at % 8]}").join(" ")

  // The seed is printed, and chooses the wear, so each tree is shown under the same one.
  var by_height = Map<Int, Text>(), shapes = Set<List<Size>>()
  for seed in 0..20 {
    puzzle = Puzzle { ..make(greek, level, seed), seed: 0 }
    shapes.add(puzzle.tree.manuscripts.map(manuscript => manuscript.parent))
    rest = without_texts(sheet.pages(puzzle, "", paper))
    expect by_height.get_or_insert(scraps.break_lines(puzzle).size, rest) == rest
  }

  // Only sheets with as many lines can be compared, so check that most of them were.
  expect shapes.size >= 10 and by_height.size <= 2
}

test "sheets in verse for different trees differ only in their texts" {
  level = each(Level.all)
  letters = "αβγδεζηθ".char_list()
  words = List.filled_by(40, at => "{letters[at / 8]}{letters[at % 8]}")
  lines = words.chunks(4).map(line => line.join(" "))
  poem = lines.chunks(3).map(stanza => stanza.join("\n")).join("\n\n")
  var rests = Set<Text>()
  for seed in 0..20 {
    puzzle = Puzzle { ..make(poem, level, seed, :verse), seed: 0 }
    rests.add(without_texts(sheet.pages(puzzle, "", :a4)))
  }

  expect rests.size == 1
}

// A mistake in a word that appears just once can't be explained in any other way.
fn repeats_a_word_that_could_go_wrong(words: [Word]) -> Bool {
  for at, word in words {
    could_go_wrong = word.is_one_word() and placement.is_distinct(words, at)
    if could_go_wrong and words.count(other => other.id == word.id) > 1 { return true }
  }

  false
}

expect make("c a a c a a c a a c a a c a a c a", :medium, 0) fails :too_repetitive

test "any text makes a puzzle or is refused" (parts: List<Text>, level: Level, seed: Int) {
  text = parts.join(" ")
  puzzle = make(text, level, seed) catch refusal {
    match refusal {
      :too_short(room) => expect room < level.copies
      :too_repetitive => expect repeats_a_word_that_could_go_wrong(passage.split(text))
    }

    return
  }

  expect mistake_count(puzzle) >= level.copies
}

// Expects that `held` stays whole, and that scribes leave it alone, wherever it stands.
fn expect_no_mistake_on(held: Str, edit rng: Rng) {
  for letter in ["w", "و"] {
    var words = List.filled_by(9, at => "{letter}{at}")
    place = rng.between(0, words.size)
    words.insert(place, held)
    made = make(words.join(" "), :easy, rng.below(1000), rng.sample(Form.all, 1)[0])
    expect made.words.map(word => word.text) == words
    expect not made.tree.all_mistakes().any(mistake => mistake.covers(place))
  }

  expect placement.capacity(passage.split(held)) == 0
}

// Returns the characters that can be seen, in a general category such as "Nd".
fn chars_in(category: Str) -> List<Char> {
  var chars = List<Char>()
  for range in (unicode.category_ranges(category) else panic("it's a category")).chunks(2) {
    for code in range[0]..=range[1] { chars.push(Char.of(u32(code)) else continue) }
  }

  chars.filter(c => not unicode.is_default_ignorable(c))
}

// These are Arabic's and N'Ko's, and the old forms of Arabic's vowels, with a tatweel or without.
const tatweels = "\u{640}\u{883}\u{885}\u{7fa}\u{fc5e}\u{fc63}\u{fcf2}\u{fcf4}\u{fe70}\u{fe7f}"

test "no mistake falls on anything without a letter or a digit" (seed: u32) {
  var rng = random.new(seed)
  for kind in [chars_in("M"), chars_in("P"), chars_in("S"), tatweels.char_list()] {
    marks = rng.sample(kind, rng.between(1, 2)).map(c => "{c}").join("")
    expect_no_mistake_on(marks, edit rng)
  }
}

test "a mistake can fall on any letter or digit, whatever marks it has" {
  word = each("a", "7", "٧", "و", "ʼ", "字", "e\u{301}", "ب\u{640}", "و\u{6da}", "कि")
  expect placement.capacity(passage.split(word)) == 1
}

test "a number with no-break spaces stays whole, and no mistake falls on it" (seed: u32) {
  var rng = random.new(seed)
  digits = rng.sample([chars_in("Nd"), "0123456789".char_list()], 1)[0]
  var number = "{rng.sample(["", "$", "(", "No."], 1)[0]}{rng.sample(digits, 1)[0]}"
  for digit in rng.sample(digits, rng.between(1, 3)) {
    number.add("{rng.sample(["\u{a0}", "\u{202f}"], 1)[0]}{digit}00")
  }

  expect_no_mistake_on(number + rng.sample(["", ",", "%", "th"], 1)[0], edit rng)
}

// Returns up to two characters that are neither letters nor digits.
fn some_marks(edit rng: Rng) -> Text {
  rng.sample(["“", "!", ",", "—", "-", "\u{301}", "\u{640}"], rng.between(0, 2)).join("")
}

test "no mistake falls on words that a dash joins" (seed: u32) {
  var rng = random.new(seed), joined = some_marks(edit rng)
  for at, letter in rng.sample(
    [chars_in("Ll"), chars_in("Lu"), chars_in("Nd")],
    rng.between(2, 3),
  ) {
    if at > 0 {
      joined += rng.sample(["—", "--", "---"], 1)[0] + some_marks(edit rng)
    }

    joined += "{rng.sample(letter, 1)[0]}{some_marks(edit rng)}"
  }

  expect_no_mistake_on(joined, edit rng)
}

test "a hyphen or an en dash makes one word, and so does a dash at its start or end" {
  word = each("well-known", "up-to-date", "1914–1918", "—Frog", "Frog--”", "—a-b—", "و—\u{640}")
  expect placement.capacity(passage.split(word)) == 1
}
