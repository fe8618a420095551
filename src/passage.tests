import random { Rng }
import ./placement
import ./puzzle

fn texts(text: Str) -> List<Text> { split(text).map(word => word.text) }

test "words keep their capitals and punctuation" {
  expect texts("  Tyger,\r\nburning\u{a0}bright!\t") == ["Tyger,", "burning", "bright!"]
  expect texts(" \n").is_empty()
}

test "a no-break space parts words, unless it has a digit on each side" {
  space = each("\u{a0}", "\u{202f}")
  (before, after) = each(("1", "a"), ("a", "1"), ("1,", "2"), ("1", "%"), ("1", "½"))
  expect texts("{space}{before}{space}{after}{space}") == [before, after]
  expect texts("1{space}{each(" ", "\n", "\u{a0}", "\u{202f}")}2") == ["1", "2"]
}

test "any other space parts two numbers" {
  expect texts("25{each(" ", "\t", "\u{2007}", "\u{2009}")}000") == ["25", "000"]
}

test "what can't be seen isn't a word" {
  expect texts("\u{feff}one \u{200b} two") == ["one", "two"]
}

test "a mark that forces the direction of several words isn't kept" {
  expect texts("to \u{202e}get very \u{202c} tired") == ["to", "get", "very", "tired"]
  expect texts("אל \u{2066}New York\u{2069} בספינה") == ["אל", "New", "York", "בספינה"]
}

// Returns each word with its stanza and its line.
fn places(text: Str) -> Text {
  split(text).map(word => "{word.text}{word.stanza}.{word.line}").join(" ")
}

test "a line ends at LF, CRLF or a lone CR" {
  expect places("a b{each("\n", "\r\n", "\r", " \n\t")}c") == "a1.1 b1.1 c1.2"
}

test "other whitespace only parts words" {
  space = each("\t", "\u{b}", "\u{c}", "\u{85}", "\u{a0}", "\u{2028}", "\u{2029}")
  expect places("a{space}b{space}{space}c") == "a1.1 b1.1 c1.1"
}

test "any run of blank lines parts two stanzas, and those at the ends count for nothing" {
  blank = each("\n\n", "\r\r", "\n\r", "\r\r\n", "\r\n\r\n \t\r\n\r\n", "\n\u{200b}\n")
  expect places("\u{feff}{blank}a\nb{blank}c{blank}") == "a1.1 b1.2 c2.3"
}

test "a direction mark between a CR and an LF is a blank line, though it isn't kept" {
  expect places("a\r\u{202c}\nb") == "a1.1 b2.2"
}

expect split("so so, it's").map(word => word.has_punctuation()) == [false, true, true]

// Expects that `held` stays whole, and that scribes leave it alone, wherever it stands.
fn expect_no_mistake_on(held: Str, edit rng: Rng) {
  for letter in ["w", "و"] {
    var words = List.filled_by(9, at => "{letter}{at}")
    place = rng.between(0, words.size)
    words.insert(place, held)
    made = puzzle.make(words.join(" "), :easy, rng.below(1000), rng.sample(Form.all, 1)[0])
    expect made.words.map(word => word.text) == words
    expect not made.tree.all_mistakes().any(mistake => mistake.covers(place))
  }

  expect placement.capacity(split(held)) == 0
}

// Returns the characters that can be seen, in a general category such as "Nd".
fn chars_in(category: Str) -> List<Char> {
  var chars = List<Char>()
  for range in (unicode.category_ranges(category) else panic("it's a category")).chunks(2) {
    for code in range[0]..=range[1] { chars.push(Char.of(u32(code)) else continue) }
  }

  chars.filter(c => not unicode.is_default_ignorable(c))
}

// These are Arabic's and N'Ko's, and the old forms of Arabic's vowels, with a tatweel or without.
const tatweels = "\u{640}\u{883}\u{885}\u{7fa}\u{fc5e}\u{fc63}\u{fcf2}\u{fcf4}\u{fe70}\u{fe7f}"

test "no mistake falls on anything without a letter or a digit" (seed: u32) {
  var rng = random.new(seed)
  for kind in [chars_in("M"), chars_in("P"), chars_in("S"), tatweels.char_list()] {
    marks = rng.sample(kind, rng.between(1, 2)).map(c => "{c}").join("")
    expect_no_mistake_on(marks, edit rng)
  }
}

test "a mistake can fall on any letter or digit, whatever marks it has" {
  word = each("a", "7", "٧", "و", "ʼ", "字", "e\u{301}", "ب\u{640}", "و\u{6da}", "कि")
  expect placement.capacity(split(word)) == 1
}

test "a number with no-break spaces stays whole, and no mistake falls on it" (seed: u32) {
  var rng = random.new(seed)
  digits = rng.sample([chars_in("Nd"), "0123456789".char_list()], 1)[0]
  var number = "{rng.sample(["", "$", "(", "No."], 1)[0]}{rng.sample(digits, 1)[0]}"
  for digit in rng.sample(digits, rng.between(1, 3)) {
    number.add("{rng.sample(["\u{a0}", "\u{202f}"], 1)[0]}{digit}00")
  }

  expect_no_mistake_on(number + rng.sample(["", ",", "%", "th"], 1)[0], edit rng)
}

// Returns up to two characters that are neither letters nor digits.
fn some_marks(edit rng: Rng) -> Text {
  rng.sample(["“", "!", ",", "—", "-", "\u{301}", "\u{640}"], rng.between(0, 2)).join("")
}

test "no mistake falls on words that a dash joins" (seed: u32) {
  var rng = random.new(seed), joined = some_marks(edit rng)
  for at, letter in rng.sample(
    [chars_in("Ll"), chars_in("Lu"), chars_in("Nd")],
    rng.between(2, 3),
  ) {
    if at > 0 {
      joined += rng.sample(["—", "--", "---"], 1)[0] + some_marks(edit rng)
    }

    joined += "{rng.sample(letter, 1)[0]}{some_marks(edit rng)}"
  }

  expect_no_mistake_on(joined, edit rng)
}

test "a hyphen or an en dash makes one word, and so does a dash at its start or end" {
  word = each("well-known", "up-to-date", "1914–1918", "—Frog", "Frog--”", "—a-b—", "و—\u{640}")
  expect placement.capacity(split(word)) == 1
}
