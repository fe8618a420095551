fn texts(text: Str) -> List<Text> { split(text).map(word => word.text) }

test "words keep their capitals and punctuation" {
  expect texts("  Tyger,\r\nburning\u{a0}bright!\t") == ["Tyger,", "burning", "bright!"]
  expect texts(" \n").is_empty()
}

test "a no-break space parts words, unless it has a digit on each side" {
  space = each("\u{a0}", "\u{202f}")
  (before, after) = each(("1", "a"), ("a", "1"), ("1,", "2"), ("1", "%"), ("1", "½"))
  expect texts("{space}{before}{space}{after}{space}") == [before, after]
  expect texts("1{space}{each(" ", "\n", "\u{a0}", "\u{202f}")}2") == ["1", "2"]
}

test "any other space parts two numbers" {
  expect texts("25{each(" ", "\t", "\u{2007}", "\u{2009}")}000") == ["25", "000"]
}

test "what can't be seen isn't a word" {
  expect texts("\u{feff}one \u{200b} two") == ["one", "two"]
}

test "a mark that forces the direction of several words isn't kept" {
  expect texts("to \u{202e}get very \u{202c} tired") == ["to", "get", "very", "tired"]
  expect texts("אל \u{2066}New York\u{2069} בספינה") == ["אל", "New", "York", "בספינה"]
}

// Returns each word with its stanza and its line.
fn places(text: Str) -> Text {
  split(text).map(word => "{word.text}{word.stanza}.{word.line}").join(" ")
}

test "a line ends at LF, CRLF or a lone CR" {
  expect places("a b{each("\n", "\r\n", "\r", " \n\t")}c") == "a1.1 b1.1 c1.2"
}

test "other whitespace only parts words" {
  space = each("\t", "\u{b}", "\u{c}", "\u{85}", "\u{a0}", "\u{2028}", "\u{2029}")
  expect places("a{space}b{space}{space}c") == "a1.1 b1.1 c1.1"
}

test "any run of blank lines parts two stanzas, and those at the ends count for nothing" {
  blank = each("\n\n", "\r\r", "\n\r", "\r\r\n", "\r\n\r\n \t\r\n\r\n", "\n\u{200b}\n")
  expect places("\u{feff}{blank}a\nb{blank}c{blank}") == "a1.1 b1.2 c2.3"
}

test "a direction mark between a CR and an LF is a blank line, though it isn't kept" {
  expect places("a\r\u{202c}\nb") == "a1.1 b2.2"
}

expect split("so so, it's").map(word => word.has_punctuation()) == [false, true, true]
