fn texts(text: Str) -> List<Text> { split(text).map(word => word.text) }

test "words keep their capitals and punctuation" {
  expect texts("  Tyger,\r\nburning\u{a0}bright!\t") == ["Tyger,", "burning", "bright!"]
  expect texts(" \n").is_empty()
}

test "a no-break space parts words, unless it has a digit on each side" {
  space = each("\u{a0}", "\u{202f}")
  (before, after) = each(("1", "a"), ("a", "1"), ("1,", "2"), ("1", "%"), ("1", "½"))
  expect texts("{space}{before}{space}{after}{space}") == [before, after]
  expect texts("1{space}{each(" ", "\n", "\u{a0}", "\u{202f}")}2") == ["1", "2"]
}

test "any other space parts two numbers" {
  expect texts("25{each(" ", "\t", "\u{2007}", "\u{2009}")}000") == ["25", "000"]
}

test "what can't be seen isn't a word" {
  expect texts("\u{feff}one \u{200b} two") == ["one", "two"]
}

// Returns each word with its stanza and its line.
fn places(text: Str) -> Text {
  split(text).map(word => "{word.text}{word.stanza}.{word.line}").join(" ")
}

test "a line ends at LF, CRLF or a lone CR" {
  expect places("a b{each("\n", "\r\n", "\r", " \n\t")}c") == "a1.1 b1.1 c1.2"
}

test "other whitespace only parts words" {
  space = each("\t", "\u{b}", "\u{c}", "\u{85}", "\u{a0}", "\u{2028}", "\u{2029}")
  expect places("a{space}b{space}{space}c") == "a1.1 b1.1 c1.1"
}

test "any run of blank lines parts two stanzas, and those at the ends count for nothing" {
  blank = each("\n\n", "\r\r", "\n\r", "\r\r\n", "\r\n\r\n \t\r\n\r\n", "\n\u{200b}\n")
  expect places("\u{feff}{blank}a\nb{blank}c{blank}") == "a1.1 b1.2 c2.3"
}

test "a direction mark between a CR and an LF is a blank line, though it isn't kept" {
  expect places("a\r\u{202c}\nb") == "a1.1 b2.2"
}

expect split("so so, it's").map(word => word.has_punctuation()) == [false, true, true]

test "a passage runs the way that most of its words do" {
  expect is_right_to_left(split("בראשית ברא (Genesis)"))
  expect not is_right_to_left(split("בראשית is the first word"))
}

fn steady_words(text: Str) -> Text {
  words = split(text)
  is_steady = are_steady(words)
  List.filled_by(words.size, at => if is_steady[at] { words[at].text } else { "_" }).join(" ")
}

test "a foreign word holds the numbers after it in place, and the next word too" {
  expect steady_words("it opens at 1 תהלים 23 — chapter 2 of the book")
    == "it opens at 1 _ _ _ _ 2 of the book"
  expect steady_words("יש מחשב Windows 95 בכל חדר") == "יש מחשב _ _ _ חדר"
  expect steady_words("on pages ١ and ٢ of it") == "on pages _ _ _ _ it"
  expect steady_words("في سنة ١٩٤٨ أو 1949 فقط") == "في سنة ١٩٤٨ أو 1949 فقط"
}

test "the key can't quote a number whose signs are drawn with a foreign word" {
  expect steady_words("the sign says ٧٠٪ خصم on it") == "the sign _ _ _ _ it"
  expect steady_words("a loan of قرض $5bn was made") == "a loan of _ _ _ made"
  expect steady_words("יש לי כאן iPhone8+ Pro חדש מאוד") == "יש לי _ _ _ _ מאוד"
  expect steady_words("יש לי כאן Ⓐ8+ 🇮🇱חדש מאוד") == "יש לי _ _ _ מאוד"
}

test "it can quote one whose signs don't depend on that" {
  expect steady_words("the sign says ٧٠٪ on it") == "the sign says _ _ it"
  expect steady_words("the sign says ٧٠٪ — on it") == "the sign says _ _ _ it"
  expect steady_words("the sign says ۷۰٪ تخفیف on it") == "the sign says _ _ _ it"
  expect steady_words("see the תהלים 23rd psalm here") == "see the _ _ psalm here"
  expect steady_words("יש לי כאן COVID-19, Delta חדש מאוד") == "יש לי כאן _ _ _ מאוד"
}

test "a flag holds words in place only if it was typed in a block with one" {
  expect steady_words("חג 🇮🇱 78 שמח לכולם") == "חג _ _ _ לכולם"
  expect steady_words("חג שמח🇮🇱 🇺🇸 לכולם היום") == "חג _ _ _ היום"
  for passage in ["חג 🇮🇱 בן 78 (שמח)", "חג 🇮🇱 🇺🇸 שמח", "78 🇮🇱 חג", "حج Ⓐ ٧٨ حج", "a 🇮🇱 78 b"] {
    expect steady_words(passage) == passage
  }
}

test "a letter that has no direction doesn't end a block" {
  expect steady_words("see תהלים ʹ chapter 23 now") == "see _ _ _ 23 now"
}

test "brackets are held in place only in a passage that runs both ways" {
  // A second "ch)" would pair with the first bracket, and split the block that it's in.
  expect steady_words("cb تت 23 (تج 25. (cg ch) ci and so on") == "cb _ _ _ _ _ _ ci and so on"
  expect steady_words("one (two three) four") == "one (two three) four"
}

test "a passage in an ancient script, or with many numbers, can run from right to left" {
  // These are Imperial Aramaic, Phoenician and Hebrew.
  expect is_right_to_left(split(each("𐡌𐡋𐡊 𐡔𐡋𐡌 𐡁𐡉𐡕", "𐤌𐤋𐤊 𐤔𐤋𐤌 𐤁𐤉𐤕", "1 אלף — 2 בית —")))
}

test "a mark that forces the direction of several words isn't kept" {
  expect texts("to \u{202e}get very \u{202c} tired") == ["to", "get", "very", "tired"]
  expect texts("אל \u{2066}New York\u{2069} בספינה") == ["אל", "New", "York", "בספינה"]
}

test "a mark that stands for a foreign letter holds words in place as one does" {
  expect steady_words("the years\u{200f} 1914 1918 were long") == "the _ _ _ _ long"
  expect steady_words("כל השנים\u{200e} 1914 1918 היו ארוכות") == "כל _ _ _ _ ארוכות"
}
