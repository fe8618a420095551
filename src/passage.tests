fn texts(text: Str) -> List<Text> { split(text).map(word => word.text) }
fn ids(text: Str) -> List<Int> { split(text).map(word => word.id) }

fn distinct_words(text: Str) -> List<Text> {
  words = split(text)
  var found = List<Text>()
  for at, word in words {
    if is_distinct(words, at) { found.push(word.text) }
  }

  found
}

test "words keep their capitals and punctuation" {
  expect texts("  Tyger,\r\nburning\u{a0}bright!\t") == ["Tyger,", "burning", "bright!"]
  expect texts(" \n").is_empty()
}

test "what can't be seen isn't a word" {
  expect texts("\u{feff}one \u{200b} two") == ["one", "two"]
}

test "words that read the same share an id" {
  expect ids("The cat, “the” CAT cats") == [0, 1, 0, 1, 2]
  expect ids("caf\u{e9} cafe\u{301} cafe \u{fb01}n fin") == [0, 0, 1, 2, 2]
}

test "a word with a twin nearby isn't distinct, and nor is a dash" {
  expect distinct_words("Day by day — we had had our day") == ["by", "we", "our", "day"]
}

expect split("so so, it's").map(word => word.has_punctuation()) == [false, true, true]

test "a passage runs the way that most of its words do" {
  expect is_right_to_left(split("בראשית ברא (Genesis)"))
  expect not is_right_to_left(split("בראשית is the first word"))
}
