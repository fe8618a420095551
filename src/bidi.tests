test "a passage runs the way that most of its words do" {
  expect is_right_to_left(passage.split("בראשית ברא (Genesis)"))
  expect not is_right_to_left(passage.split("בראשית is the first word"))
}

test "a passage in an ancient script, or with many numbers, can run from right to left" {
  // These are Imperial Aramaic, Phoenician and Hebrew.
  expect is_right_to_left(passage.split(each("𐡌𐡋𐡊 𐡔𐡋𐡌 𐡁𐡉𐡕", "𐤌𐤋𐤊 𐤔𐤋𐤌 𐤁𐤉𐤕", "1 אלף — 2 בית —")))
}

test "a title runs the way that a passage of its words would" (parts: List<Text>) {
  title = parts.join(each(" ", "\r\n", " א ", " \u{61c} "))
  expect is_title_right_to_left(title) == is_right_to_left(passage.split(title))
}

// Returns the row that has the passage's words at these positions, with its marks made visible.
fn written(text: Str, positions: [Size], form: Form = :prose) -> Text {
  words = place(passage.split(text), form).words
  row(positions.map(at => words[at])).join(" ").replace("\u{61c}", "A").replace("\u{200f}", "R")
}

test "a number with signs keeps the context that it was typed in" {
  number = each("1914-1918", "70%", "$5", "(۷۰٪)", "2+2", "5°ب", "1,٥", "5\u{301}%")
  expect written("و {number} ب", [1, 2]) == "A{number} ب"
  expect written("و {number} ب", [1, 1, 0]) == "A{number} {number} و"
  expect written("و — {number} ب", [1, 2]) == "— A{number}"
  expect written("{number} و ب", [1, 0]) == "و R{number}"
  expect written("و א {number} ب", [0, 2]) == "و R{number}"
}

test "what a scribe brings next to a flag is kept apart from it" {
  expect written("א 🇮🇱 ב 78 ג", [0, 1, 3, 4]) == "א 🇮🇱 R78 ג"
  expect written("و Ⓐ ب 🇺🇸 ت", [1, 3, 2]) == "Ⓐ A🇺🇸 ب"
  expect written("78 א🇮🇱 ב", [1, 0]) == "א🇮🇱 R78"
  expect written("א 🇮🇱 ב ג 78", [1, 3, 4]) == "🇮🇱 ג 78"
  expect written("א 🇮🇱 78 ב", [1, 2, 3]) == "🇮🇱 78 ב"
}

test "a line of verse starts afresh, and one of prose doesn't" {
  expect written("و ب\n70% ت", [2, 3], :verse) == "70% ت"
  expect written("و ب\n70% ت", [1, 2], :verse) == "ب R70%"
  expect written("و ب\n70% ت", [2, 3], :prose) == "A70% ت"
}

test "a word that would look the same anywhere gets no mark" {
  word = each("1948،", "3.5", "12:30", "1914–1918", "-5", "٧٠٪", "١٩١٤-١٩١٨", "ب70%", "25\u{a0}000")
  expect written("و {word} ب", [1, 2]) == "{word} ب"
}

test "nor does one that's still in its context, or that follows a left-to-right word" {
  expect written("و ب 70% ت", [0, 2]) == "و 70%"
  expect written("א 70% ב", [1, 2]) == "70% ב"
  expect written("و Windows 70% ب ت", [2, 3]) == "70% ب"
  expect written("the و 70% of it", [2, 3]) == "70% of"
}
