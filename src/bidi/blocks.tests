// Returns the passage with "_" for each word that has to stay in place.
fn steady_words(text: Str) -> Text {
  words = passage.split(text)
  is_steady = are_steady(words)
  List.filled_by(words.size, at => if is_steady[at] { words[at].text } else { "_" }).join(" ")
}

test "a foreign word holds the numbers after it in place, and the next word too" {
  expect steady_words("it opens at 1 תהלים 23 — chapter 2 of the book")
    == "it opens at 1 _ _ _ _ 2 of the book"
  expect steady_words("יש מחשב Windows 95 בכל חדר") == "יש מחשב _ _ _ חדר"
  expect steady_words("on pages ١ and ٢ of it") == "on pages _ _ _ _ it"
  expect steady_words("في سنة ١٩٤٨ أو 1949 فقط") == "في سنة ١٩٤٨ أو 1949 فقط"
}

test "the key can't quote a number whose signs are drawn with a foreign word" {
  expect steady_words("the sign says ٧٠٪ خصم on it") == "the sign _ _ _ _ it"
  expect steady_words("a loan of قرض $5bn was made") == "a loan of _ _ _ made"
  expect steady_words("יש לי כאן iPhone8+ Pro חדש מאוד") == "יש לי _ _ _ _ מאוד"
  expect steady_words("יש לי כאן Ⓐ8+ 🇮🇱חדש מאוד") == "יש לי _ _ _ מאוד"
}

test "it can quote one whose signs don't depend on that" {
  expect steady_words("the sign says ٧٠٪ on it") == "the sign says _ _ it"
  expect steady_words("the sign says ٧٠٪ — on it") == "the sign says _ _ _ it"
  expect steady_words("the sign says ۷۰٪ تخفیف on it") == "the sign says _ _ _ it"
  expect steady_words("see the תהלים 23rd psalm here") == "see the _ _ psalm here"
  expect steady_words("יש לי כאן COVID-19, Delta חדש מאוד") == "יש לי כאן _ _ _ מאוד"
}

test "a flag holds words in place only if it was typed in a block with one" {
  expect steady_words("חג 🇮🇱 78 שמח לכולם") == "חג _ _ _ לכולם"
  expect steady_words("חג שמח🇮🇱 🇺🇸 לכולם היום") == "חג _ _ _ היום"
  for passage in ["חג 🇮🇱 בן 78 (שמח)", "חג 🇮🇱 🇺🇸 שמח", "78 🇮🇱 חג", "حج Ⓐ ٧٨ حج", "a 🇮🇱 78 b"] {
    expect steady_words(passage) == passage
  }
}

test "a letter that has no direction doesn't end a block" {
  expect steady_words("see תהלים ʹ chapter 23 now") == "see _ _ _ 23 now"
}

test "brackets are held in place only in a passage that runs both ways" {
  // A second "ch)" would pair with the first bracket, and split the block that it's in.
  expect steady_words("cb تت 23 (تج 25. (cg ch) ci and so on") == "cb _ _ _ _ _ _ ci and so on"
  expect steady_words("one (two three) four") == "one (two three) four"
}

test "a mark that stands for a foreign letter holds words in place as one does" {
  expect steady_words("the years\u{200f} 1914 1918 were long") == "the _ _ _ _ long"
  expect steady_words("כל השנים\u{200e} 1914 1918 היו ארוכות") == "כל _ _ _ _ ארוכות"
}
