// Decides which words a reader would call the same. They're those that have the same spelling here.
import unicode

// Only such a passage can have lookalikes. In English, "µg" and "mg" are plainly different words.
pub fn mixes_alphabets(text: Str) -> Bool {
  scripts = Set.of(text.char_list().map(unicode.script))
  scripts.count(script => script is :latin | :greek | :cyrillic) > 1
}

// Returns the word without its capitals, its punctuation or anything invisible. In a passage that
// mixes alphabets, it's spelled with Latin letters wherever those look the same.
pub fn of(word: Str, is_mixed: Bool) -> Text {
  var letters = ""
  for c in unicode.nfkc(word).chars {
    if keeps(c) { letters.push_char(c) }
  }

  // Turkish pairs I with ı and İ with i, and we don't know the language, so all four are the same.
  key = unicode.name_key(letters.replace("İ", "i").replace("ı", "i"))
  if not is_mixed { return key }

  // Accents are parted from their letters, so that Cyrillic "ё" is Latin "ë".
  var latinized = ""
  for c in unicode.nfd(key).chars { latinized.push_char(latin_lookalike(c) else c) }
  latinized
}

// Whether this is part of a word's spelling. An accent is, since "café" isn't "cafe", though it
// can't make a word by itself.
pub fn keeps(c: Char) -> Bool {
  is_accent = unicode.category(c) is :nonspacing_mark | :spacing_mark
  (unicode.is_letter(c) or unicode.is_digit(c) or is_accent) and not unicode.is_default_ignorable(c)
}

// Each Cyrillic or Greek letter here looks like the Latin one, as a capital or as a small letter.
// A row has at most one from each script, so that no two letters of a script become the same.
table latin_lookalike(small_letter: Char) -> Char? {
  'а' or 'α' => 'a'
  'в' or 'β' => 'b'
  'с'        => 'c'
  'ԁ'        => 'd'
  'е' or 'ε' => 'e'
  'ϝ'        => 'f'
  'н' or 'η' => 'h'
  'і' or 'ι' => 'i'
  'ј' or 'ϳ' => 'j'
  'к' or 'κ' => 'k'
  'м' or 'μ' => 'm'
  'ν'        => 'n'
  'о' or 'ο' => 'o'
  'р' or 'ρ' => 'p'
  'ԛ'        => 'q'
  'ѕ'        => 's'
  'т' or 'τ' => 't'
  'ѵ'        => 'v'
  'ԝ'        => 'w'
  'х' or 'χ' => 'x'
  'у' or 'υ' => 'y'
  'ζ'        => 'z'
  else       => none
}
