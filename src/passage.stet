// The passage that the librarian enters, as a row of words.
import unicode
import ./spelling

pub data Word {
  text: Text,   // As it was entered, with its capitals and punctuation.
  id: Int,      // Words that a reader would call the same, such as "The" and "the,", share an id.
  line: Int,    // The line that it was typed on, from 1. Blank lines aren't counted.
  stanza: Int,  // From 1. Any run of blank lines parts two stanzas.
}

// Verse keeps the lines and stanzas that were typed, and prose runs them together.
pub type Form = prose | verse

// Whether the word at this position has to go on a new line, even if there's room for it.
pub fn follows_line_end(words: [Word], at: Size, form: Form) -> Bool {
  form is :verse and at > 0 and words[at - 1].line != words[at].line
}

// Splits `text` at whitespace, but not inside a number.
pub fn split(text: Str) -> List<Word> {
  // The proofs about a puzzle compare ids, so they'd miss a twin that had an id of its own.
  claim every a in result {
    every b in result { a.text != b.text or a.id == b.id }
  }

  claim are_numbered(result)

  is_mixed = spelling.mixes_alphabets(text)
  var ids = Map<Text, Int>(), words = List<Word>(), line = 0, stanza = 0, is_in_stanza = false
  for typed in typed_lines(text.trim_prefix("\u{feff}")) {
    invariant (words.last()?.line else 0) == line

    visible = visible_words(typed)
    if not visible.is_empty() {
      line += 1
      if not is_in_stanza { stanza += 1 }
    }

    is_in_stanza = not visible.is_empty()
    for done, word in visible {
      invariant every earlier in words {
        ids.get(spelling.of(earlier.text, is_mixed)) == earlier.id
      }

      invariant are_numbered(words)
      invariant (words.last()?.line else 0)
        == if done == 0 and is_in_stanza { line - 1 } else { line }
      invariant done == 0 or words.last()?.stanza == stanza

      next_id = ids.size
      id = ids.get_or_insert(spelling.of(word, is_mixed), next_id)
      words.push(Word { text: word, id, line, stanza })
    }
  }

  words
}

// The lines count up from 1 with none left out, and a stanza never starts in the middle of one.
pub spec fn are_numbered(words: [Word]) -> Bool {
  (words.is_empty() or words[0].line == 1) and every at in 1..words.size {
    words[at].line == words[at - 1].line + 1 or share_a_line(words[at - 1], words[at])
  }
}

pub spec fn share_a_line(one: Word, other: Word) -> Bool {
  one.line == other.line and one.stanza == other.stanza
}

const line_ends = ascii_set("\n\r")

// A line ends at LF, CRLF or a lone CR, and at no other whitespace.
fn typed_lines(text: Str) -> List<Text> {
  text.replace("\r\n", "\n").split_in(line_ends).map(line => "{line}")
}

// What can't be seen, such as a byte-order mark, isn't a word.
pub fn visible_words(text: Str) -> List<Text> {
  words_in(without_direction_spans(text))
    .filter(word => not word.char_list().all(c => unicode.is_default_ignorable(c)))
}

fn words_in(text: Str) -> List<Text> {
  chars = text.char_list()
  var spaced = ""
  for at, c in chars {
    spaced.push_char(if c.is_space() and not joins_digits(chars, at) { ' ' } else { c })
  }

  spaced.words().map(word => "{word}")
}

const no_break_spaces: [Char] = ['\u{a0}', '\u{202f}']

// Whether this is a no-break space that belongs to a number, as in "25 000".
fn joins_digits(chars: [Char], at: Size) -> Bool {
  no_break_spaces.has(chars[at])
    and 0 < at < chars.size - 1
    and unicode.is_digit(chars[at - 1])
    and unicode.is_digit(chars[at + 1])
}

// Leaves out the invisible marks that open and close a stretch of text in one direction. They come
// in pairs, which a scribe or a line break would part.
fn without_direction_spans(text: Str) -> Text {
  var kept = ""
  for c in text.chars {
    if c is not '\u{202a}'..='\u{202e}' | '\u{2066}'..='\u{2069}' { kept.push_char(c) }
  }

  kept
}

// Whether this is enough to make a word. An accent or a tatweel is part of a word's spelling, so
// `spelling.keeps` it, but on its own it's a lone mark.
pub fn makes_a_word(c: Char) -> Bool {
  (unicode.is_letter(c) or unicode.is_digit(c))
    and not is_tatweel(c)
    and not unicode.is_default_ignorable(c)
}

// Unicode calls these letters, but they're strokes that stretch a word, and are used as dashes too.
// Those from U+FC5E on are old forms of Arabic's vowel marks, on such a stroke or on nothing.
fn is_tatweel(c: Char) -> Bool {
  Int(c) is 0x640 | 0x7fa | 0x883..=0x885 | 0xfc5e..=0xfc63 | 0xfcf2..=0xfcf4 | 0xfe70..=0xfe7f
}

// Whether a reader would count this as one word, as the key would if it went wrong. A lone mark
// isn't one, and nor are words that a dash joins, or a number with a no-break space.
pub fn Word.is_one_word(self) -> Bool {
  inner = unicode.trim_where(@text, c => not makes_a_word(c))
  not inner.is_empty()
    and not (inner.contains("—") or inner.contains("--"))
    and not @has(c => no_break_spaces.has(c))
}

pub fn Word.has_punctuation(self) -> Bool { not @text.char_list().all(c => spelling.keeps(c)) }

pub fn Word.has(self, is_wanted: fn(Char) -> Bool) -> Bool { @text.char_list().any(is_wanted) }
