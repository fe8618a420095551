// The passage that the librarian enters, as a row of words.
import unicode
import ./bidi { Placed, runs_left_to_right, runs_right_to_left }
import ./spelling

pub data Word {
  text: Text,   // As it was entered, with its capitals and punctuation.
  id: Int,      // Words that a reader would call the same, such as "The" and "the,", share an id.
  line: Int,    // The line that it was typed on, from 1. Blank lines aren't counted.
  stanza: Int,  // From 1. Any run of blank lines parts two stanzas.
}

// Verse keeps the lines and stanzas that were typed, and prose runs them together.
pub type Form = prose | verse

// Whether the word at this position has to go on a new line, even if there's room for it.
pub fn follows_line_end(words: [Word], at: Size, form: Form) -> Bool {
  form is :verse and at > 0 and words[at - 1].line != words[at].line
}

// Splits `text` at whitespace, but not inside a number.
pub fn split(text: Str) -> List<Word> {
  // The proofs about a puzzle compare ids, so they'd miss a twin that had an id of its own.
  claim every a in result {
    every b in result { a.text != b.text or a.id == b.id }
  }

  claim are_numbered(result)

  is_mixed = spelling.mixes_alphabets(text)
  var ids = Map<Text, Int>(), words = List<Word>(), line = 0, stanza = 0, is_in_stanza = false
  for typed in typed_lines(text.trim_prefix("\u{feff}")) {
    invariant every earlier in words { ids.get(spelling.of(earlier.text, is_mixed)) == earlier.id }
    invariant (words.last()?.line else 0) == line

    visible = visible_words(typed)
    if not visible.is_empty() {
      line += 1
      if not is_in_stanza { stanza += 1 }
    }

    is_in_stanza = not visible.is_empty()
    for done, word in visible {
      invariant every earlier in words {
        ids.get(spelling.of(earlier.text, is_mixed)) == earlier.id
      }

      invariant are_numbered(words)
      invariant (words.last()?.line else 0)
        == if done == 0 and is_in_stanza { line - 1 } else { line }
      invariant done == 0 or words.last()?.stanza == stanza

      next_id = ids.size
      id = ids.get_or_insert(spelling.of(word, is_mixed), next_id)
      words.push(Word { text: word, id, line, stanza })
    }
  }

  words
}

// The lines count up from 1 with none left out, and a stanza never starts in the middle of one.
pub spec fn are_numbered(words: [Word]) -> Bool {
  (words.is_empty() or words[0].line == 1) and every at in 1..words.size {
    words[at].line == words[at - 1].line + 1 or share_a_line(words[at - 1], words[at])
  }
}

pub spec fn share_a_line(one: Word, other: Word) -> Bool {
  one.line == other.line and one.stanza == other.stanza
}

const line_ends = ascii_set("\n\r")

// A line ends at LF, CRLF or a lone CR, and at no other whitespace.
fn typed_lines(text: Str) -> List<Text> {
  text.replace("\r\n", "\n").split_in(line_ends).map(line => "{line}")
}

// What can't be seen, such as a byte-order mark, isn't a word.
fn visible_words(line: Str) -> List<Text> {
  words_in(without_direction_spans(line))
    .filter(word => not word.char_list().all(c => unicode.is_default_ignorable(c)))
}

fn words_in(line: Str) -> List<Text> {
  chars = line.char_list()
  var spaced = ""
  for at, c in chars {
    spaced.push_char(if c.is_space() and not joins_digits(chars, at) { ' ' } else { c })
  }

  spaced.words().map(word => "{word}")
}

const no_break_spaces: [Char] = ['\u{a0}', '\u{202f}']

// Whether this is a no-break space that belongs to a number, as in "25 000".
fn joins_digits(chars: [Char], at: Size) -> Bool {
  no_break_spaces.has(chars[at])
    and 0 < at < chars.size - 1
    and unicode.is_digit(chars[at - 1])
    and unicode.is_digit(chars[at + 1])
}

// Leaves out the invisible marks that open and close a stretch of text in one direction. They come
// in pairs, which a scribe or a line break would part.
fn without_direction_spans(text: Str) -> Text {
  var kept = ""
  for c in text.chars {
    if c is not '\u{202a}'..='\u{202e}' | '\u{2066}'..='\u{2069}' { kept.push_char(c) }
  }

  kept
}

// Whether this is enough to make a word. An accent or a tatweel is part of a word's spelling, so
// `spelling.keeps` it, but on its own it's a lone mark.
fn makes_a_word(c: Char) -> Bool {
  (unicode.is_letter(c) or unicode.is_digit(c))
    and not is_tatweel(c)
    and not unicode.is_default_ignorable(c)
}

// Unicode calls these letters, but they're strokes that stretch a word, and are used as dashes too.
// Those from U+FC5E on are old forms of Arabic's vowel marks, on such a stroke or on nothing.
fn is_tatweel(c: Char) -> Bool {
  Int(c) is 0x640 | 0x7fa | 0x883..=0x885 | 0xfc5e..=0xfc63 | 0xfcf2..=0xfcf4 | 0xfe70..=0xfe7f
}

// Whether a reader would count this as one word, as the key would if it went wrong. A lone mark
// isn't one, and nor are words that a dash joins, or a number with a no-break space.
pub fn Word.is_one_word(self) -> Bool {
  inner = unicode.trim_where(@text, c => not makes_a_word(c))
  not inner.is_empty()
    and not (inner.contains("—") or inner.contains("--"))
    and not @has(c => no_break_spaces.has(c))
}

pub fn Word.has_punctuation(self) -> Bool { not @text.char_list().all(c => spelling.keeps(c)) }

// Whether more of the words run from right to left than the other way. A number does neither.
pub fn is_right_to_left(words: [Word]) -> Bool {
  words.count(word => word.has(runs_right_to_left))
    > words.count(word => word.has(runs_left_to_right))
}

// Returns each word with the context that it was typed in, which it keeps wherever a scribe or a
// line break puts it. A line of verse starts afresh. In a left-to-right passage, `are_steady` is
// enough.
pub fn placed(words: [Word], form: Form) -> List<Placed> {
  if not is_right_to_left(words) {
    return words.map(word => Placed { text: word.text, context: :left_to_right })
  }

  var placed_words = List<Placed>(), context = bidi.at_row_start
  for at, word in words {
    if follows_line_end(words, at, form) { context = bidi.at_row_start }
    placed_words.push(Placed { text: word.text, context })
    context = bidi.context_after(word.text, context)
  }

  placed_words
}

// Returns, for each word, whether it can go wrong without moving any other word in print.
//
// A browser draws foreign words, which run against their line, as one block with any numbers that
// follow. In Hebrew, "Windows 95" and "95 Windows" look the same, and "Windows או Linux" without
// its middle word looks swapped too. So the block has to stay as it is, and so does the word that
// ends it. So do brackets, since one that's paired outside a block splits it.
//
// The key quotes a mistake's neighbors, so they mustn't need the rest of a block to look right.
pub fn are_steady(words: [Word]) -> List<Bool> {
  is_foreign = are_foreign(words)
  has_blocks = is_foreign.has(true)
  var steady = List.filled(words.size, true), follows_block = false
  for at, word in words {
    if is_foreign[at] or follows_block or (has_blocks and word.has(is_bracket)) {
      steady[at] = false
    }

    needs_block = (follows_block and word.starts_with_signed_number())
      or (is_foreign[at] and word.ends_with_signed_number() and goes_on(words, is_foreign, at))
    if needs_block {
      for near in max(at - 1, 0)..min(at + 2, words.size) { steady[near] = false }
    }

    follows_block = is_foreign[at] or (follows_block and not word.has(is_directed_letter))
  }

  steady
}

// Whether the block that has the word at this position has any more words or numbers.
fn goes_on(words: [Word], is_foreign: [Bool], at: Size) -> Bool {
  for next in at + 1..words.size {
    if is_foreign[next] or words[next].before_letters().any(bidi.extends_block) { return true }
    if words[next].has(is_directed_letter) { return false }
  }

  false
}

fn are_foreign(words: [Word]) -> List<Bool> {
  is_line_right_to_left = is_right_to_left(words)
  var is_foreign = words.map(word => word.has(c => runs_against(c, is_line_right_to_left)))
  if is_line_right_to_left {
    for at in block_starts(words) { is_foreign[at] = true }
  }

  is_foreign
}

// Returns where each left-to-right block starts that a mistake could break up, because it spans a
// bracket or reaches out of a word. Even a symbol such as a flag can start one. A flag that was
// typed apart holds nothing in place, since `bidi.row` keeps it apart.
fn block_starts(words: [Word]) -> List<Size> {
  var starts = List<Size>(), start: Size? = none, is_fragile = false
  for at, word in words {
    if start is not none and words[at - 1..=at].any(each => each.has(makes_a_word)) {
      is_fragile = true
    }

    for c in word.text.chars {
      if bidi.is_right_to_left_letter(c) {
        start = none
      } else if start is some(first) {
        if is_bracket(c) { is_fragile = true }
        if is_fragile and bidi.extends_block(c) { starts.push(first) }
      } else if bidi.context_of(c) is some(:left_to_right) {
        start = at
        is_fragile = false
      }
    }
  }

  starts
}

// A few letters, such as the modifier "ʹ", have no direction.
fn is_directed_letter(c: Char) -> Bool { unicode.is_letter(c) and bidi.context_of(c) is not none }

fn Word.before_letters(self) -> List<Char> {
  unicode.split_prefix_where(@text, c => not is_directed_letter(c)).0.char_list()
}

fn Word.starts_with_signed_number(self) -> Bool {
  @before_letters().any(unicode.is_digit) and @before_letters().any(bidi.is_sign)
}

// Persian digits alone don't count. In English they're drawn as 0 to 9 are, outside any block.
fn Word.ends_with_signed_number(self) -> Bool {
  (start, end) = unicode.split_suffix_where(@text, c => not makes_a_word(c))
  start.char_list().last() is some(last)
    and unicode.is_digit(last)
    and end.char_list().any(bidi.is_sign)
    and @has(bidi.can_start_block)
}

fn Word.has(self, is_wanted: fn(Char) -> Bool) -> Bool { @text.char_list().any(is_wanted) }

fn is_bracket(c: Char) -> Bool {
  unicode.category(c) is :open_punctuation | :close_punctuation
}

fn runs_against(c: Char, is_line_right_to_left: Bool) -> Bool {
  if is_line_right_to_left {
    runs_left_to_right(c) or c == bidi.left_to_right_mark
  } else {
    runs_right_to_left(c) or c == bidi.right_to_left_mark
  }
}
