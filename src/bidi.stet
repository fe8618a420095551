// How a browser orders a row of text, by Unicode's bidirectional algorithm (UAX 9).
//
// A number has no direction of its own, and takes its look from the last letter before it. After an
// Arabic letter, 1914-1918 is two numbers that run from right to left. After a Hebrew one, or first
// in a right-to-left row, it's one number that runs the other way. After a Latin one, or a symbol
// that counts as one, such as a flag, the two make a block that runs from left to right.
import unicode
import ./passage { Form, Word }

part bidi/blocks, bidi/classes

// The kind of letter that came last. Some symbols count as letters. Syriac and Thaana are like
// Arabic, and the other right-to-left scripts are like Hebrew.
pub type Context = left_to_right | hebrew | arabic

const at_row_start: Context = :hebrew  // In a row that's set from right to left.

// A word, and the context that it has to be drawn in. Only a right-to-left one is enforced.
pub data Placed { text: Text, context: Context }

pub data PlacedPassage { is_right_to_left: Bool, words: List<Placed> }

// Whether more of the words run from right to left than the other way.
fn is_right_to_left(words: [Word]) -> Bool { words.sum(word => leaning(word.text)) > 0 }

pub fn is_title_right_to_left(title: Str) -> Bool {
  passage.visible_words(title).sum(word => leaning(word)) > 0
}

// Returns 1 for a word that runs from right to left, and -1 for one that runs the other way. A
// number does neither, and a word in two scripts may do both, so those are 0.
fn leaning(word: Str) -> Int {
  chars = word.char_list()
  match (chars.any(runs_right_to_left), chars.any(runs_left_to_right)) {
    (true, false) => 1
    (false, true) => -1
    else => 0
  }
}

// Gives each word the context that it was typed in, which it keeps wherever a scribe or a line
// break puts it. A line of verse starts afresh. In a left-to-right passage, `are_steady` is enough.
pub fn place(words: [Word], form: Form) -> PlacedPassage {
  if not is_right_to_left(words) {
    return PlacedPassage {
      is_right_to_left: false,
      words: words.map(word => Placed { text: word.text, context: :left_to_right }),
    }
  }

  var placed = List<Placed>(), context = at_row_start
  for at, word in words {
    if passage.follows_line_end(words, at, form) { context = at_row_start }
    placed.push(Placed { text: word.text, context })
    context = context_after(word.text, context)
  }

  PlacedPassage { is_right_to_left: true, words: placed }
}

// Returns the words as they have to be written in one row, so that each looks as it does in its own
// context. One that wouldn't gets an invisible mark in front.
pub fn row(words: [Placed]) -> List<Text> {
  claim result.size == words.size
  claim every at, word in words {
    result[at] == word.text
      or result[at] == "\u{61c}{word.text}"
      or result[at] == "\u{200f}{word.text}"
  }

  var written = List<Text>(), context = at_row_start
  for word in words {
    text = if mark_for(word, context) is some(mark) { "{mark}{word.text}" } else { word.text }
    context = context_after(text, context)
    written.push(text)
  }

  written
}

fn mark_for(word: Placed, context: Context) -> Char? {
  if word.context is :left_to_right or word.context == context { return none }
  would_differ = if context is :left_to_right {
    joins_block(word.text)
  } else {
    turns_after_arabic(word.text)
  }

  if not would_differ { return none }
  if word.context is :arabic { arabic_letter_mark } else { right_to_left_mark }
}

fn context_after(text: Str, before: Context) -> Context {
  text.char_list().filter_map(context_of).last() else before
}

fn joins_block(word: Str) -> Bool {
  start = unicode.split_prefix_where(word, c => not is_right_to_left_letter(c)).0
  start.char_list().any(extends_block)
}

// Whether a number at the start of the word looks one way after Arabic, and another after Hebrew.
fn turns_after_arabic(word: Str) -> Bool {
  start = unicode.split_prefix_where(word, c => context_of(c) is none).0
  classes = start.char_list().map(class).filter(each => each is not :ignored)
  for at in 0..classes.size {
    if classes[at..] is [:digit, :unit, ..]
        | [:unit, :digit, ..]
        | [:digit, :plus_or_minus, :digit, ..]
        | [:digit, :separator, :arabic_digit, ..]
        | [:arabic_digit, :separator, :digit, ..] {
      return true
    }
  }

  false
}
