// Finds the words that have to stay in place, in a passage that runs both ways.
//
// A browser draws foreign words, which run against their line, as one block with any numbers that
// follow. In Hebrew, "Windows 95" and "95 Windows" look the same, and "Windows או Linux" without
// its middle word looks swapped too. So the block has to stay as it is, and so does the word that
// ends it. So do brackets, since one that's paired outside a block splits it.
//
// `are_foreign` says which words are foreign, `blocks` how far each block reaches, and `are_steady`
// what that holds in place.
part of bidi

// The words `from..to`. They start with a foreign word, and run to the first that has a letter and
// isn't foreign, or else to the end of the passage.
data Block { from: Size, to: Size }

// Returns, for each word, whether it can go wrong without moving any other word in print.
pub fn are_steady(words: [Word]) -> List<Bool> {
  is_foreign = are_foreign(words)
  has_blocks = is_foreign.has(true)
  var steady = words.map(word => not (has_blocks and word.has(is_bracket)))
  for block in blocks(words, is_foreign) {
    for at in block.from..block.to {
      // The key quotes a mistake's neighbors, so they mustn't need the rest of a block.
      reach = if signs_need_block(words, is_foreign, block, at) { 1 } else { 0 }
      for held in max(at - reach, 0)..min(at + reach + 1, words.size) { steady[held] = false }
    }
  }

  steady
}

fn blocks(words: [Word], is_foreign: [Bool]) -> List<Block> {
  var found = List<Block>(), start: Size? = none
  for at, word in words {
    if is_foreign[at] {
      start = start else at
    } else if start is some(from) and word.has(is_directed_letter) {
      found.push(Block { from, to: at + 1 })
      start = none
    }
  }

  if start is some(from) { found.push(Block { from, to: words.size }) }
  found
}

// Whether the word at this position has a number whose signs are only drawn right in its block.
// That takes some of the block before a number that starts the word, or after one that ends it.
fn signs_need_block(words: [Word], is_foreign: [Bool], block: Block, at: Size) -> Bool {
  if at > block.from and starts_with_signed_number(words[at]) { return true }
  if not (is_foreign[at] and ends_with_signed_number(words[at])) { return false }
  for later in at + 1..block.to {
    if is_foreign[later] or before_letters(words[later]).any(extends_block) { return true }
  }

  false
}

fn before_letters(word: Word) -> List<Char> {
  unicode.split_prefix_where(word.text, c => not is_directed_letter(c)).0.char_list()
}

fn starts_with_signed_number(word: Word) -> Bool {
  before_letters(word).any(unicode.is_digit) and before_letters(word).any(is_sign)
}

// Persian digits alone don't count. In English they're drawn as 0 to 9 are, outside any block.
fn ends_with_signed_number(word: Word) -> Bool {
  (start, end) = unicode.split_suffix_where(word.text, c => not passage.makes_a_word(c))
  start.char_list().last() is some(last)
    and unicode.is_digit(last)
    and end.char_list().any(is_sign)
    and word.has(can_start_block)
}

// A word is foreign if it has a letter that runs against the passage. In a right-to-left passage, a
// symbol such as a flag can make it so too.
fn are_foreign(words: [Word]) -> List<Bool> {
  is_line_right_to_left = is_right_to_left(words)
  var is_foreign = words.map(word => word.has(c => runs_against(c, is_line_right_to_left)))
  if is_line_right_to_left {
    for at in fragile_starts(words) { is_foreign[at] = true }
  }

  is_foreign
}

fn runs_against(c: Char, is_line_right_to_left: Bool) -> Bool {
  if is_line_right_to_left {
    runs_left_to_right(c) or c == left_to_right_mark
  } else {
    runs_right_to_left(c) or c == right_to_left_mark
  }
}

// Returns the words that start a left-to-right stretch which a mistake could break up, because it
// spans a bracket or reaches out of a word. A browser treats a flag as a letter, but it's foreign
// only if it starts such a stretch, since `row` keeps any other apart from its new neighbors.
//
// Unlike `blocks`, this goes by characters, since a flag's stretch can start or end inside a word.
fn fragile_starts(words: [Word]) -> List<Size> {
  var starts = List<Size>(), start: Size? = none, is_fragile = false
  for at, word in words {
    if start is not none and words[at - 1..=at].any(each => each.has(passage.makes_a_word)) {
      is_fragile = true
    }

    for c in word.text.chars {
      if is_right_to_left_letter(c) {
        start = none
      } else if start is some(first) {
        if is_bracket(c) { is_fragile = true }
        if is_fragile and extends_block(c) { starts.push(first) }
      } else if context_of(c) is some(:left_to_right) {
        start = at
        is_fragile = false
      }
    }
  }

  starts
}
