// Finds the words that have to stay in place, in a passage that runs both ways.
part of bidi

// Returns, for each word, whether it can go wrong without moving any other word in print.
//
// A browser draws foreign words, which run against their line, as one block with any numbers that
// follow. In Hebrew, "Windows 95" and "95 Windows" look the same, and "Windows או Linux" without
// its middle word looks swapped too. So the block has to stay as it is, and so does the word that
// ends it. So do brackets, since one that's paired outside a block splits it.
//
// The key quotes a mistake's neighbors, so they mustn't need the rest of a block to look right.
pub fn are_steady(words: [Word]) -> List<Bool> {
  is_foreign = are_foreign(words)
  has_blocks = is_foreign.has(true)
  var steady = List.filled(words.size, true), follows_block = false
  for at, word in words {
    if is_foreign[at] or follows_block or (has_blocks and word.has(is_bracket)) {
      steady[at] = false
    }

    needs_block = (follows_block and starts_with_signed_number(word))
      or (is_foreign[at] and ends_with_signed_number(word) and goes_on(words, is_foreign, at))
    if needs_block {
      for near in max(at - 1, 0)..min(at + 2, words.size) { steady[near] = false }
    }

    follows_block = is_foreign[at] or (follows_block and not word.has(is_directed_letter))
  }

  steady
}

// Whether the block that has the word at this position has any more words or numbers.
fn goes_on(words: [Word], is_foreign: [Bool], at: Size) -> Bool {
  for next in at + 1..words.size {
    if is_foreign[next] or before_letters(words[next]).any(extends_block) { return true }
    if words[next].has(is_directed_letter) { return false }
  }

  false
}

fn are_foreign(words: [Word]) -> List<Bool> {
  is_line_right_to_left = is_right_to_left(words)
  var is_foreign = words.map(word => word.has(c => runs_against(c, is_line_right_to_left)))
  if is_line_right_to_left {
    for at in block_starts(words) { is_foreign[at] = true }
  }

  is_foreign
}

// Returns where each left-to-right block starts that a mistake could break up, because it spans a
// bracket or reaches out of a word. Even a symbol such as a flag can start one. A flag that was
// typed apart holds nothing in place, since `row` keeps it apart.
fn block_starts(words: [Word]) -> List<Size> {
  var starts = List<Size>(), start: Size? = none, is_fragile = false
  for at, word in words {
    if start is not none and words[at - 1..=at].any(each => each.has(passage.makes_a_word)) {
      is_fragile = true
    }

    for c in word.text.chars {
      if is_right_to_left_letter(c) {
        start = none
      } else if start is some(first) {
        if is_bracket(c) { is_fragile = true }
        if is_fragile and extends_block(c) { starts.push(first) }
      } else if context_of(c) is some(:left_to_right) {
        start = at
        is_fragile = false
      }
    }
  }

  starts
}

fn before_letters(word: Word) -> List<Char> {
  unicode.split_prefix_where(word.text, c => not is_directed_letter(c)).0.char_list()
}

fn starts_with_signed_number(word: Word) -> Bool {
  before_letters(word).any(unicode.is_digit) and before_letters(word).any(is_sign)
}

// Persian digits alone don't count. In English they're drawn as 0 to 9 are, outside any block.
fn ends_with_signed_number(word: Word) -> Bool {
  (start, end) = unicode.split_suffix_where(word.text, c => not passage.makes_a_word(c))
  start.char_list().last() is some(last)
    and unicode.is_digit(last)
    and end.char_list().any(is_sign)
    and word.has(can_start_block)
}

fn runs_against(c: Char, is_line_right_to_left: Bool) -> Bool {
  if is_line_right_to_left {
    runs_left_to_right(c) or c == left_to_right_mark
  } else {
    runs_right_to_left(c) or c == right_to_left_mark
  }
}
