// The mistakes that a scribe can make, and what they do to a text.

// `width` is how many of the original's words the mistake involves.
pub table Kind | width: Size | verb: Str {
  drop         | 1           | "dropped"
  repeat       | 1           | "repeated"
  swap         | 2           | "swapped"
}

// `at` is a position in the original, so a mistake is the same value in each copy that has it.
pub data Mistake { kind: Kind, at: Size }

pub fn Mistake.end(self) -> Int {
  // Many claims use this, so a wrong width would change what they mean.
  claim result == @at + if @kind is :swap { 2 } else { 1 }

  @at + @kind.width
}

pub fn Mistake.covers(self, position: Size) -> Bool { @at <= position < @end() }

// Whether at least one word lies between the two.
pub fn Mistake.is_clear_of(self, other: Mistake) -> Bool {
  claim result == (max(@at, other.at) - min(@end(), other.end()) >= 1)

  @end() < other.at or other.end() < @at
}

// Returns the positions of the words that a copy has in place of the original's word at `position`.
pub fn written_at(mistakes: [Mistake], position: Size) -> List<Int> {
  // A word that no mistake involves is copied faithfully.
  claim if not mistakes.any(mistake => mistake.covers(position)) { result == [position] }

  // Mistakes that are clear of each other all show in full.
  claim if are_apart(mistakes) {
    every mistake in mistakes {
      match mistake.kind {
        :drop => if position == mistake.at { result.is_empty() }
        :repeat => if position == mistake.at { result == [position, position] }
        :swap => (if position == mistake.at { result == [position + 1] })
          and (if position == mistake.at + 1 { result == [position - 1] })
      }
    }
  }

  mistake = mistakes.first_where(each => each.covers(position)) else return [position]
  match mistake.kind {
    :drop => []
    :repeat => [position, position]
    :swap => if position == mistake.at { [position + 1] } else { [position - 1] }
  }
}

pub spec fn are_apart(mistakes: [Mistake]) -> Bool {
  every a in mistakes {
    every b in mistakes { a == b or a.is_clear_of(b) }
  }
}

// Returns what a copy has for the original's words `from..to`, as positions in the original.
pub fn transcribe(mistakes: [Mistake], from: Size, to: Size) -> List<Int> {
  claim if are_apart(mistakes) { result == positions_written(mistakes, from, to) }

  var written = List<Int>()
  for position in from..to {
    invariant if are_apart(mistakes) { written == positions_written(mistakes, from, position) }

    written.append(written_at(mistakes, position))
  }

  written
}

// The rest of this file says what copying is, for claims. It shares no code with `transcribe`, and
// also covers mistakes that are side by side, which a visitor may suppose though we never make
// them.

pub spec fn makes(mistakes: [Mistake], kind: Kind, at: Int) -> Bool {
  any mistake in mistakes { mistake.kind == kind and mistake.at == at }
}

pub spec fn in_place_of(mistakes: [Mistake], at: Int) -> [Int] {
  if makes(mistakes, :drop, at) { return [] }
  if makes(mistakes, :repeat, at) { return [at, at] }
  if makes(mistakes, :swap, at) { return [at + 1] }
  if makes(mistakes, :swap, at - 1) { [at - 1] } else { [at] }
}

pub spec fn positions_written(mistakes: [Mistake], from: Int, to: Int) -> [Int] {
  decreases to - from

  if to <= from {
    []
  } else {
    positions_written(mistakes, from, to - 1) + in_place_of(mistakes, to - 1)
  }
}

// What a copy has for the first `count` of the original's `words`.
pub spec fn copy_of(words: [Int], mistakes: [Mistake], count: Int) -> [Int] {
  positions_written(mistakes, 0, count).map(at => words.get(at) else 0)
}

// The mistakes are within the text, and no two involve the same word.
pub spec fn are_possible(words: [Int], mistakes: [Mistake]) -> Bool {
  every a in mistakes {
    a.end() <= words.size and every b in mistakes { a == b or a.end() <= b.at or b.end() <= a.at }
  }
}

// Whether a scribe who made just these mistakes would turn `words` into `copied`.
pub spec fn explain(mistakes: [Mistake], words: [Int], copied: [Int]) -> Bool {
  are_possible(words, mistakes) and copy_of(words, mistakes, words.size) == copied
}

pub proof fn copy_grows(words: [Int], mistakes: [Mistake], at: Int) {
  require at >= 0
  claim copy_of(words, mistakes, at + 1)
    == copy_of(words, mistakes, at) + in_place_of(mistakes, at).map(each => words.get(each) else 0)
}

// What a scribe has written stays written.
pub proof fn copy_is_kept(words: [Int], mistakes: [Mistake], count: Int, later: Int) {
  require 0 <= count <= later
  decreases later
  claim copy_of(words, mistakes, count).is_prefix_of(copy_of(words, mistakes, later))

  if count < later { copy_is_kept(words, mistakes, count, later - 1) }
}
