// The mistakes that a scribe can make, and what they do to a text.

// `width` is how many of the original's words the mistake involves.
pub table Kind | width: Size | verb: Str {
  drop         | 1           | "dropped"
  repeat       | 1           | "repeated"
  swap         | 2           | "swapped"
}

// `at` is a position in the original, so a mistake is the same value in each copy that has it.
pub data Mistake { kind: Kind, at: Size }

pub fn Mistake.end(self) -> Int { @at + @kind.width }
pub fn Mistake.covers(self, position: Size) -> Bool { @at <= position < @end() }

// Whether at least one word lies between the two.
pub fn Mistake.is_clear_of(self, other: Mistake) -> Bool {
  claim result == (max(@at, other.at) - min(@end(), other.end()) >= 1)

  @end() < other.at or other.end() < @at
}

// Returns the positions of the words that a copy has in place of the original's word at `position`.
pub fn written_at(mistakes: [Mistake], position: Size) -> List<Int> {
  // A word that no mistake involves is copied faithfully.
  claim if not mistakes.any(mistake => mistake.covers(position)) { result == [position] }

  // Mistakes that are clear of each other all show in full.
  claim if are_apart(mistakes) {
    every mistake in mistakes {
      match mistake.kind {
        :drop => if position == mistake.at { result.is_empty() }
        :repeat => if position == mistake.at { result == [position, position] }
        :swap => (if position == mistake.at { result == [position + 1] })
          and (if position == mistake.at + 1 { result == [position - 1] })
      }
    }
  }

  mistake = mistakes.first_where(each => each.covers(position)) else return [position]
  match mistake.kind {
    :drop => []
    :repeat => [position, position]
    :swap => if position == mistake.at { [position + 1] } else { [position - 1] }
  }
}

pub spec fn are_apart(mistakes: [Mistake]) -> Bool {
  every a in mistakes {
    every b in mistakes { a == b or a.is_clear_of(b) }
  }
}

// Returns what a copy has for the original's words `from..to`, as positions in the original.
pub fn transcribe(mistakes: [Mistake], from: Size, to: Size) -> List<Int> {
  var written = List<Int>()
  for position in from..to { written.append(written_at(mistakes, position)) }
  written
}
