// Chooses where in a passage the scribes go wrong.
import random { Rng }
import ./bidi
import ./passage { Form, Word }
import ./scribe { Kind, Mistake }

// Returns the most mistakes that fit in the passage.
pub fn capacity(words: [Word]) -> Int { room_left(usable_positions(words), []) }

// Returns `count` mistakes that are clear of each other. The kinds take turns, as far as there's
// room for swaps.
pub fn choose(words: [Word], count: Size, edit rng: Rng, form: Form) -> List<Mistake> {
  require count <= capacity(words)
  claim result.size == count
  claim every mistake in result { avoids_twins(words, mistake) }
  claim every mistake in result { is_on_whole_words(words, mistake) }
  claim if form is :verse {
    every mistake in result { is_on_one_line(words, mistake) }
  }

  positions = usable_positions(words)
  possible = possible_mistakes(positions).filter(each => not crosses_line_end(words, each, form))
  kinds = rng.sample(Kind.all, Kind.all.size)
  var chosen = List<Mistake>()
  for turn in 0..count {
    var candidates = copy possible
    rng.shuffle(edit candidates)

    // Punctuation travels with its word, and a stray full stop would point straight at the mistake.
    wanted = kinds[turn % kinds.size]
    candidates.sort_by(mistake => (mistake.kind != wanted, touches_punctuation(words, mistake)))
    next = candidates.first_where(mistake => fits(mistake, chosen, positions, count - turn - 1))
      else panic("the earlier mistakes left room for this one")
    chosen.push(next)
  }

  chosen
}

// The mistake is within the passage, and none of its words appears again within two words.
pub spec fn avoids_twins(words: [Word], mistake: Mistake) -> Bool {
  has_no_twin(words, mistake.at) and has_no_twin(words, mistake.end() - 1)
}

// None of its words is a lone mark, a number with a no-break space, or words that a dash joins.
pub spec fn is_on_whole_words(words: [Word], mistake: Mistake) -> Bool {
  mistake.end() <= words.size
    and words[mistake.at].is_one_word()
    and words[mistake.end() - 1].is_one_word()
}

pub spec fn is_on_one_line(words: [Word], mistake: Mistake) -> Bool {
  mistake.end() <= words.size and words[mistake.at].line == words[mistake.end() - 1].line
}

fn usable_positions(words: [Word]) -> List<Size> {
  claim every at in result { has_no_twin(words, at) and words[at].is_one_word() }

  is_steady = bidi.are_steady(words)
  var positions = List<Size>()
  for at in 0..words.size {
    if is_steady[at] and words[at].is_one_word() and is_distinct(words, at) { positions.push(at) }
  }

  positions
}

// Whether a mistake in this word could be traced to it. It can't if the word has a twin nearby:
// "by day day" is "day by day" with a swap, but also with a drop and a repeat.
pub fn is_distinct(words: [Word], at: Size) -> Bool {
  claim if result { has_no_twin(words, at) }

  nearby = words[max(at - 2, 0)..min(at + 3, words.size)]
  nearby.count(word => word.id == words[at].id) == 1
}

spec fn has_no_twin(words: [Word], at: Int) -> Bool {
  0 <= at < words.size and every other in 0..words.size {
    if other != at and at - 2 <= other <= at + 2 { words[other].id != words[at].id }
  }
}

fn possible_mistakes(positions: [Size]) -> List<Mistake> {
  claim every mistake in result {
    positions.has(mistake.at) and any last in positions { last == mistake.end() - 1 }
  }

  var mistakes = List<Mistake>()
  for index, at in positions {
    mistakes.append([Mistake { kind: :drop, at }, Mistake { kind: :repeat, at }])
    if positions.get(index + 1) == at + 1 { mistakes.push(Mistake { kind: :swap, at }) }
  }

  mistakes
}

// Such a swap would move two words out of their own lines. A drop or a repeat fits wherever a swap
// does, so verse has as much room as prose.
fn crosses_line_end(words: [Word], mistake: Mistake, form: Form) -> Bool {
  mistake.kind is :swap and passage.follows_line_end(words, mistake.at + 1, form)
}

fn touches_punctuation(words: [Word], mistake: Mistake) -> Bool {
  words[mistake.at..mistake.end()].any(word => word.has_punctuation())
}

fn is_free(mistake: Mistake, taken: [Mistake]) -> Bool {
  taken.all(other => mistake.is_clear_of(other))
}

// Whether `mistake` can join those in `taken`, and leave room for `remaining` more.
fn fits(mistake: Mistake, taken: [Mistake], positions: [Size], remaining: Int) -> Bool {
  is_free(mistake, taken) and room_left(positions, taken + [mistake]) >= remaining
}

// Returns how many more mistakes fit beside those in `taken`. One-word mistakes, each as far to the
// left as it can go, pack the tightest.
fn room_left(positions: [Size], taken: [Mistake]) -> Int {
  var room = 0, first_free = 0
  for at in positions {
    if at >= first_free and is_free(Mistake { kind: :drop, at }, taken) {
      room += 1
      first_free = at + 2
    }
  }

  room
}
