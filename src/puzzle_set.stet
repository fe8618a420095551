// Chooses puzzles for a class, so that no visitor has another's answer.
import ./passage { Form }
import ./puzzle { Level, Puzzle, Refusal, was_copied_from }

pub type Count = Int where 1 <= it <= 60

const max_seeds = 1000

pub type PuzzleSet { pub readonly puzzles: List<Puzzle> }
  claim not @puzzles.is_empty()
  claim have_different_answers(@puzzles)

spec fn have_different_answers(puzzles: [Puzzle]) -> Bool {
  every later in 0..puzzles.size {
    every earlier in 0..later { not have_same_answer(puzzles[earlier], puzzles[later]) }
  }
}

// Every letter, X too, has the same parent in both.
spec fn have_same_answer(one: Puzzle, other: Puzzle) -> Bool {
  every letter: Char {
    every parent: Char {
      was_copied_from(one, letter, parent) == was_copied_from(other, letter, parent)
    }
  }
}

// Tries each seed in turn, and skips one whose answer is already in the set.
pub fn make(
  text: Str,
  level: Level,
  first_seed: Int,
  count: Count,
  form: Form,
  seeds_to_try: Size = max_seeds,
) -> PuzzleSet {
  claim if succeeds {
    result.puzzles.size == count and result.puzzles[0].seed == first_seed
  }

  claim if succeeds {
    every each in result.puzzles {
      if puzzle.make(text, level, each.seed, form) returns alone { identical(each, alone) }
    }
  }

  var puzzles = List<Puzzle>(), seed = first_seed
  for _ in 0..seeds_to_try {
    invariant if puzzles.is_empty() { seed == first_seed } else { puzzles[0].seed == first_seed }

    made = puzzle.make(text, level, seed, form)
    if not puzzles.any(earlier => share_an_answer(earlier, made)) { puzzles.push(made) }
    if puzzles.size == count { return PuzzleSet { puzzles } }
    seed = if seed == Int.max_value() { 0 } else { seed + 1 }
  }

  fail Refusal.too_repetitive
}

fn share_an_answer(one: Puzzle, other: Puzzle) -> Bool {
  claim result == have_same_answer(one, other)

  (ours, theirs) = (one.answer(), other.answer())
  prove if have_same_answer(one, other) {
    (every letter, parent in ours {
      was_copied_from(one, letter, parent) and theirs.get(letter) == parent
    })
      and every letter, parent in theirs {
        was_copied_from(other, letter, parent) and ours.get(letter) == parent
      }
  }

  ours == theirs
}

// Returns what the pages call the puzzle at this position.
pub fn name(at: Size) -> Text { "Puzzle {at + 1}" }

// Like a puzzle's label, with the first and the last seed.
pub fn PuzzleSet.label(self) -> Text {
  (first, last) = (@puzzles[0], @puzzles[@puzzles.size - 1])
  if @puzzles.size == 1 { return first.label() }
  "{first.settings()} · seeds {first.seed} to {last.seed}"
}
