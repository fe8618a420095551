// Chooses puzzles for a class, so that no visitor has another's answer.
import ./puzzle { Level, Puzzle, Refusal }

pub type Count = Int where 1 <= it <= 60

const max_seeds = 1000

pub type PuzzleSet { pub readonly puzzles: List<Puzzle> }

// Tries each seed in turn, and skips one whose answer is already in the set.
pub fn make(
  text: Str,
  level: Level,
  first_seed: Int,
  count: Count,
  seeds_to_try: Size = max_seeds,
) -> PuzzleSet {
  var puzzles = List<Puzzle>(), seed = first_seed
  for _ in 0..seeds_to_try {
    made = puzzle.make(text, level, seed)
    answer = made.answer()
    if not puzzles.any(earlier => earlier.answer() == answer) { puzzles.push(made) }
    if puzzles.size == count { return PuzzleSet { puzzles } }
    seed = if seed == Int.max_value() { 0 } else { seed + 1 }
  }

  fail Refusal.too_repetitive
}

// Returns what the pages call the puzzle at this position.
pub fn name(at: Size) -> Text { "Puzzle {at + 1}" }

// Like a puzzle's label, with the first and the last seed.
pub fn PuzzleSet.label(self) -> Text {
  (first, last) = (@puzzles[0], @puzzles[@puzzles.size - 1])
  if @puzzles.size == 1 { return first.label() }
  "{first.level.name} · seeds {first.seed} to {last.seed}"
}
