import ./samples { alphabet, fox }

fn PuzzleSet.seeds(self) -> List<Int> { @puzzles.map(each => each.seed) }

test "a seed is skipped if its answer is already in the set" {
  made = make(fox, :easy, 1, 30, :prose)
  skipped = List.filled_by(38, at => at + 1).filter(seed => not made.seeds().has(seed))
  expect skipped == [9, 12, 14, 18, 20, 25, 31, 35]
  expect made.label() == "easy · seeds 1 to 38"
}

expect make(fox, :easy, Int.max_value(), 3, :prose).seeds() == [Int.max_value(), 0, 1]
expect make(fox, :medium, -1, 3, :prose).seeds() == [-1, 0, 1]
expect make(fox, :easy, 3, 1, :prose).label() == "easy · seed 3"
expect make(fox, :easy, 3, 1, :verse).label() == "easy · verse · seed 3"
expect make(fox, :easy, 3, 2, :verse).label() == "easy · verse · seeds 3 to 4"

test "a set that its seeds don't fill is too repetitive" {
  expect make(fox, :easy, 1, 30, :prose, seeds_to_try: 38).puzzles.size == 30
  expect make(fox, :easy, 1, 30, :prose, seeds_to_try: 37) fails :too_repetitive
}

expect make("Call me Ishmael.", :easy, 1, 2, :prose) fails :too_short(2)

test "a set is refused if any seed that it tries is" {
  refrain = "la la di ".repeat(7) + "la la g e c"
  expect puzzle.make(refrain, :medium, 3, :prose) fails :too_repetitive
  expect make(refrain, :medium, 0, 3, :prose).seeds() == [0, 1, 2]
  expect make(refrain, :medium, 0, 4, :prose) fails :too_repetitive
}

// This shares nothing with `Puzzle.answer`.
fn have_same_parents(one: Puzzle, other: Puzzle) -> Bool {
  one.letters.all(letter => parent_of(one, letter) == parent_of(other, letter))
}

fn parent_of(made: Puzzle, letter: Char) -> Char {
  at = made.letters.find(letter) else panic("a level always has the same letters")
  made.letters[made.tree.manuscripts[at].parent]
}

test "a set has the first puzzle with each answer" (level: Level, first_seed: u32, count: Count) {
  var expected = List<Puzzle>(), seed = Int(first_seed)
  while expected.size < count {
    alone = puzzle.make(alphabet, level, seed, :prose)
    if not expected.any(earlier => have_same_parents(earlier, alone)) { expected.push(alone) }
    seed += 1
  }

  expect make(alphabet, level, first_seed, count, :prose).puzzles == expected
}
