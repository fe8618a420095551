// Reads a copy against the original in every way that a visitor could.
import ./scribe { Kind, Mistake, copy_of, explain, makes }

part proofs/readings

// Whether every set of mistakes that turns `original` into `copied` includes all of `mistakes`, and
// there is such a set. Both texts are lists of word ids. Mistakes that are side by side count too:
// we never make them, but a visitor can't know that.
//
// To ask for just one set would be too much, since even a faultless "had had" might be a swap.
pub fn all_include(original: [Int], copied: [Int], mistakes: [Mistake]) -> Bool {
  claim if result { are_evident(mistakes, original, copied) }

  // Of the ways to turn the original's words before `at` into the copy's first n, take the one that
  // uses the fewest of `mistakes`. `here[n]` is how many it uses, or none if there's no way. The
  // other two rows are the same for one and two words further on.
  var here = empty_row(copied), next = empty_row(copied)
  here[0] = 0
  for at in 0..original.size {
    invariant every reading: List<Mistake> {
      if explain(reading, original, copied) { tracks(here, next, reading, original, mistakes, at) }
    }

    spec next_before = next
    after_next = read_word(original, copied, mistakes, at, here, edit next)
    prove every reading: List<Mistake> {
      if explain(reading, original, copied) {
        tracks(next, after_next, reading, original, mistakes, at + 1)
      }
    } by {
      keeps_track(here, next_before, next, after_next, reading, original, copied, mistakes, at)
    }

    here = replace(edit next, after_next)
  }

  here[copied.size] == mistakes.size
}

// However `original` might have become `copied`, all of `mistakes` were made on the way.
pub spec fn are_evident(mistakes: [Mistake], original: [Int], copied: [Int]) -> Bool {
  every reading: List<Mistake> {
    if explain(reading, original, copied) {
      every mistake in mistakes { reading.has(mistake) }
    }
  }
}

// Carries each way in `here` past the original's word at `at`, into `next`. A swap takes two words,
// so it goes in the row after that, which is returned.
fn read_word(
  original: [Int],
  copied: [Int],
  mistakes: [Mistake],
  at: Size,
  here: [Int?],
  edit next: List<Int?>,
) -> List<Int?> {
  require at < original.size, here.size == copied.size + 1, next.size == here.size
  claim next.size == here.size and result.size == here.size
  claim is_no_higher(next, old next)
  claim every n in 0..here.size {
    is_carried(here, next, result, original, copied, mistakes, at, n)
  }

  word = original[at]
  drop = cost(:drop, at, mistakes)
  repeat = cost(:repeat, at, mistakes)
  swapping = cost(:swap, at, mistakes)
  var after_next = empty_row(copied)
  for n, fewest in here {
    // An entry is only ever lowered, so what was carried earlier stays carried.
    invariant every done in 0..n {
      is_carried(here, next, after_next, original, copied, mistakes, at, done)
    }

    used = fewest else continue
    lower(edit next[n], used + drop)
    if copied.get(n) == word {
      lower(edit next[n + 1], used)
      if copied.get(n + 1) == word { lower(edit next[n + 2], used + repeat) }
    }

    if copied.get(n + 1) == word and original.get(at + 1) == copied[n] {
      lower(edit after_next[n + 2], used + swapping)
    }
  }

  after_next
}

fn cost(kind: Kind, at: Size, mistakes: [Mistake]) -> Int {
  if mistakes.has(Mistake { kind, at }) { 1 } else { 0 }
}

fn lower(edit fewest: Int?, used: Int) { fewest = min(fewest else used, used) }
fn empty_row(copied: [Int]) -> List<Int?> { List.filled(copied.size + 1, none) }
