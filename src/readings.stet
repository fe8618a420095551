// Reads a copy against the original in every way that a visitor could.
import ./scribe { Kind, Mistake }

// Whether every set of mistakes that turns `original` into `copied` includes all of `mistakes`, and
// there is such a set. Both texts are lists of word ids. Mistakes that are side by side count too:
// we never make them, but a visitor can't know that.
//
// To ask for just one set would be too much, since even a faultless "had had" might be a swap.
pub fn all_include(original: [Int], copied: [Int], mistakes: [Mistake]) -> Bool {
  // Of the ways to turn the original's words before `at` into the copy's first n, take the one that
  // uses the fewest of `mistakes`. `here[n]` is how many it uses, or none if there's no way. The
  // other two rows are the same for one and two words further on.
  var here = empty_row(copied), next = empty_row(copied)
  here[0] = 0
  for at, word in original {
    drop = cost(:drop, at, mistakes)
    repeat = cost(:repeat, at, mistakes)
    swapping = cost(:swap, at, mistakes)
    var after_next = empty_row(copied)
    for n, fewest in here {
      used = fewest else continue
      lower(edit next[n], used + drop)
      if copied.get(n) == word {
        lower(edit next[n + 1], used)
        if copied.get(n + 1) == word { lower(edit next[n + 2], used + repeat) }
      }

      if copied.get(n + 1) == word and original.get(at + 1) == copied[n] {
        lower(edit after_next[n + 2], used + swapping)
      }
    }

    here = replace(edit next, after_next)
  }

  here[copied.size] == mistakes.size
}

fn cost(kind: Kind, at: Size, mistakes: [Mistake]) -> Int {
  if mistakes.has(Mistake { kind, at }) { 1 } else { 0 }
}

fn lower(edit fewest: Int?, used: Int) { fewest = min(fewest else used, used) }
fn empty_row(copied: [Int]) -> List<Int?> { List.filled(copied.size + 1, none) }
