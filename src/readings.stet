// Reads a copy against the original, as a visitor does, knowing nothing about how it was made.

pub type Readings = impossible | one | several

fn Readings.plus(self, other: Readings) -> Readings {
  if self is :impossible { other } else if other is :impossible { self } else { :several }
}

// Counts the sets of mistakes that turn `original` into `copied`, which are both lists of word ids.
// Mistakes that are side by side count too: we never make them, but a visitor can't know that.
pub fn count(original: [Int], copied: [Int]) -> Readings {
  // `here[n]` counts the ways to turn the original's words before `at` into the copy's first n.
  // The other two rows are the same for one and two words further on.
  var here = empty_row(copied), next = empty_row(copied)
  here[0] = :one
  for at, word in original {
    var after_next = empty_row(copied)
    for n, ways in here {
      if ways is :impossible { continue }
      next[n] = next[n].plus(ways)  // The word was dropped.
      if copied.get(n) == word {
        next[n + 1] = next[n + 1].plus(ways)                                   // It was kept.
        if copied.get(n + 1) == word { next[n + 2] = next[n + 2].plus(ways) }  // It was repeated.
      }

      if copied.get(n + 1) == word and original.get(at + 1) == copied[n] {
        after_next[n + 2] = ways  // It was swapped with the next.
      }
    }

    here = replace(edit next, after_next)
  }

  here[copied.size]
}

fn empty_row(copied: [Int]) -> List<Readings> { List.filled(copied.size + 1, Readings.impossible) }
