// A proof that the key is the only answer to a puzzle's texts. Nothing here runs.
//
// Take any tree whose survivors read the same as the scraps. A scrap can't be explained without its
// real mistakes, so the rival's survivors have all of those. If they have no others, they have just
// the key's mistakes, and the uniqueness module does the rest.
import ./puzzle { Puzzle, ids_of }
import ./scribe { Mistake, are_possible, copy_of, explain }
import ./stemma { Manuscript, was_made }
import ./uniqueness { appears_in, are_alike, keeps_the_rules }

part proofs/counting

spec fn text_of(ids: [Int], manuscript: Manuscript) -> [Int] {
  copy_of(ids, manuscript.mistakes, ids.size)
}

spec fn are_same_scrap(ids: [Int], one: Manuscript, other: Manuscript) -> Bool {
  not one.is_lost and not other.is_lost and text_of(ids, one) == text_of(ids, other)
}

spec fn scraps_appear_in(ids: [Int], one: [Manuscript], other: [Manuscript]) -> Bool {
  every a in 0..one.size {
    one[a].is_lost or any b in 0..other.size { are_same_scrap(ids, one[a], other[b]) }
  }
}

// Whether scribes who kept the rules could have made `rival`, and left just the puzzle's scraps. It
// may have any number of lost copies.
spec fn fits(puzzle: Puzzle, rival: [Manuscript]) -> Bool {
  ids = ids_of(puzzle.words)
  keeps_the_rules(rival)
    and (every manuscript in rival { are_possible(ids, manuscript.mistakes) })
    and scraps_appear_in(ids, puzzle.tree.manuscripts, rival)
    and scraps_appear_in(ids, rival, puzzle.tree.manuscripts)
}

spec fn are_among(some_mistakes: [Mistake], all: [Mistake]) -> Bool {
  every mistake in some_mistakes { all.has(mistake) }
}

// No text would read the same with only some of its mistakes. Without this, a rival could invent a
// lost copy whose one mistake was to swap the words of "had had".
spec fn hides_no_mistake(ids: [Int], tree: [Manuscript]) -> Bool {
  every manuscript in tree {
    every fewer: List<Mistake> {
      if are_among(fewer, manuscript.mistakes) and explain(fewer, ids, text_of(ids, manuscript)) {
        are_among(manuscript.mistakes, fewer)
      }
    }
  }
}

spec fn scraps_agree(ids: [Int], key: [Manuscript], rival: [Manuscript]) -> Bool {
  every a in 0..key.size {
    every b in 0..rival.size {
      if are_same_scrap(ids, key[a], rival[b]) { are_alike(key, a, rival, b) }
    }
  }
}

spec fn have_same_manuscripts(key: [Manuscript], rival: [Manuscript]) -> Bool {
  (every a in 0..key.size { appears_in(key, a, rival) })
    and every b in 0..rival.size { appears_in(rival, b, key) }
}

spec fn parents_agree(key: [Manuscript], rival: [Manuscript]) -> Bool {
  every a in 0..key.size {
    every b in 0..rival.size {
      if are_alike(key, a, rival, b) { are_alike(key, key[a].parent, rival, rival[b].parent) }
    }
  }
}

spec fn losses_agree(key: [Manuscript], rival: [Manuscript]) -> Bool {
  every a in 0..key.size {
    every b in 0..rival.size {
      if are_alike(key, a, rival, b) { key[a].is_lost == rival[b].is_lost }
    }
  }
}

// Without this, the next proof would also hold if no tree at all could fit.
pub proof fn the_key_fits(puzzle: Puzzle) {
  claim fits(puzzle, puzzle.tree.manuscripts)
  claim hides_no_mistake(ids_of(puzzle.words), puzzle.tree.manuscripts)
}

pub proof fn only_the_key_fits(puzzle: Puzzle, rival: [Manuscript]) {
  require fits(puzzle, rival), hides_no_mistake(ids_of(puzzle.words), rival)
  claim scraps_agree(ids_of(puzzle.words), puzzle.tree.manuscripts, rival)
  claim have_same_manuscripts(puzzle.tree.manuscripts, rival)
  claim parents_agree(puzzle.tree.manuscripts, rival)
  claim losses_agree(puzzle.tree.manuscripts, rival)

  key = puzzle.tree.manuscripts
  ids = ids_of(puzzle.words)
  the_key_fits(puzzle)
  prove every a in 0..key.size {
    every b in 0..rival.size {
      if are_same_scrap(ids, key[a], rival[b]) { are_alike(key, a, rival, b) }
    }
  } by {
    // The rival has the scrap's real mistakes, since every reading does.
    prove are_among(key[a].mistakes, rival[b].mistakes)

    // Those explain the scrap by themselves, so any other would be hidden.
    prove are_among(rival[b].mistakes, key[a].mistakes)
  }

  uniqueness.only_one_tree_fits(key, rival)
  prove every a in 0..key.size {
    every b in 0..rival.size {
      if are_alike(key, a, rival, b) { key[a].is_lost == rival[b].is_lost }
    }
  } by {
    survives_in_both(ids, key, a, rival, b)
    survives_in_both(ids, rival, b, key, a)
  }
}

// The sheet doesn't say that every mistake shows, but it does say how many there are, which is
// enough. `listed` is the visitor's table, with a row for each of the rival's mistakes.
pub proof fn the_count_leaves_none_to_hide(puzzle: Puzzle, rival: [Manuscript], listed: [Mistake]) {
  require fits(puzzle, rival), listed.size <= puzzle.tree.all_mistakes().size
  require every manuscript in rival { are_among(manuscript.mistakes, listed) }
  claim hides_no_mistake(ids_of(puzzle.words), rival)

  ids = ids_of(puzzle.words)
  real = puzzle.tree.all_mistakes()
  prove every mistake in real { listed.has(mistake) } by { rival_has_it(puzzle, rival, mistake) }
  prove every b in 0..real.size {
    every a in 0..b { real[a].at < real[b].at }
  }

  pigeonhole(real, mistake => mistake, listed)
  prove every mistake in listed { was_made(puzzle.tree.manuscripts, mistake) }
  prove every manuscript in rival {
    every fewer: List<Mistake> {
      if are_among(fewer, manuscript.mistakes) and explain(fewer, ids, text_of(ids, manuscript)) {
        are_among(manuscript.mistakes, fewer)
      }
    }
  } by {
    prove every mistake in manuscript.mistakes { was_made(puzzle.tree.manuscripts, mistake) }
    each_one_shows(ids, fewer, manuscript.mistakes, ids.size)
  }
}

proof fn survives_in_both(ids: [Int], one: [Manuscript], a: Int, other: [Manuscript], b: Int) {
  require 0 <= a < one.size, 0 <= b < other.size, are_alike(one, a, other, b)
  require keeps_the_rules(other), scraps_appear_in(ids, one, other), scraps_agree(ids, one, other)
  claim if not one[a].is_lost { not other[b].is_lost }

  prove every scrap in 0..other.size {
    if are_same_scrap(ids, one[a], other[scrap]) { scrap == b }
  } by {
    if scrap != b {
      uniqueness.no_two_manuscripts_are_alike(other, min(scrap, b), max(scrap, b))
    }
  }
}
