// A proof that only one tree fits the surviving manuscripts. Nothing here runs.
//
// A manuscript is identified by its set of mistakes. Take two trees that keep the rules, and whose
// survivors have the same sets. A lost copy has just the mistakes that two of its children share,
// so the other tree has that copy too, where their lines meet. And a copy's parent is the
// manuscript that has the most of its mistakes without having them all, which is the same one in
// both trees.
import ./scribe { Mistake }
import ./stemma { Manuscript, Stemma, arises_in, has }

// Whether `a` in `one` and `b` in `other` have the same mistakes.
spec fn are_alike(one: Stemma, a: Int, other: Stemma, b: Int) -> Bool {
  every mistake: Mistake {
    has(one.manuscripts, a, mistake) == has(other.manuscripts, b, mistake)
  }
}

// Whether `other` has a manuscript with the same mistakes as `a` in `one`.
spec fn appears_in(one: Stemma, a: Int, other: Stemma) -> Bool {
  any b in 0..other.manuscripts.size { are_alike(one, a, other, b) }
}

spec fn survivors_appear_in(one: Stemma, other: Stemma) -> Bool {
  every a in 0..one.manuscripts.size { one.manuscripts[a].is_lost or appears_in(one, a, other) }
}

// The rival may list its manuscripts in another order, and have any number of lost copies.
pub proof fn only_one_tree_fits(key: Stemma, rival: Stemma) {
  require survivors_appear_in(key, rival), survivors_appear_in(rival, key)

  // They have the same manuscripts, including the lost ones.
  claim every a in 0..key.manuscripts.size { appears_in(key, a, rival) } by {
    lost_copies_appear(key, a, rival)
  }

  claim every b in 0..rival.manuscripts.size { appears_in(rival, b, key) }

  // Each manuscript has the same parent in both.
  claim every a in 0..key.manuscripts.size {
    every b in 0..rival.manuscripts.size {
      if are_alike(key, a, rival, b) {
        are_alike(key, key.manuscripts[a].parent, rival, rival.manuscripts[b].parent)
      }
    }
  } by {
    parents_agree(key, a, rival, b)
  }
}

pub proof fn no_two_manuscripts_are_alike(tree: Stemma, a: Int, b: Int) {
  require 0 <= a < b < tree.manuscripts.size
  claim not are_alike(tree, a, tree, b)

  descends(tree, b, a)
}

// If `heir` has a mistake that arose in `source`, it comes no earlier and has all the others too.
spec fn passes_on_all(tree: Stemma, source: Int, heir: Int) -> Bool {
  every own: Mistake {
    if arises_in(tree.manuscripts, source, own) and has(tree.manuscripts, heir, own) {
      source <= heir and every mistake: Mistake {
        if has(tree.manuscripts, source, mistake) { has(tree.manuscripts, heir, mistake) }
      }
    }
  }
}

proof fn descends(tree: Stemma, source: Int, heir: Int) {
  require 0 < source < tree.manuscripts.size, 0 <= heir < tree.manuscripts.size
  decreases heir
  claim passes_on_all(tree, source, heir)

  if heir > 0 { descends(tree, source, tree.manuscripts[heir].parent) }
}

spec fn has_what_they_share(tree: Stemma, at: Int, a: Int, b: Int) -> Bool {
  every mistake: Mistake {
    has(tree.manuscripts, at, mistake)
      == (has(tree.manuscripts, a, mistake) and has(tree.manuscripts, b, mistake))
  }
}

// The mistakes that two manuscripts share are those of their nearest common ancestor.
proof fn lines_meet(tree: Stemma, a: Int, b: Int) {
  require 0 <= a < tree.manuscripts.size, 0 <= b < tree.manuscripts.size
  decreases a + b
  claim any at in 0..tree.manuscripts.size { has_what_they_share(tree, at, a, b) }

  if a > b {
    descends(tree, a, b)
    lines_meet(tree, tree.manuscripts[a].parent, b)
  } else if b > a {
    descends(tree, b, a)
    lines_meet(tree, a, tree.manuscripts[b].parent)
  }
}

proof fn lost_copies_appear(one: Stemma, at: Int, other: Stemma) {
  require 0 <= at < one.manuscripts.size, survivors_appear_in(one, other)
  decreases one.manuscripts.size - at
  claim appears_in(one, at, other)

  if one.manuscripts[at].is_lost {
    prove every later in at + 1..one.manuscripts.size { appears_in(one, later, other) } by {
      lost_copies_appear(one, later, other)
    }

    prove every a in 1..one.manuscripts.size {
      every b in 1..one.manuscripts.size {
        if a != b and one.manuscripts[a].parent == at and one.manuscripts[b].parent == at {
          appears_in(one, at, other)
        }
      }
    } by {
      // Two children share just what they inherited, since no mistake arises twice.
      prove has_what_they_share(one, at, a, b)
      shared_mistakes_appear(one, at, a, b, other)
    }
  }
}

proof fn shared_mistakes_appear(one: Stemma, at: Int, a: Int, b: Int, other: Stemma) {
  require has_what_they_share(one, at, a, b), appears_in(one, a, other), appears_in(one, b, other)
  claim appears_in(one, at, other)

  prove every like_a in 0..other.manuscripts.size {
    every like_b in 0..other.manuscripts.size {
      if are_alike(one, a, other, like_a) and are_alike(one, b, other, like_b) {
        appears_in(one, at, other)
      }
    }
  } by {
    lines_meet(other, like_a, like_b)
  }
}

proof fn parents_agree(one: Stemma, a: Int, other: Stemma, b: Int) {
  require 0 <= a < one.manuscripts.size, 0 <= b < other.manuscripts.size
  require survivors_appear_in(one, other), survivors_appear_in(other, one)
  claim if are_alike(one, a, other, b) {
    are_alike(one, one.manuscripts[a].parent, other, other.manuscripts[b].parent)
  }

  if are_alike(one, a, other, b) {
    inherits_in_both(one, a, other, b)
    inherits_in_both(other, b, one, a)
  }
}

// What a copy inherits in one tree can't be its own mistake in the other.
proof fn inherits_in_both(one: Stemma, a: Int, other: Stemma, b: Int) {
  require 0 <= a < one.manuscripts.size, 0 <= b < other.manuscripts.size
  require survivors_appear_in(one, other), are_alike(one, a, other, b)
  claim every mistake: Mistake {
    if has(one.manuscripts, one.manuscripts[a].parent, mistake) {
      has(other.manuscripts, other.manuscripts[b].parent, mistake)
    }
  }

  if a > 0 and b > 0 {
    lost_copies_appear(one, one.manuscripts[a].parent, other)
    prove every heir in 0..other.manuscripts.size { passes_on_all(other, b, heir) } by {
      descends(other, b, heir)
    }
  }
}
