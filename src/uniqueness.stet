// A proof that only one tree fits the surviving manuscripts. Nothing here runs.
//
// A manuscript is identified by its set of mistakes. Take two trees that keep the rules, and whose
// survivors have the same sets. A lost copy has just the mistakes that two of its children share,
// so the other tree has that copy too, where their lines meet. And a copy's parent is the
// manuscript that has the most of its mistakes without having them all, which is the same one in
// both trees.
import ./scribe { Mistake }
import ./stemma { Manuscript, arises_in, has }

// The rules of descent that the visitor is told. They're fewer than a Stemma's, so a rival tree may
// have mistakes that are side by side.
pub spec fn keeps_the_rules(tree: [Manuscript]) -> Bool {
  stemma.is_tree(tree)
    and stemma.keeps_mistakes(tree)
    and stemma.every_scribe_slips(tree)
    and stemma.no_mistake_arises_twice(tree)
    and stemma.lost_copies_fork(tree)
}

// Whether `a` in `one` and `b` in `other` have the same mistakes.
pub spec fn are_alike(one: [Manuscript], a: Int, other: [Manuscript], b: Int) -> Bool {
  every mistake: Mistake { has(one, a, mistake) == has(other, b, mistake) }
}

// Whether `other` has a manuscript with the same mistakes as `a` in `one`.
pub spec fn appears_in(one: [Manuscript], a: Int, other: [Manuscript]) -> Bool {
  any b in 0..other.size { are_alike(one, a, other, b) }
}

pub spec fn survivors_appear_in(one: [Manuscript], other: [Manuscript]) -> Bool {
  every a in 0..one.size { one[a].is_lost or appears_in(one, a, other) }
}

// The rival may list its manuscripts in another order, and have any number of lost copies.
pub proof fn only_one_tree_fits(key: [Manuscript], rival: [Manuscript]) {
  require keeps_the_rules(key), keeps_the_rules(rival)
  require survivors_appear_in(key, rival), survivors_appear_in(rival, key)

  // They have the same manuscripts, including the lost ones.
  claim every a in 0..key.size { appears_in(key, a, rival) } by {
    lost_copies_appear(key, a, rival)
  }

  claim every b in 0..rival.size { appears_in(rival, b, key) }

  // Each manuscript has the same parent in both.
  claim every a in 0..key.size {
    every b in 0..rival.size {
      if are_alike(key, a, rival, b) { are_alike(key, key[a].parent, rival, rival[b].parent) }
    }
  } by {
    parents_agree(key, a, rival, b)
  }
}

pub proof fn no_two_manuscripts_are_alike(tree: [Manuscript], a: Int, b: Int) {
  require keeps_the_rules(tree)
  require 0 <= a < b < tree.size
  claim not are_alike(tree, a, tree, b)

  descends(tree, b, a)
}

// If `heir` has a mistake that arose in `source`, it comes no earlier and has all the others too.
spec fn passes_on_all(tree: [Manuscript], source: Int, heir: Int) -> Bool {
  every own: Mistake {
    if arises_in(tree, source, own) and has(tree, heir, own) {
      source <= heir and every mistake: Mistake {
        if has(tree, source, mistake) { has(tree, heir, mistake) }
      }
    }
  }
}

proof fn descends(tree: [Manuscript], source: Int, heir: Int) {
  require keeps_the_rules(tree)
  require 0 < source < tree.size, 0 <= heir < tree.size
  decreases heir
  claim passes_on_all(tree, source, heir)

  if heir > 0 { descends(tree, source, tree[heir].parent) }
}

spec fn has_what_they_share(tree: [Manuscript], at: Int, a: Int, b: Int) -> Bool {
  every mistake: Mistake {
    has(tree, at, mistake) == (has(tree, a, mistake) and has(tree, b, mistake))
  }
}

// The mistakes that two manuscripts share are those of their nearest common ancestor.
proof fn lines_meet(tree: [Manuscript], a: Int, b: Int) {
  require keeps_the_rules(tree)
  require 0 <= a < tree.size, 0 <= b < tree.size
  decreases a + b
  claim any at in 0..tree.size { has_what_they_share(tree, at, a, b) }

  if a > b {
    descends(tree, a, b)
    lines_meet(tree, tree[a].parent, b)
  } else if b > a {
    descends(tree, b, a)
    lines_meet(tree, a, tree[b].parent)
  }
}

proof fn lost_copies_appear(one: [Manuscript], at: Int, other: [Manuscript]) {
  require keeps_the_rules(one), keeps_the_rules(other)
  require 0 <= at < one.size, survivors_appear_in(one, other)
  decreases one.size - at
  claim appears_in(one, at, other)

  if one[at].is_lost {
    prove every later in at + 1..one.size { appears_in(one, later, other) } by {
      lost_copies_appear(one, later, other)
    }

    prove every a in 1..one.size {
      every b in 1..one.size {
        if a != b and one[a].parent == at and one[b].parent == at { appears_in(one, at, other) }
      }
    } by {
      // Two children share just what they inherited, since no mistake arises twice.
      prove has_what_they_share(one, at, a, b)
      shared_mistakes_appear(one, at, a, b, other)
    }
  }
}

proof fn shared_mistakes_appear(one: [Manuscript], at: Int, a: Int, b: Int, other: [Manuscript]) {
  require keeps_the_rules(one), keeps_the_rules(other)
  require has_what_they_share(one, at, a, b), appears_in(one, a, other), appears_in(one, b, other)
  claim appears_in(one, at, other)

  prove every like_a in 0..other.size {
    every like_b in 0..other.size {
      if are_alike(one, a, other, like_a) and are_alike(one, b, other, like_b) {
        appears_in(one, at, other)
      }
    }
  } by {
    lines_meet(other, like_a, like_b)
  }
}

proof fn parents_agree(one: [Manuscript], a: Int, other: [Manuscript], b: Int) {
  require keeps_the_rules(one), keeps_the_rules(other)
  require 0 <= a < one.size, 0 <= b < other.size
  require survivors_appear_in(one, other), survivors_appear_in(other, one)
  claim if are_alike(one, a, other, b) { are_alike(one, one[a].parent, other, other[b].parent) }

  if are_alike(one, a, other, b) {
    inherits_in_both(one, a, other, b)
    inherits_in_both(other, b, one, a)
  }
}

// What a copy inherits in one tree can't be its own mistake in the other.
proof fn inherits_in_both(one: [Manuscript], a: Int, other: [Manuscript], b: Int) {
  require keeps_the_rules(one), keeps_the_rules(other)
  require 0 <= a < one.size, 0 <= b < other.size
  require survivors_appear_in(one, other), are_alike(one, a, other, b)
  claim every mistake: Mistake {
    if has(one, one[a].parent, mistake) { has(other, other[b].parent, mistake) }
  }

  if a > 0 and b > 0 {
    lost_copies_appear(one, one[a].parent, other)
    prove every heir in 0..other.size { passes_on_all(other, b, heir) } by {
      descends(other, b, heir)
    }
  }
}
