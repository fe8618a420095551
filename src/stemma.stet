// A stemma is a family tree of manuscripts. This module has the rules of such a tree, and the only
// ways to grow one.
import ./scribe { Mistake, are_apart }

pub const original = 0  // The original's position in every list of manuscripts.

pub data Manuscript {
  parent: Size,             // What it was copied from. The original names itself.
  mistakes: List<Mistake>,  // Both those that it inherited and its own.
  is_lost: Bool = false,
}

pub type Stemma { pub readonly manuscripts: List<Manuscript> }
  claim is_tree(@manuscripts)
  claim keeps_mistakes(@manuscripts)
  claim every_scribe_slips(@manuscripts)
  claim no_mistake_arises_twice(@manuscripts)
  claim lost_copies_fork(@manuscripts)
  claim every manuscript in @manuscripts { are_apart(manuscript.mistakes) }
  claim all_mistakes_are_apart(@manuscripts)

// The original survives and is faultless, and each copy comes after its parent.
pub spec fn is_tree(tree: [Manuscript]) -> Bool {
  tree.size > 0
    and tree[original].parent == original
    and tree[original].mistakes.is_empty()
    and not tree[original].is_lost
    and every at in 1..tree.size { tree[at].parent < at }
}

pub spec fn has(tree: [Manuscript], at: Int, mistake: Mistake) -> Bool {
  0 <= at < tree.size and tree[at].mistakes.has(mistake)
}

pub spec fn arises_in(tree: [Manuscript], at: Int, mistake: Mistake) -> Bool {
  has(tree, at, mistake) and not has(tree, tree[at].parent, mistake)
}

pub spec fn keeps_mistakes(tree: [Manuscript]) -> Bool {
  every at in 1..tree.size {
    every mistake: Mistake {
      if has(tree, tree[at].parent, mistake) { has(tree, at, mistake) }
    }
  }
}

pub spec fn every_scribe_slips(tree: [Manuscript]) -> Bool {
  every at in 1..tree.size {
    any mistake: Mistake { arises_in(tree, at, mistake) }
  }
}

pub spec fn no_mistake_arises_twice(tree: [Manuscript]) -> Bool {
  every a in 1..tree.size {
    every b in 1..tree.size {
      every mistake: Mistake {
        if arises_in(tree, a, mistake) and arises_in(tree, b, mistake) { a == b }
      }
    }
  }
}

pub spec fn was_made(tree: [Manuscript], mistake: Mistake) -> Bool {
  any at in 0..tree.size { has(tree, at, mistake) }
}

// Even those on different branches have a word between them.
pub spec fn all_mistakes_are_apart(tree: [Manuscript]) -> Bool {
  every a: Mistake {
    every b: Mistake {
      if was_made(tree, a) and was_made(tree, b) { a == b or a.is_clear_of(b) }
    }
  }
}

pub spec fn forks(tree: [Manuscript], at: Int) -> Bool {
  any a in 1..tree.size {
    any b in 1..tree.size { a != b and tree[a].parent == at and tree[b].parent == at }
  }
}

pub spec fn lost_copies_fork(tree: [Manuscript]) -> Bool {
  every at in 1..tree.size {
    if tree[at].is_lost { forks(tree, at) }
  }
}

// Returns a stemma that has only the original.
pub fn Stemma.new() -> Stemma {
  Stemma { manuscripts: [Manuscript { parent: original, mistakes: [] }] }
}

// Has a scribe copy `parent`, and add the mistakes `own`.
pub fn Stemma.add_copy(edit self, parent: Size, own: [Mistake]) {
  require parent < @manuscripts.size, not own.is_empty()
  require every a in own {
    every b in own { a == b or a.is_clear_of(b) }
  }

  require every manuscript in @manuscripts {
    every earlier in manuscript.mistakes {
      every mistake in own { mistake.is_clear_of(earlier) }
    }
  }

  claim every mistake: Mistake {
    was_made(@manuscripts, mistake) == (was_made(old @manuscripts, mistake) or own.has(mistake))
  }

  spec before = @manuscripts
  mistakes = @manuscripts[parent].mistakes + own
  @manuscripts.push(Manuscript { parent, mistakes })
  prove every at in 0..before.size {
    every mistake: Mistake { has(@manuscripts, at, mistake) == has(before, at, mistake) }
  }

  prove every at in 1..before.size {
    every mistake: Mistake {
      arises_in(@manuscripts, at, mistake) == arises_in(before, at, mistake)
    }
  }

  prove every mistake: Mistake {
    arises_in(@manuscripts, before.size, mistake) == own.has(mistake)
  }

  prove arises_in(@manuscripts, before.size, own[0])
}

// Returns the copies that were made directly from `parent`.
pub fn Stemma.children(self, parent: Size) -> List<Size> {
  claim every child: Size {
    result.has(child) == (0 < child < @manuscripts.size and @manuscripts[child].parent == parent)
  }

  claim every at in 1..result.size { result[at - 1] < result[at] }

  var children = List<Size>()
  for at in 1..@manuscripts.size {
    if @manuscripts[at].parent == parent { children.push(at) }
  }

  children
}

pub fn Stemma.may_withhold(self, at: Size) -> Bool {
  claim result == (at != original and forks(@manuscripts, at))

  at != original and @children(at).size >= 2
}

pub fn Stemma.withhold(edit self, at: Size) {
  require @may_withhold(at)

  @manuscripts[at].is_lost = true
}

// Returns the mistakes that were first made in this manuscript.
pub fn Stemma.own_mistakes(self, at: Size) -> List<Mistake> {
  claim every mistake: Mistake { result.has(mistake) == arises_in(@manuscripts, at, mistake) }

  inherited = @manuscripts[@manuscripts[at].parent].mistakes
  @manuscripts[at].mistakes.filter(mistake => not inherited.has(mistake))
}

// Returns the length of the longest line of copies that descends from this manuscript.
pub fn Stemma.generations_below(self, at: Size) -> Int {
  @children(at).map(child => 1 + @generations_below(child)).max() else 0
}

// Returns how many lines of descent end at or below this manuscript.
pub fn Stemma.breadth(self, at: Size) -> Int {
  children = @children(at)
  if children.is_empty() { 1 } else { children.sum(child => @breadth(child)) }
}

// Returns each of the tree's mistakes once, in the order of the passage.
pub fn Stemma.all_mistakes(self) -> List<Mistake> {
  claim every mistake: Mistake { result.has(mistake) == was_made(@manuscripts, mistake) }
  claim every at in 1..result.size { result[at - 1].at < result[at].at }

  Set.of(@manuscripts.flat_map(each => each.mistakes)).keys().sorted_by(mistake => mistake.at)
}
