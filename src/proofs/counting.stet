// Why a rival that has no more mistakes than the sheet says can't hide one. It needs every one of
// the key's mistakes, so it has no others, and each of those changes any copy that it's added to.
part of answer

// Each of the key's mistakes is in some scrap, and so in the rival.
proof fn rival_has_it(puzzle: Puzzle, rival: [Manuscript], mistake: Mistake) {
  require fits(puzzle, rival), was_made(puzzle.tree.manuscripts, mistake)
  claim any manuscript in rival { manuscript.mistakes.has(mistake) }

  key = puzzle.tree.manuscripts
  prove every at in 0..key.size {
    if stemma.has(key, at, mistake) { survives(key, mistake) }
  }
}

spec fn survives(tree: [Manuscript], mistake: Mistake) -> Bool {
  any at in 0..tree.size { not tree[at].is_lost and stemma.has(tree, at, mistake) }
}

// The mistakes are apart, and each starts on a word that differs from the next.
spec fn are_plain(ids: [Int], mistakes: [Mistake]) -> Bool {
  scribe.are_apart(mistakes) and every mistake in mistakes {
    mistake.end() <= ids.size and ids.get(mistake.at) != ids.get(mistake.at + 1)
  }
}

// Two copies would differ at the first mistake that only one of them has.
proof fn each_one_shows(ids: [Int], fewer: [Mistake], more: [Mistake], count: Int) {
  require are_plain(ids, more), are_among(fewer, more), 0 <= count <= ids.size
  require copy_of(ids, fewer, ids.size) == copy_of(ids, more, ids.size)
  decreases count
  claim copy_of(ids, fewer, count) == copy_of(ids, more, count)
  claim every mistake in more { mistake.at >= count or fewer.has(mistake) }

  if count == 0 { return }
  at = count - 1
  each_one_shows(ids, fewer, more, at)
  prove every mistake in more {
    if mistake.at == at { fewer.has(mistake) }
  } by {
    if not fewer.has(mistake) { first_one_shows(ids, fewer, more, mistake) }
  }

  prove scribe.in_place_of(fewer, at) == scribe.in_place_of(more, at)
  scribe.copy_grows(ids, fewer, at)
}

proof fn first_one_shows(ids: [Int], fewer: [Mistake], more: [Mistake], extra: Mistake) {
  require are_plain(ids, more), are_among(fewer, more), more.has(extra), not fewer.has(extra)
  require copy_of(ids, fewer, extra.at) == copy_of(ids, more, extra.at)
  claim copy_of(ids, fewer, ids.size) != copy_of(ids, more, ids.size)

  at = extra.at
  prove scribe.in_place_of(fewer, at) == [at] and scribe.in_place_of(fewer, at + 1) == [at + 1]
  prove match extra.kind {
    :drop =>
      scribe.in_place_of(more, at).is_empty() and scribe.in_place_of(more, at + 1) == [at + 1]
    :repeat => scribe.in_place_of(more, at) == [at, at]
    :swap => scribe.in_place_of(more, at) == [at + 1]
  }

  scribe.copy_grows(ids, fewer, at)
  scribe.copy_grows(ids, more, at)
  if at + 1 < ids.size {
    scribe.copy_grows(ids, fewer, at + 1)
    scribe.copy_grows(ids, more, at + 1)
    scribe.copy_is_kept(ids, fewer, at + 2, ids.size)
    scribe.copy_is_kept(ids, more, at + 2, ids.size)
    n = copy_of(ids, fewer, at).size
    prove copy_of(ids, fewer, ids.size)[n] == ids[at]
      and copy_of(ids, fewer, ids.size)[n + 1] == ids[at + 1]
    prove if extra.kind is :repeat {
      copy_of(ids, more, ids.size)[n + 1] == ids[at]
    } else {
      copy_of(ids, more, ids.size)[n] == ids[at + 1]
    }
  } else {
    prove copy_of(ids, fewer, ids.size).size != copy_of(ids, more, ids.size).size
  }
}
