// Why `all_include` overlooks no reading. Follow any reading through the original: at each word,
// the rows have an entry for it that's no more than the number of `mistakes` that it has used so
// far. So if the last entry is all of them, it has used them all.
part of readings

spec fn is_at_most(row: [Int?], n: Int, limit: Int) -> Bool {
  0 <= n < row.size and row[n] is some(fewest) and fewest <= limit
}

spec fn is_no_higher(row: [Int?], before: [Int?]) -> Bool {
  every n in 0..before.size {
    if before[n] is some(fewest) { is_at_most(row, n, fewest) }
  }
}

spec fn price(mistakes: [Mistake], kind: Kind, at: Int) -> Int {
  if makes(mistakes, kind, at) { 1 } else { 0 }
}

// Whether the later rows allow for each thing that a scribe could do next, after writing `n` words.
spec fn is_carried(
  here: [Int?],
  next: [Int?],
  after_next: [Int?],
  original: [Int],
  copied: [Int],
  mistakes: [Mistake],
  at: Int,
  n: Int,
) -> Bool {
  used = (here.get(n) else none) else return true
  word = original.get(at) else return true
  is_at_most(next, n, used + price(mistakes, :drop, at))
    and (if copied.get(n) == word { is_at_most(next, n + 1, used) })
    and (if copied.get(n) == word and copied.get(n + 1) == word {
      is_at_most(next, n + 2, used + price(mistakes, :repeat, at))
    })
    and (if copied.get(n + 1) == word and copied.get(n) == original.get(at + 1) {
      is_at_most(after_next, n + 2, used + price(mistakes, :swap, at))
    })
}

// How many of `mistakes` the reading has before the word at `at`.
spec fn used_before(reading: [Mistake], mistakes: [Mistake], at: Int) -> Int {
  mistakes.count(mistake => mistake.at < at and reading.has(mistake))
}

spec fn allows(
  row: [Int?],
  reading: [Mistake],
  original: [Int],
  mistakes: [Mistake],
  at: Int,
) -> Bool {
  is_at_most(row, copy_of(original, reading, at).size, used_before(reading, mistakes, at))
}

// A reading that's halfway through a swap is already in the next row.
spec fn tracks(
  here: [Int?],
  next: [Int?],
  reading: [Mistake],
  original: [Int],
  mistakes: [Mistake],
  at: Int,
) -> Bool {
  if makes(reading, :swap, at - 1) {
    allows(next, reading, original, mistakes, at + 1)
  } else {
    allows(here, reading, original, mistakes, at)
  }
}

proof fn keeps_track(
  here: [Int?],
  next_before: [Int?],
  next: [Int?],
  after_next: [Int?],
  reading: [Mistake],
  original: [Int],
  copied: [Int],
  mistakes: [Mistake],
  at: Int,
) {
  require 0 <= at < original.size, explain(reading, original, copied)
  require tracks(here, next_before, reading, original, mistakes, at),
    is_no_higher(next, next_before)
  require every n in 0..here.size {
    is_carried(here, next, after_next, original, copied, mistakes, at, n)
  }

  claim tracks(next, after_next, reading, original, mistakes, at + 1)

  if makes(reading, :swap, at - 1) { return }

  scribe.copy_is_kept(original, reading, at + 1, original.size)
  uses_more(reading, mistakes, at)
  if makes(reading, :swap, at) {
    // No other mistake involves either of the swapped words.
    prove not makes(reading, :drop, at) and not makes(reading, :repeat, at)
    prove not makes(reading, :drop, at + 1)
      and not makes(reading, :repeat, at + 1)
      and not makes(reading, :swap, at + 1)
    scribe.copy_is_kept(original, reading, at + 2, original.size)
  }
}

proof fn uses_more(reading: [Mistake], mistakes: [Mistake], at: Int) {
  claim used_before(reading, mistakes, at) <= used_before(reading, mistakes, at + 1)
  claim every kind: Kind {
    if makes(reading, kind, at) {
      used_before(reading, mistakes, at) + price(mistakes, kind, at)
        <= used_before(reading, mistakes, at + 1)
    }
  }
}
