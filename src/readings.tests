fn letters(text: Str) -> List<Int> { text.bytes.map(byte => Int(byte)) }
fn of(original: Str, copied: Str) -> Readings { count(letters(original), letters(copied)) }

test "mistakes among different words have one reading" {
  expect of("abcdef", each("abcdef", "bcdef", "abcdeff", "abdcef", "bdceff", "")) == :one
}

test "twins can be read in several ways" {
  expect of("aab", "ab") == :several
  expect of("aba", "baa") == :several
  expect of("abcabc", "abc") == :several
}

test "no mistake adds a word, triples one or moves one far" {
  expect of("abc", each("abxc", "aaabc", "cab")) == :impossible
}

// Lists what comes out for every way of copying `original`.
fn every_copy(original: [Int]) -> List<List<Int>> {
  word = original.first() else return [[]]
  var copies = List<List<Int>>()
  for rest in every_copy(original[1..]) {
    copies.append([rest, [word] + rest, [word, word] + rest])
  }

  if original.size >= 2 {
    for rest in every_copy(original[2..]) { copies.push([original[1], word] + rest) }
  }

  copies
}

type Letter = Int where 0 <= it <= 2
type ShortText = List<Letter> where it.size <= 6

test "agrees with trying every way to copy" (text: ShortText, other: ShortText, pick: u16) {
  original = text.map(letter => Int(letter))
  copies = every_copy(original)
  for copied in [copies[Int(pick) % copies.size], other.map(letter => Int(letter))] {
    expected: Readings = match copies.count(made => made == copied) {
      0 => :impossible
      1 => :one
      else => :several
    }

    expect count(original, copied) == expected
  }
}
