fn letters(text: Str) -> List<Int> { text.bytes.map(byte => Int(byte)) }

fn shows(original: Str, copied: Str, mistakes: [(Kind, Size)]) -> Bool {
  all_include(
    letters(original),
    letters(copied),
    mistakes.map(((kind, at)) => Mistake { kind, at }),
  )
}

test "mistakes among different words can't be missed" {
  expect shows("abcdef", "abcdef", [])
  expect shows("abcdef", "bdceff", [(:drop, 0), (:swap, 2), (:repeat, 5)])
  expect shows("ab", "", [(:drop, 0), (:drop, 1)])
  expect not shows("abcdef", "bcdef", [(:drop, 1)])
}

test "a mistake in a twin can be read in another way" {
  expect not shows("aab", "ab", [(:drop, 0)])
  expect not shows("aba", "baa", [(:swap, 0)])
  expect not shows("abcabc", "abc", [(:drop, 0), (:drop, 1), (:drop, 2)])
}

test "twins that were copied faithfully do no harm" {
  expect shows("aabcd", "aabcd", [])
  expect shows("aabcd", "aabd", [(:drop, 3)])
}

test "no mistake adds a word, triples one or moves one far" {
  expect not shows("abc", each("abxc", "aaabc", "cab"), [])
}

data Attempt { text: List<Int> = [], mistakes: List<Mistake> = [] }

fn Attempt.after(self, words: List<Int>, kind: Kind, at: Size) -> Attempt {
  Attempt { text: words + @text, mistakes: @mistakes + [Mistake { kind, at }] }
}

// Lists every way of copying `original` from `at` on.
fn every_copy(original: [Int], at: Size) -> List<Attempt> {
  word = original.get(at) else return [Attempt {}]
  var copies = List<Attempt>()
  for rest in every_copy(original, at + 1) {
    copies.push(Attempt { ..rest, text: [word] + rest.text })
    copies.append([rest.after([], :drop, at), rest.after([word, word], :repeat, at)])
  }

  if original.get(at + 1) is some(second) {
    for rest in every_copy(original, at + 2) { copies.push(rest.after([second, word], :swap, at)) }
  }

  copies
}

type Letter = Int where 0 <= it <= 2
type ShortText = List<Letter> where it.size <= 6

test "agrees with trying every way to copy" (text: ShortText, other: ShortText, pick: u16) {
  original = text.map(letter => Int(letter))
  copies = every_copy(original, 0)
  picked = copies[Int(pick) % copies.size]
  for copied in [picked.text, other.map(letter => Int(letter))] {
    found = copies.filter(made => made.text == copied)
    expected = not found.is_empty()
      and found.all(made => picked.mistakes.all(mistake => made.mistakes.has(mistake)))
    expect all_include(original, copied, picked.mistakes) == expected
  }
}
