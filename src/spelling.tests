import random
import ./passage
import ./puzzle

fn ids(text: Str) -> List<Int> { passage.split(text).map(word => word.id) }

test "words that read the same share an id" {
  expect ids("The cat, “the” CAT cats") == [0, 1, 0, 1, 2]
  expect ids("caf\u{e9} cafe\u{301} cafe \u{fb01}n fin") == [0, 0, 1, 2, 2]
}

test "a doubled Turkish word has a twin, though it starts with a capital" {
  expect ids("Işıl ışıl İyi iyi") == [0, 0, 1, 1]
}

test "every letter reads the same as its capital and its small form" {
  var differing = List<Char>()
  for code in 0..0x20000 {
    c = Char.of(u32(code)) else continue
    if not (unicode.is_upper(c) or unicode.is_lower(c)) { continue }
    forms = "{c} {unicode.upper_char(c)} {unicode.lower_char(c)} {unicode.title_char(c)}"
    if ids(forms) != [0, 0, 0, 0] { differing.push(c) }
  }

  expect differing == []
}

test "lookalikes share an id, but only in a passage that mixes their scripts" {
  expect ids("cop сор, Сор ΤΟ to ТО") == [0, 0, 0, 1, 1, 1]
  expect ids("mg \u{b5}g") == [0, 1]
}

test "beside other scripts, no two letters of one script become the same" {
  script = each(unicode.Script.latin, unicode.Script.greek, unicode.Script.cyrillic)
  var letters = ""
  for code in 0..0x20000 {
    if Char.of(u32(code)) is some(c) and unicode.script(c) == script { letters.add("{c} ") }
  }

  alone = ids(letters)
  expect ids("{letters} z ж λ")[..alone.size] == alone
}

// The letters in each group look alike, as capitals or as small letters, and are from different
// scripts. The first is Latin.
const alike =
  "aаα bвβ cс dԁ eеε fϝ hнη iіι jјϳ kкκ mмμ nν oоο pрρ qԛ sѕ tтτ vѵ wԝ xхχ yуυ zζ ëё ïїϊ óό"

test "no mistake falls within two words of a lookalike" (seed: u32) {
  groups = alike.words().map(group => group.char_list())
  var rng = random.new(seed)
  for group in groups {
    // Two words, one or two apart, differ just in the script of one letter, and maybe in its case.
    pair = rng.sample(group, 2).map(c => if rng.chance(0.5) { unicode.upper_char(c) } else { c })
    (first, gap) = (rng.between(0, 9), rng.between(1, 2))
    var words = List.filled_by(12, at => "{at}")
    words[first] = "{pair[0]}1"
    words[first + gap] = "{pair[1]}1"
    for mistake in puzzle.make(words.join(" "), :easy, seed, :prose).tree.all_mistakes() {
      expect not mistake.covers(first) and not mistake.covers(first + gap)
    }
  }
}
