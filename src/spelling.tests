import ./passage

fn ids(text: Str) -> List<Int> { passage.split(text).map(word => word.id) }

test "words that read the same share an id" {
  expect ids("The cat, “the” CAT cats") == [0, 1, 0, 1, 2]
  expect ids("caf\u{e9} cafe\u{301} cafe \u{fb01}n fin") == [0, 0, 1, 2, 2]
}

test "a doubled Turkish word has a twin, though it starts with a capital" {
  expect ids("Işıl ışıl İyi iyi") == [0, 0, 1, 1]
}

test "every letter reads the same as its capital and its small form" {
  var differing = List<Char>()
  for code in 0..0x20000 {
    c = Char.of(u32(code)) else continue
    if not (unicode.is_upper(c) or unicode.is_lower(c)) { continue }
    forms = "{c} {unicode.upper_char(c)} {unicode.lower_char(c)} {unicode.title_char(c)}"
    if ids(forms) != [0, 0, 0, 0] { differing.push(c) }
  }

  expect differing == []
}

test "lookalikes share an id, but only in a passage that mixes their scripts" {
  expect ids("cop сор, Сор ΤΟ to ТО") == [0, 0, 0, 1, 1, 1]
  expect ids("mg \u{b5}g") == [0, 1]
}

test "beside other scripts, no two letters of one script become the same" {
  script = each(unicode.Script.latin, unicode.Script.greek, unicode.Script.cyrillic)
  var letters = ""
  for code in 0..0x20000 {
    if Char.of(u32(code)) is some(c) and unicode.script(c) == script { letters.add("{c} ") }
  }

  alone = ids(letters)
  expect ids("{letters} z ж λ")[..alone.size] == alone
}
