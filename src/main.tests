// These tests run the real main on a simulated machine.
import server/scenarios {
  CommandResult, check_all_or_nothing, check_concurrent, read_file, run_command, write_file,
}
import ./samples { fox }
import ./widths

const books: Str = embed "../passages/books.txt"
const easy_one = "--out out --level easy --seed 1"

const tyger = """
  Tyger Tyger, burning bright,
  In the forests of the night;
  What immortal hand or eye,
  Could frame thy fearful symmetry?

  In what distant deeps or skies
  Burnt the fire of thine eyes?
  On what wings dare he aspire?
  What the hand, dare seize the fire?
  """

const one_tyger = "--level hard --seed 3 --count 1 --paper letter --title 'The Tyger'"

// Running the command

fn with_tool(scene: fn()) {
  scenarios.run(main, autostart: false, files: [("in", books)], scene)
}

// How a run ends that saves a sheet of two pages and a key of one.
fn three_pages(label: Str, folder: Str = "out") -> CommandResult {
  CommandResult { stdout: "Saved sheet-1.svg, sheet-2.svg, key-1.svg in {folder} ({label})\n" }
}

fn too_repetitive() -> CommandResult {
  CommandResult {
    exit_code: 1,
    stderr: "scribes: the passage repeats itself too much for its mistakes to be told apart\n",
  }
}

// Expects a run to fail with this code, and to save no sheet. Returns its message.
fn refusal(command: Str, input: Str, exit_code: Int) -> Text {
  ran = run_command(command, input: input)
  expect ran.exit_code == exit_code and ran.stdout == ""
  expect read_file("out/sheet-1.svg") is none and read_file("out/01-sheet-1.svg") is none
  ran.stderr
}

// Expects the passage to be refused as too short.
fn expect_room_for(mistakes: Int, passage: Str, command: Str = easy_one) {
  expect refusal(command, passage, exit_code: 1).contains("room for {mistakes} mistakes")
}

// Makes an easy puzzle, and returns the first page of its sheet.
fn easy_sheet(passage: Str, seed: Int) -> Text {
  expect run_command("--out out --level easy --seed {seed}", input: "{passage}\n")
    == three_pages("easy · seed {seed}")
  saved("out/sheet-1.svg")
}

// Reading the pages

fn saved(path: Str) -> Text { read_file(path) else panic("it was saved") }

// Returns the words of each text in each of a page's groups of this class.
fn groups_in(path: Str, class: Str) -> List<List<Text>> {
  page = saved(path)
  page.split_text("<g class='{class}'>")
    .list()[1..]
    .map(rest => texts_in(rest.cut_text("</g>\n").0))
}

fn texts_in(group: Str) -> List<Text> {
  group.split_text("</text>")
    .filter_map(part => part.cut_last('>').1.map(words => "{words}"))
    .filter(words => not words.is_blank())
}

// Returns what's beside each row of each manuscript on these pages: its number, ">" if it has none,
// or "_" for a gap.
fn margins(pages: Str) -> List<Text> {
  drawn = pages.words().map(name => saved("out/{name}.svg")).join("")
  drawn.split_text("<g class='manuscript'>")[1..].map(rest => margin(rest.cut_text("</g>\n").0))
}

fn margin(scrap: Str) -> Text {
  var rows = List<Text>()
  for text in scrap.split_text("<text ")[2..] {
    y = text.cut_text(` y="`).1?.cut('"').0.to_int() else panic("it has a baseline")
    row = (y - 36) / 21
    rows.grow_to(row + 1, "_")
    if text.contains(`font-size="10"`) {
      rows[row] = texts_in(text)[0]
    } else if rows[row] == "_" {
      rows[row] = ">"
    }
  }

  rows.join(" ")
}

fn has_foot(page: Str, words: Str) -> Bool {
  saved("out/{page}.svg").contains(">{words} · page 1 of ")
}

// One puzzle

test "the same passage and seed make the same pages, from a file or a pipe" with scenarios {
  with_tool(() => {
    expect run_command("in -o a --level easy --seed 7") == three_pages("easy · seed 7", folder: "a")

    expect run_command("-o b --level easy --seed 7", input: books).exit_code == 0
    expect run_command("in -o c --level easy --seed 8").exit_code == 0
    expect saved("a/sheet-1.svg") == saved("b/sheet-1.svg")
    expect saved("a/sheet-1.svg") != saved("c/sheet-1.svg")
  })
}

test "a seed that the program chose makes its puzzle again" with scenarios {
  with_tool(() => {
    printed = run_command("in -o a").stdout
    seed = printed.cut_last(' ').1 else panic("it prints the seed last")
    expect run_command("in -o b --seed {seed.trim_suffix(")\n")}").exit_code == 0
    expect saved("a/sheet-1.svg") == saved("b/sheet-1.svg")
  })
}

test "without a count, there's one puzzle with no number" with scenarios {
  with_tool(() => {
    expect run_command("--out out --level easy --seed 2", input: fox)
      == three_pages("easy · seed 2")

    expect not saved("out/sheet-1.svg").contains("Puzzle 1")
  })
}

test "pages are A4, unless US Letter is asked for" with scenarios {
  (option, size) = each(
    ("", `width="210mm" height="297mm"`),
    (" --paper a4", `width="210mm" height="297mm"`),
    (" --paper letter", `width="215.9mm" height="279.4mm"`),
  )

  with_tool(() => {
    expect run_command(easy_one + option, input: fox) == three_pages("easy · seed 1")
    for name in ["sheet-1", "sheet-2", "key-1"] { expect saved("out/{name}.svg").contains(size) }
  })
}

test "a Hebrew title is centered and runs from right to left, on the sheet and the key"
    with scenarios {
  passage = "בראשית ברא אלהים את השמים ואת הארץ והארץ היתה תהו ובהו\n"
  with_tool(() => {
    expect run_command("{easy_one} --title 'מי העתיק ממי?'", input: passage)
      == three_pages("easy · seed 1")
    for name in ["sheet-1", "key-1"] {
      page = saved("out/{name}.svg")
      tag = page.cut_text(">מי העתיק ממי?<").0.cut_last('<').1 else panic("it has a tag")
      expect tag.contains(`direction="rtl"`) and tag.contains(`text-anchor="middle"`)
    }
  })
}

test "the key squeezes no line of several words below three quarters" with scenarios {
  passage = "Die Donaudampfschifffahrtsgesellschaft veröffentlichte außergewöhnliche "
    + "Geschäftsbedingungen betreffend internationale Personenbeförderung\n"
  with_tool(() => {
    expect run_command(easy_one, input: passage) == three_pages("easy · seed 1")
    page = saved("out/key-1.svg")
    for rest in page.split_text(`textLength="`).list()[1..] {
      width = rest.cut('"').0.to_int() else panic("it's a number")
      words = rest.cut_text("</text>").0.split('<').map(part => part.cut('>').1 else "").join("")
      expect not words.contains(" ") or 4 * width >= 3 * widths.nominal(words, 15)
    }
  })
}

// Wrong input and options

test "input that can't make a puzzle is refused, and nothing is saved" with scenarios {
  with_tool(() => {
    expect run_command("-o a", input: "Call me Ishmael.") == CommandResult {
      exit_code: 1,
      stderr: "scribes: the passage has room for 2 mistakes, and the medium level needs 6. "
        + "Each takes about two words, with spaces between them\n",
    }

    expect run_command("-o a", input: "la la di ".repeat(6) + "la la") == too_repetitive()

    expect run_command("x -o a")
      == CommandResult { exit_code: 2, stderr: "scribes: \"x\": no such file or folder\n" }
    expect run_command("-o a", input: ['a', each(0xff, 0)])
      == CommandResult { exit_code: 2, stderr: "scribes: the passage isn't plain UTF-8 text\n" }
    expect run_command("in -o a --level fiendish").exit_code == 2
    expect read_file("a/sheet-1.svg") is none
  })
}

test "UTF-16 is refused, even without a byte-order mark" with scenarios {
  utf16 = "one two three four five six seven\n".char_list().map(c => "{c}\u{0}").join("")
  with_tool(() => {
    expect refusal(easy_one, utf16, exit_code: 2).contains("UTF-8")
  })
}

test "any other paper is refused, and nothing is saved" with scenarios {
  with_tool(() => {
    message = refusal("{easy_one} --paper legal", fox, exit_code: 2)
    expect message.contains("a4") and message.contains("letter")
  })
}

test "any other count is refused, with the range" with scenarios {
  count = each("61", "0", "-1", "ten", "1.5", "''", "99999999999999999999", "-x", "")
  with_tool(() => {
    expect refusal("{easy_one} --count {count}", fox, exit_code: 2).contains("from 1 to 60")
  })
}

// Saving

test "a folder that has anything in it is left alone" with scenarios {
  with_tool(() => {
    write_file("a/sheet-1.svg", "mine")
    expect run_command("in -o a") == CommandResult {
      exit_code: 3,
      stderr: "scribes: can't save a: it already exists. Give --out a new or empty folder\n",
    }

    expect read_file("a/sheet-1.svg") == "mine"
    expect read_file("a/sheet-2.svg") is none
  })
}

test "a dash names standard input, a seed can be negative, and a second run changes no page"
    with scenarios {
  with_tool(() => {
    expect run_command("- -o out --seed -5", input: fox) == three_pages("medium · seed -5")

    paths = ["out/sheet-1.svg", "out/sheet-2.svg", "out/key-1.svg"]
    first = paths.map(saved)
    ran = run_command("-o out -l easy --seed 1", input: fox)
    expect ran.exit_code == 3 and ran.stdout == "" and ran.stderr.contains("already exists")
    expect paths.map(saved) == first
  })
}

test "a set leaves a folder that has anything in it alone" with scenarios {
  with_tool(() => {
    write_file("out/notes.txt", "keep me\n")
    expect refusal("{easy_one} --count 2", fox, exit_code: 3).contains("new or empty")
    expect read_file("out/notes.txt") == "keep me\n"
  })
}

test "the folder above --out has to exist" with scenarios {
  with_tool(() => {
    expect refusal("--out no/such --level easy --seed 1", fox, exit_code: 3)
      .contains("The folder above it has to exist")
  })
}

test "two runs at once don't mix their pages" with scenarios {
  with_tool(() => check_concurrent("in -o a -l easy --seed 1", "in -o a -l easy --seed 2", busy: [
    "busy",
  ]))
}

test "a kill, a power cut or a failing disk leaves all the pages or none" with scenarios {
  with_tool(() => check_all_or_nothing("in -o a -l easy --seed 1"))
}

test "a kill, a power cut or a failing disk leaves all of a set or none" with scenarios {
  set_time_limit(120s)
  with_tool(() => check_all_or_nothing("in -o a -l easy --seed 1 --count 2"))
}

// Sets

test "a set prints its size, and its first and last seeds" with scenarios {
  (options, passage, printed) = each(
    ("--level easy --seed 1 --count 30", fox, "30 puzzles in out (easy · seeds 1 to 38)"),
    (one_tyger, tyger, "1 puzzle in out (hard · seed 3)"),
    (
      "--level easy --seed 0 --count 60",
      "one two three four five six seven\n",
      "60 puzzles in out (easy · seeds 0 to 121)",
    ),
    (
      "--level easy --seed 9223372036854775807 --count 3",
      fox,
      "3 puzzles in out (easy · seeds 9223372036854775807 to 1)",
    ),
  )

  with_tool(() => {
    expect run_command("--out out {options}", input: passage)
      == CommandResult { stdout: "Saved {printed}\n" }
    for name in ["01-sheet-1", "01-sheet-2", "01-key-1"] {
      expect saved("out/{name}.svg").contains(">Puzzle 1<")
    }

    expect read_file("out/sheet-1.svg") is none
  })
}

test "a set starts from a seed that the program chose" with scenarios {
  with_tool(() => {
    printed = run_command("in -o a --count 2").stdout
    seeds = printed.cut_text("seeds ").1 else panic("it prints the seeds")
    expect run_command("in -o b --count 2 --seed {seeds.cut(' ').0}").exit_code == 0
    expect saved("a/02-sheet-1.svg") == saved("b/02-sheet-1.svg")
  })
}

test "a row of answers has its number, its seed and each copy's parent, with X's last"
    with scenarios {
  with_tool(() => {
    expect run_command("--out out {one_tyger}", input: tyger).exit_code == 0
    expect groups_in("out/answers-1.svg", "answer")
      == [["1", "3", "F", "A", "X", "O", "D", "X", "O"]]
  })
}

test "the hints give the lines' mistakes, the scraps' mistakes and one branch" with scenarios {
  with_tool(() => {
    expect run_command("--out out {one_tyger}", input: tyger).exit_code == 0
    expect groups_in("out/hints-1.svg", "slip").map(slip => slip.join(" | ")) == [
      "Puzzle 1 · Hint 1 | Across all the scraps, these lines have this many different mistakes: | "
        + "Line 1: 1 mistake | Line 2: 2 mistakes | Line 3: 2 mistakes | Line 4: 2 mistakes | "
        + "Line 5: 1 mistake | Line 6: 2 mistakes",
      "Puzzle 1 · Hint 2 | Each scrap has this many mistakes, counting any that it inherited: | "
        + "Scrap A: 5 mistakes | Scrap B: 6 mistakes | Scrap C: 4 mistakes | Scrap D: 1 mistake | "
        + "Scrap E: 2 mistakes | Scrap F: 4 mistakes",
      "Puzzle 1 · Hint 3 | Scrap A was copied from F.",
    ]
  })
}

test "the sheets are bound for the visitors, and all the rest for the librarian" with scenarios {
  with_tool(() => {
    expect run_command("{easy_one} --count 2", input: fox).exit_code == 0
    for (reader, names) in [
      ("visitors", "01-sheet-1 01-sheet-2 02-sheet-1 02-sheet-2"),
      ("librarian", "answers-1 hints-1 01-key-1 02-key-1"),
    ] {
      pages = names.words().map(name => saved("out/{name}.svg"))
      file = saved("out/{reader}.html")
      expect file.cut_text("</style>\n").1 == pages.join("")
    }
  })
}

test "a set is refused as its seed is, even after some puzzles, and nothing is saved"
    with scenarios {
  (seed, passage) =
    each((1, "la la di ".repeat(6) + "la la\n"), (0, "la la di ".repeat(7) + "la la g e c\n"))

  with_tool(() => {
    expect run_command("--out out --level medium --seed {seed} --count 5", input: passage)
      == too_repetitive()

    expect read_file("out/01-sheet-1.svg") is none
  })
}

// Verse

test "a poem keeps its lines and its stanzas, on every manuscript" with scenarios {
  poem = tyger.replace("skies", "skies.") + "\n"
  with_tool(() => {
    expect run_command("--out out --verse --level easy --seed 1", input: poem)
      == three_pages("easy · verse · seed 1")

    expect margins("sheet-1 sheet-2") == List.filled(5, "1 2 3 4 _ 5 6 7 8")
    expect groups_in("out/sheet-1.svg", "manuscript")[0][..5]
      == ["O", "1", "Tyger Tyger, burning bright,", "2", "In the forests of the night;"]
    expect has_foot("sheet-1", "Sheet · easy · verse · seed 1")
    expect has_foot("key-1", "Key · easy · verse · seed 1")
  })
}

test "a poem's line endings, indentation and extra blank lines make no difference" with scenarios {
  poem = "\r\n\r\nTyger Tyger, burning bright,\r\n  In the forests of the night;\r\n"
    + "What immortal hand or eye,\r\n  Could frame thy fearful symmetry?\r\n\r\n \t\r\n\r\n"
    + "In what distant deeps or skies.\rBurnt the fire of thine eyes?\r"
    + "On what wings dare he aspire?\rWhat the hand, dare seize the fire?\r\n\r\n"
  options = "--verse --level hard --seed 3 --count 1 --paper letter --title Blake"
  with_tool(() => {
    write_file("poem.txt", poem)
    expect run_command("--out out poem.txt {options}")
      == CommandResult { stdout: "Saved 1 puzzle in out (hard · verse · seed 3)\n" }
    expect margins("01-sheet-1 01-sheet-2") == List.filled(7, "1 2 3 4 _ 5 6 7 8")

    expect run_command("--out tidy {options}", input: tyger.replace("skies", "skies.")).exit_code
      == 0
    expect saved("out/visitors.html") == saved("tidy/visitors.html")
  })
}

const buckle = "One, two,\nBuckle my shoe;\nThree, four,\nShut the door;\nFive, six,\n"
  + "Pick up sticks;\nSeven, eight,\nLay them straight;\nNine, ten,\nA big fat hen;\n"
  + "Eleven, twelve,\nDig and delve;\nThirteen, fourteen,\nMaids a-courting;\nFifteen, sixteen,\n"
  + "Maids in the kitchen;\nSeventeen, eighteen,\nMaids in waiting;\nNineteen, twenty,\n"
  + "My plate's empty.\n"

test "short lines each take a line in verse" with scenarios {
  with_tool(() => {
    expect run_command("--out out --verse --level easy --seed 2", input: buckle) == CommandResult {
      stdout: "Saved sheet-1.svg, sheet-2.svg, sheet-3.svg, key-1.svg in out "
        + "(easy · verse · seed 2)\n",
    }

    numbers = List.filled_by(20, at => "{at + 1}").join(" ")
    expect margins("sheet-1 sheet-2 sheet-3") == List.filled(5, numbers)
  })
}

test "without --verse, short lines are run together" with scenarios {
  with_tool(() => {
    expect run_command("--out out --level easy --seed 2", input: buckle)
      == three_pages("easy · seed 2")

    expect groups_in("out/sheet-1.svg", "manuscript")[0][2].starts_with("One, two, Buckle my")
  })
}

test "a poem can be one line, with no line ending" with scenarios {
  with_tool(() => {
    expect run_command("--out out --verse --level easy --seed 2", input: fox.trim())
      == three_pages("easy · verse · seed 2")

    expect margins("sheet-1 sheet-2") == List.filled(5, "1 >")
  })
}

test "a set can be in verse, where a long line runs on in every copy" with scenarios {
  poem = "Ah, distinctly I remember,\nIt was in the bleak December;\n"
    + "And each separate dying ember wrought its ghost upon the floor.\n"
    + "Eagerly I wished the morrow;\n"
  with_tool(() => {
    expect run_command("--out out --verse --level expert --seed 5 --count 2", input: poem)
      == CommandResult { stdout: "Saved 2 puzzles in out (expert · verse · seeds 5 to 6)\n" }
    expect margins("01-sheet-1 01-sheet-2") == List.filled(9, "1 2 3 > 4")

    // Here a scribe repeats "wrought", which leaves no room for the last word.
    expect margins("02-sheet-1 02-sheet-2") == List.filled(9, "1 2 3 > > 4")
    expect has_foot("answers-1", "Answers · expert · verse · seeds 5 to 6")
    expect has_foot("hints-1", "Hints · expert · verse · seeds 5 to 6")
  })
}

test "a poem that's too short is refused, and nothing is saved" with scenarios {
  with_tool(() => expect_room_for(3, "Come, my friend,\ngo away.\n", "{easy_one} --verse"))
}

test "a poem with nothing to see has no room for a mistake" with scenarios {
  with_tool(() => expect_room_for(0, "\u{feff}\r\n \u{200b}\n", "{easy_one} --verse"))
}

// Lookalikes, marks, numbers and dashes

test "lookalikes are printed as typed, and aren't swapped" with scenarios {
  passage = "The Russian word сор cop in English looks just the same on paper"
  with_tool(() => {
    sheet = easy_sheet(passage, 1)
    expect sheet.count("сор") == 5 and not sheet.contains("cop сор")
  })
}

test "a word beside its lookalike in another script leaves no room for a mistake" with scenarios {
  // The third word is Cyrillic in the first passage, and Greek in the last.
  passage = "one two {each("сор cop", "cop cop", "ΤΟ TO")} three four five\n"
  with_tool(() => expect_room_for(3, passage))
}

test "every manuscript has the Quran's pause marks" with scenarios {
  passage = "اللَّهُ لَا إِلَٰهَ إِلَّا هُوَ الْحَيُّ الْقَيُّومُ \u{6da} "
    + "لَا تَأْخُذُهُ سِنَةٌ وَلَا نَوْمٌ \u{6da} "
    + "لَهُ مَا فِي السَّمَاوَاتِ"
  with_tool(() => { expect easy_sheet(passage, 8).count("\u{6da}") == 5 * 2 })
}

test "a lone tatweel or pause mark leaves no room for a mistake" with scenarios {
  passage = "واحد اثنان \u{640} ثلاثة أربعة \u{6da} خمسة ستة\n"
  with_tool(() => expect_room_for(3, passage))
}

test "a number with a no-break space is on every manuscript as it was typed" with scenarios {
  passage = "تضم المكتبة نحو 25\u{a0}000 مخطوط قديم من بلاد المغرب والأندلس"
  with_tool(() => { expect easy_sheet(passage, 1).count("25\u{a0}000") == 5 })
}

test "a number with a no-break space leaves no room for a mistake" with scenarios {
  passage = "We keep 25\u{202f}000 old\u{a0}books here\n"
  with_tool(() => expect_room_for(3, passage))
}

const nobody = "I’m Nobody! Who are you?\nAre you—Nobody—too?\nThen there’s a pair of us!\n"
  + "Don’t tell! they’d advertise—you know!\n"

test "no mistake on Dickinson's key has words that a dash joins" with scenarios {
  with_tool(() => {
    expect run_command("--out out --verse --level hard --seed 1 --count 1", input: nobody)
      == CommandResult { stdout: "Saved 1 puzzle in out (hard · verse · seed 1)\n" }
    page = saved("out/01-key-1.svg")
    marked = page.split_text("<tspan ")[1..].map(rest => "{rest.cut_text("</tspan>").0}")
    expect not marked.is_empty() and not marked.any(words => words.contains("—"))
  })
}

test "words that a dash joins leave no room for a mistake" with scenarios {
  passage =
    "well-known one—two three—four five—six 1914–1918 seven--eight nine--ten up--down Frog—\n"
  with_tool(() => expect_room_for(3, passage))
}

// Passages that run from right to left, or both ways

// test/signs.py checks how a browser draws these.
test "a passage in Arabic can have a range of years, or a percentage" with scenarios {
  passage = each(
    "الحرب 1914-1918 غيرت وجه العالم كله وأسقطت أربع دول كبرى",
    "نحو 70% من سطح الأرض تغطيه مياه البحار والمحيطات الواسعة",
  )

  with_tool(() => {
    expect easy_sheet(passage, 2).count(passage.words().list()[1]) == 5
  })
}

test "a passage in Hebrew can have a flag near a number" with scenarios {
  passage = "מדינת ישראל 🇮🇱 בת 78 וכולנו חוגגים יחד ברחובות העיר"
  with_tool(() => { expect easy_sheet(passage, 8).count("🇮🇱") == 5 })
}

test "a foreign word, its number and the next word leave no room for a mistake" with scenarios {
  with_tool(() => expect_room_for(3, "one two תהלים 23 chapter three four five six\n"))
}

test "nor does the word beside a foreign number with a sign" with scenarios {
  with_tool(() => expect_room_for(2, "the sign says ٧٠٪ خصم on it now\n"))
}
