// These tests run the real main on a simulated machine.
import server/scenarios {
  CommandResult, check_all_or_nothing, check_concurrent, read_file, run_command, write_file,
}

const books: Str = embed "../passages/books.txt"

fn with_tool(scene: fn()) {
  scenarios.run(main, autostart: false, files: [("in", books)], scene)
}

test "the same passage and seed make the same pages, from a file or a pipe" with scenarios {
  with_tool(() => {
    expect run_command("in -o a --level easy --seed 7") == CommandResult {
      stdout: "Saved sheet-1.svg, sheet-2.svg, key-1.svg in a (easy · seed 7)\n",
    }

    expect run_command("-o b --level easy --seed 7", input: books).exit_code == 0
    expect run_command("in -o c --level easy --seed 8").exit_code == 0
    expect read_file("a/sheet-1.svg") == read_file("b/sheet-1.svg")
    expect read_file("a/sheet-1.svg") != read_file("c/sheet-1.svg")
  })
}

test "a seed that the program chose makes its puzzle again" with scenarios {
  with_tool(() => {
    printed = run_command("in -o a").stdout
    seed = printed.cut_last(' ').1 else panic("it prints the seed last")
    expect run_command("in -o b --seed {seed.trim_suffix(")\n")}").exit_code == 0
    expect read_file("a/sheet-1.svg") == read_file("b/sheet-1.svg")
  })
}

const fox = "the quick brown fox jumps over a lazy dog and then runs home\n"
const easy_one = "--out out --level easy --seed 1"
const three_pages = "Saved sheet-1.svg, sheet-2.svg, key-1.svg in out (easy · seed 1)\n"

test "pages are A4, unless US Letter is asked for" with scenarios {
  (option, size) = each(
    ("", `width="210mm" height="297mm"`),
    (" --paper a4", `width="210mm" height="297mm"`),
    (" --paper letter", `width="215.9mm" height="279.4mm"`),
  )

  with_tool(() => {
    expect run_command(easy_one + option, input: fox) == CommandResult { stdout: three_pages }
    for name in ["sheet-1", "sheet-2", "key-1"] {
      expect read_file("out/{name}.svg") is some(page) and page.contains(size)
    }
  })
}

test "any other paper is refused, and nothing is saved" with scenarios {
  with_tool(() => {
    ran = run_command("{easy_one} --paper legal", input: fox)
    expect ran.exit_code == 2 and ran.stdout == ""
    expect ran.stderr.contains("a4") and ran.stderr.contains("letter")
    expect read_file("out/sheet-1.svg") is none
  })
}

test "a word beside its lookalike in another script leaves no room for a mistake" with scenarios {
  // The third word is Cyrillic in the first passage, and Greek in the last.
  passage = "one two {each("сор cop", "cop cop", "ΤΟ TO")} three four five\n"
  with_tool(() => {
    ran = run_command(easy_one, input: passage)
    expect ran.exit_code == 1 and ran.stdout == "" and ran.stderr.contains("room for 3 mistakes")
  })
}

test "lookalikes are printed as typed, and aren't swapped" with scenarios {
  passage = "The Russian word сор cop in English looks just the same on paper\n"
  with_tool(() => {
    expect run_command(easy_one, input: passage) == CommandResult { stdout: three_pages }
    sheet = read_file("out/sheet-1.svg") else panic("it was saved")
    expect sheet.count("сор") == 5 and not sheet.contains("cop сор")
  })
}

test "a Hebrew title is centered and runs from right to left, on the sheet and the key"
    with scenarios {
  passage = "בראשית ברא אלהים את השמים ואת הארץ והארץ היתה תהו ובהו\n"
  with_tool(() => {
    expect run_command("{easy_one} --title 'מי העתיק ממי?'", input: passage)
      == CommandResult { stdout: three_pages }
    for name in ["sheet-1", "key-1"] {
      page = read_file("out/{name}.svg") else panic("it was saved")
      tag = page.cut_text(">מי העתיק ממי?<").0.cut_last('<').1 else panic("it has a tag")
      expect tag.contains(`direction="rtl"`) and tag.contains(`text-anchor="middle"`)
    }
  })
}

test "the key squeezes no line of several words below three quarters" with scenarios {
  passage = "Die Donaudampfschifffahrtsgesellschaft veröffentlichte außergewöhnliche "
    + "Geschäftsbedingungen betreffend internationale Personenbeförderung\n"
  with_tool(() => {
    expect run_command(easy_one, input: passage) == CommandResult { stdout: three_pages }
    page = read_file("out/key-1.svg") else panic("it was saved")
    for rest in page.split_text(`textLength="`).list()[1..] {
      width = rest.cut('"').0.to_int() else panic("it's a number")
      words = rest.cut_text("</text>").0.split('<').map(part => part.cut('>').1 else "").join("")
      expect not words.contains(" ") or 4 * width >= 3 * svg.text_width(words, 15)
    }
  })
}

test "input that can't make a puzzle is refused, and nothing is saved" with scenarios {
  with_tool(() => {
    expect run_command("-o a", input: "Call me Ishmael.") == CommandResult {
      exit_code: 1,
      stderr: "scribes: the passage has room for 2 mistakes, and the medium level needs 6. "
        + "Each takes about two words, with spaces between them\n",
    }

    expect run_command("-o a", input: "la la di ".repeat(6) + "la la") == CommandResult {
      exit_code: 1,
      stderr: "scribes: the passage repeats itself too much for its mistakes to be told apart\n",
    }

    expect run_command("x -o a")
      == CommandResult { exit_code: 2, stderr: "scribes: \"x\": no such file or folder\n" }
    expect run_command("-o a", input: ['a', each(0xff, 0)])
      == CommandResult { exit_code: 2, stderr: "scribes: the passage isn't plain UTF-8 text\n" }
    expect run_command("in -o a --level fiendish").exit_code == 2
    expect read_file("a/sheet-1.svg") is none
  })
}

test "a folder that has anything in it is left alone" with scenarios {
  with_tool(() => {
    write_file("a/sheet-1.svg", "mine")
    expect run_command("in -o a") == CommandResult {
      exit_code: 3,
      stderr: "scribes: can't save a: it already exists. Give --out a new or empty folder\n",
    }

    expect read_file("a/sheet-1.svg") == "mine"
    expect read_file("a/sheet-2.svg") is none
  })
}

test "two runs at once don't mix their pages" with scenarios {
  with_tool(() => check_concurrent("in -o a -l easy --seed 1", "in -o a -l easy --seed 2", busy: [
    "busy",
  ]))
}

test "a kill, a power cut or a failing disk leaves all the pages or none" with scenarios {
  with_tool(() => check_all_or_nothing("in -o a -l easy --seed 1"))
}

const tyger = """
  Tyger Tyger, burning bright,
  In the forests of the night;
  What immortal hand or eye,
  Could frame thy fearful symmetry?

  In what distant deeps or skies
  Burnt the fire of thine eyes?
  On what wings dare he aspire?
  What the hand, dare seize the fire?
  """

const one_tyger = "--level hard --seed 3 --count 1 --paper letter --title 'The Tyger'"

test "a set prints its size, and its first and last seeds" with scenarios {
  (options, passage, printed) = each(
    ("--level easy --seed 1 --count 30", fox, "30 puzzles in out (easy · seeds 1 to 38)"),
    (one_tyger, tyger, "1 puzzle in out (hard · seed 3)"),
    (
      "--level easy --seed 0 --count 60",
      "one two three four five six seven\n",
      "60 puzzles in out (easy · seeds 0 to 121)",
    ),
    (
      "--level easy --seed 9223372036854775807 --count 3",
      fox,
      "3 puzzles in out (easy · seeds 9223372036854775807 to 1)",
    ),
  )

  with_tool(() => {
    expect run_command("--out out {options}", input: passage)
      == CommandResult { stdout: "Saved {printed}\n" }
    for name in ["01-sheet-1", "01-sheet-2", "01-key-1"] {
      expect read_file("out/{name}.svg") is some(page) and page.contains(">Puzzle 1<")
    }

    expect read_file("out/sheet-1.svg") is none
  })
}

// Returns the words of each text in each of a page's groups of this class.
fn groups_in(path: Str, class: Str) -> List<List<Text>> {
  page = read_file(path) else panic("it was saved")
  page.split_text("<g class='{class}'>")
    .list()[1..]
    .map(rest => texts_in(rest.cut_text("</g>\n").0))
}

fn texts_in(group: Str) -> List<Text> {
  group.split_text("</text>")
    .filter_map(part => part.cut_last('>').1.map(words => "{words}"))
    .filter(words => not words.is_blank())
}

test "a row of answers has its number, its seed and each copy's parent, with X's last"
    with scenarios {
  with_tool(() => {
    expect run_command("--out out {one_tyger}", input: tyger).exit_code == 0
    expect groups_in("out/answers-1.svg", "answer")
      == [["1", "3", "F", "A", "X", "O", "D", "X", "O"]]
  })
}

test "the hints give the lines' mistakes, the scraps' mistakes and one branch" with scenarios {
  with_tool(() => {
    expect run_command("--out out {one_tyger}", input: tyger).exit_code == 0
    expect groups_in("out/hints-1.svg", "slip").map(slip => slip.join(" | ")) == [
      "Puzzle 1 · Hint 1 | Across all the scraps, these lines have this many different mistakes: | "
        + "Line 1: 1 mistake | Line 2: 2 mistakes | Line 3: 2 mistakes | Line 4: 2 mistakes | "
        + "Line 5: 1 mistake | Line 6: 2 mistakes",
      "Puzzle 1 · Hint 2 | Each scrap has this many mistakes, counting any that it inherited: | "
        + "Scrap A: 5 mistakes | Scrap B: 6 mistakes | Scrap C: 4 mistakes | Scrap D: 1 mistake | "
        + "Scrap E: 2 mistakes | Scrap F: 4 mistakes",
      "Puzzle 1 · Hint 3 | Scrap A was copied from F.",
    ]
  })
}

test "the sheets are bound for the visitors, and all the rest for the librarian" with scenarios {
  with_tool(() => {
    expect run_command("{easy_one} --count 2", input: fox).exit_code == 0
    for (reader, names) in [
      ("visitors", "01-sheet-1 01-sheet-2 02-sheet-1 02-sheet-2"),
      ("librarian", "answers-1 hints-1 01-key-1 02-key-1"),
    ] {
      pages = names.words().map(name => read_file("out/{name}.svg") else panic("it was saved"))
      file = read_file("out/{reader}.html") else panic("it was saved")
      expect file.cut_text("</style>\n").1 == pages.join("")
    }
  })
}

test "without a count, there's one puzzle with no number" with scenarios {
  with_tool(() => {
    expect run_command("--out out --level easy --seed 2", input: fox) == CommandResult {
      stdout: "Saved sheet-1.svg, sheet-2.svg, key-1.svg in out (easy · seed 2)\n",
    }

    expect read_file("out/sheet-1.svg") is some(page) and not page.contains("Puzzle 1")
  })
}

test "a set starts from a seed that the program chose" with scenarios {
  with_tool(() => {
    printed = run_command("in -o a --count 2").stdout
    seeds = printed.cut_text("seeds ").1 else panic("it prints the seeds")
    expect run_command("in -o b --count 2 --seed {seeds.cut(' ').0}").exit_code == 0
    expect read_file("a/02-sheet-1.svg") is some(page) and read_file("b/02-sheet-1.svg") == page
  })
}

test "any other count is refused, with the range" with scenarios {
  count = each("61", "0", "-1", "ten", "1.5", "''", "99999999999999999999", "-x", "")
  with_tool(() => {
    ran = run_command("{easy_one} --count {count}", input: fox)
    expect ran.exit_code == 2 and ran.stdout == "" and ran.stderr.contains("from 1 to 60")
    expect read_file("out/01-sheet-1.svg") is none
  })
}

test "a set is refused as its seed is, even after some puzzles, and nothing is saved"
    with scenarios {
  (seed, passage) =
    each((1, "la la di ".repeat(6) + "la la\n"), (0, "la la di ".repeat(7) + "la la g e c\n"))

  with_tool(() => {
    expect run_command("--out out --level medium --seed {seed} --count 5", input: passage)
      == CommandResult {
        exit_code: 1,
        stderr: "scribes: the passage repeats itself too much for its mistakes to be told apart\n",
      }

    expect read_file("out/01-sheet-1.svg") is none
  })
}

test "a set leaves a folder that has anything in it alone" with scenarios {
  with_tool(() => {
    write_file("out/notes.txt", "keep me\n")
    ran = run_command("{easy_one} --count 2", input: fox)
    expect ran.exit_code == 3 and ran.stdout == "" and ran.stderr.contains("new or empty")
    expect read_file("out/notes.txt") == "keep me\n" and read_file("out/01-sheet-1.svg") is none
  })
}

test "a kill, a power cut or a failing disk leaves all of a set or none" with scenarios {
  set_time_limit(120s)
  with_tool(() => check_all_or_nothing("in -o a -l easy --seed 1 --count 2"))
}
