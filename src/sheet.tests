import ./puzzle as puzzles { Level }
import ./samples { alice }

test "a sheet shows the original and the survivors, and says if a copy is lost" {
  (level, shown, is_one_lost) = each(
    (Level.easy, 5, false),
    (Level.medium, 7, false),
    (Level.hard, 7, true),
    (Level.expert, 9, true),
  )

  drawn =
    pages(puzzles.make(alice, level, each(0..3), :prose), "Alice & co", each(Paper.all)).join("")
  expect drawn.count("class='manuscript'") == shown
  expect not drawn.contains(">X<")
  expect drawn.contains("X, is lost") == is_one_lost
  expect drawn.contains("Every copy has survived.") != is_one_lost
  expect drawn.contains(">Alice &amp; co<")
}

fn greek_words() -> List<Text> {
  letters = "αβγδεζηθ".char_list()
  List.filled_by(40, at => "{letters[at / 8]}{letters[at % 8]}")
}

// The passage is all Greek and nothing else on a sheet is, so this takes out just the texts.
fn without_texts(pages: [Text]) -> Text {
  var rest = ""
  for c in pages.join("").chars {
    if c is not ' ' | 'α'..='ω' { rest.push_char(c) }
  }

  rest
}

test "sheets for different trees differ only in their texts" {
  (level, paper) = (each(Level.all), each(Paper.all))
  greek = greek_words().join(" ")

  // The seed is printed, and chooses the wear, so each tree is shown under the same one.
  var by_height = Map<Int, Text>(), shapes = Set<List<Size>>()
  for seed in 0..20 {
    puzzle = puzzles.with_seed(puzzles.make(greek, level, seed, :prose), 0)
    shapes.add(puzzle.tree.manuscripts.map(manuscript => manuscript.parent))
    rest = without_texts(pages(puzzle, "", paper))
    expect by_height.get_or_insert(typesetting.break_rows(puzzle).size, rest) == rest
  }

  // Only sheets with as many lines can be compared, so check that most of them were.
  expect shapes.size >= 10 and by_height.size <= 2
}

test "sheets in verse for different trees differ only in their texts" {
  level = each(Level.all)
  lines = greek_words().chunks(4).map(line => line.join(" "))
  poem = lines.chunks(3).map(stanza => stanza.join("\n")).join("\n\n")
  var rests = Set<Text>()
  for seed in 0..20 {
    puzzle = puzzles.with_seed(puzzles.make(poem, level, seed, :verse), 0)
    rests.add(without_texts(pages(puzzle, "", :a4)))
  }

  expect rests.size == 1
}
