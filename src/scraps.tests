import ./puzzle as puzzles { Level }
import ./samples { alice }

test "the lines hold the whole passage, fit, and split no swap" (level: Level, seed: u32) {
  made = puzzles.make(alice, level, seed)
  lines = break_lines(made)
  expect lines.map(line => wording(made, [], line)).join(" ") == alice.trim().replace("\n", " ")
  for manuscript in made.tree.manuscripts {
    for line in lines {
      expect widths.nominal(wording(made, manuscript.mistakes, line), text_size) <= text_width
      expect not manuscript.mistakes.any(mistake => mistake.at < line.to < mistake.end())
    }
  }
}

// So the breaks depend on what the copies say, and not on which copy says it.
test "a line ends only where some copy has no room for more" (level: Level, seed: u32) {
  made = puzzles.make(alice, level, seed)
  lines = break_lines(made)
  for line in lines[..lines.size - 1] {
    next = made.tree.all_mistakes().first_where(mistake => mistake.at == line.to)
    longer = Line { ..line, to: next?.end() else (line.to + 1) }
    expect made.tree.manuscripts.any(
      each => widths.nominal(wording(made, each.mistakes, longer), text_size) > text_width
    )
  }
}

test "a word that's wider than a scrap gets a line to itself" {
  made = puzzles.make("{"m".repeat(60)}. {alice}", :easy, 1)
  expect break_lines(made)[0] == Line { from: 0, to: 1, number: 1 }
}

// Returns the original's lines, with a blank one for a gap, and ">" for the number of a run-on.
fn set_out(made: Puzzle) -> Text {
  var shown = ""
  for line in break_lines(made) {
    if line.follows_gap { shown.add("\n") }
    shown.add("{if line.is_run_on { ">" } else { "{line.number}" }} {wording(made, [], line)}\n")
  }

  shown
}

test "verse keeps its lines and stanzas, and prose doesn't" (seed: u32) {
  poem = "\n\na b\n  c\n\n\nd e\nf g\n\n"
  expect set_out(puzzles.make(poem, :easy, seed, :verse)) == "1 a b\n2 c\n\n3 d e\n4 f g\n"
  expect set_out(puzzles.make(poem, :easy, seed, :prose)) == "1 a b c d e f g\n"
}

test "a long line of verse runs on, and what runs on isn't counted" (seed: u32) {
  wide = "m".repeat(60)
  expect set_out(puzzles.make("a b\n\nc {wide} d\ne f", :easy, seed, :verse))
    == "1 a b\n\n2 c\n> {wide}\n> d\n3 e f\n"
}

test "verse runs on only where some copy has no room, and then fits beside its indent" (
  level: Level,
  seed: u32,
) {
  made = puzzles.make(alice, level, seed, :verse)
  lines = break_lines(made)
  expect lines.any(line => line.is_run_on)
  for row, line in lines {
    room = if line.is_run_on { text_width - run_on_indent } else { text_width }
    expect widest(made, line) <= room
    if lines.get(row + 1) is some(below) and below.is_run_on {
      next = made.tree.all_mistakes().first_where(mistake => mistake.at == line.to)
      expect widest(made, Line { ..line, to: next?.end() else (line.to + 1) }) > room
    }
  }
}

fn widest(made: Puzzle, line: Line) -> Int {
  widths =
    made.tree.manuscripts.map(each => widths.nominal(wording(made, each.mistakes, line), text_size))

  widths.max() else panic("a tree has its original")
}

test "a tear stays in the margin" (seed: u32) {
  var rng = random.new(seed)
  for (x, y) in torn_outline(200, edit rng) {
    expect 0 <= min(min(x, width - x), min(y, 200 - y)) <= 12
  }
}
