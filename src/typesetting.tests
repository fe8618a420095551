import ./puzzle as puzzles { Level }
import ./samples { alice }

test "the rows hold the whole passage, fit, and split no swap" (level: Level, seed: u32) {
  made = puzzles.make(alice, level, seed, :prose)
  rows = break_rows(made)
  expect rows.map(row => wording(made, [], row)).join(" ") == alice.trim().replace("\n", " ")
  for manuscript in made.tree.manuscripts {
    for row in rows {
      expect widths.nominal(wording(made, manuscript.mistakes, row), text_size) <= row_width
      expect not manuscript.mistakes.any(mistake => mistake.at < row.to < mistake.end())
    }
  }
}

// So the breaks depend on what the copies say, and not on which copy says it.
test "a row ends only where some copy has no room for more" (level: Level, seed: u32) {
  made = puzzles.make(alice, level, seed, :prose)
  rows = break_rows(made)
  for row in rows[..rows.size - 1] {
    next = made.tree.all_mistakes().first_where(mistake => mistake.at == row.to)
    longer = Row { ..row, to: next?.end() else (row.to + 1) }
    expect made.tree.manuscripts.any(
      each => widths.nominal(wording(made, each.mistakes, longer), text_size) > row_width
    )
  }
}

test "a word that's wider than a scrap gets a row to itself" {
  made = puzzles.make("{"m".repeat(60)}. {alice}", :easy, 1, :prose)
  expect break_rows(made)[0] == Row { from: 0, to: 1, number: 1 }
}

// Returns the original's rows, with a blank one for a gap, and ">" for the number of a run-on.
fn set_out(made: Puzzle) -> Text {
  var shown = ""
  for row in break_rows(made) {
    if row.follows_gap { shown.add("\n") }
    shown.add("{if row.is_run_on { ">" } else { "{row.number}" }} {wording(made, [], row)}\n")
  }

  shown
}

test "verse keeps its lines and stanzas, and prose doesn't" (seed: u32) {
  poem = "\n\na b\n  c\n\n\nd e\nf g\n\n"
  expect set_out(puzzles.make(poem, :easy, seed, :verse)) == "1 a b\n2 c\n\n3 d e\n4 f g\n"
  expect set_out(puzzles.make(poem, :easy, seed, :prose)) == "1 a b c d e f g\n"
}

test "a long line of verse runs on, and what runs on isn't counted" (seed: u32) {
  wide = "m".repeat(60)
  expect set_out(puzzles.make("a b\n\nc {wide} d\ne f", :easy, seed, :verse))
    == "1 a b\n\n2 c\n> {wide}\n> d\n3 e f\n"
}

test "verse runs on only where some copy has no room, and then fits beside its indent" (
  level: Level,
  seed: u32,
) {
  made = puzzles.make(alice, level, seed, :verse)
  rows = break_rows(made)
  expect rows.any(row => row.is_run_on)
  for place, row in rows {
    room = if row.is_run_on { row_width - run_on_indent } else { row_width }
    expect widest(made, row) <= room
    if rows.get(place + 1) is some(below) and below.is_run_on {
      next = made.tree.all_mistakes().first_where(mistake => mistake.at == row.to)
      expect widest(made, Row { ..row, to: next?.end() else (row.to + 1) }) > room
    }
  }
}

fn widest(made: Puzzle, row: Row) -> Int {
  wordings = made.tree.manuscripts.map(each => wording(made, each.mistakes, row))
  wordings.map(text => widths.nominal(text, text_size)).max() else panic("a tree has its original")
}
