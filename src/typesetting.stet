// Breaks the passage into printed rows, at the same words on every manuscript.
//
// A line is what the pages number. In prose that's a row. In verse it's a typed line, which may run
// on for several rows.
import ./passage
import ./puzzle { Puzzle }
import ./scribe { Mistake }
import ./stemma { was_made }
import ./widths

const row_width = 284
pub const text_size = 16
const run_on_indent = 24

// A printed row, which has the original's words `from..to`.
pub data Row {
  from: Size,
  to: Size,
  number: Int,                // The number of the line that it belongs to.
  is_run_on: Bool = false,    // It continues a line of verse.
  follows_gap: Bool = false,  // It starts a stanza, other than the first.
}

pub fn Row.indent(self) -> Int {
  if @is_run_on { run_on_indent } else { 0 }
}

pub fn Row.room(self) -> Int { row_width - @indent() }

// Breaks the passage into rows that fit on every scrap.
pub fn break_rows(puzzle: Puzzle) -> List<Row> {
  claim run_up_to(result, puzzle.words.size)
  claim every row in result { splits_no_swap(puzzle, row.to) }
  claim every place, row in result { row.from < row.to and is_set_out(puzzle, place, row) }

  var rows = List<Row>(), row = Row { from: 0, to: 0, number: 1 }
  while row.to < puzzle.words.size {
    invariant run_up_to(rows, row.from) and row.from <= row.to <= puzzle.words.size
    invariant splits_no_swap(puzzle, row.to)
      and every full in rows { splits_no_swap(puzzle, full.to) }

    invariant (row.from < row.to or row.to == 0) and is_set_out(puzzle, rows.size, row)

    // Swapped words stay in one row, or they'd look like two mistakes.
    swapped = Mistake { kind: :swap, at: row.to }
    step = if puzzle.tree.manuscripts.any(each => each.mistakes.has(swapped)) { 2 } else { 1 }
    is_full = row.from < row.to and not fits(puzzle, Row { ..row, to: row.to + step })
    if is_full or passage.follows_line_end(puzzle.words, row.to, puzzle.form) {
      rows.push(row)
      row = row_below(puzzle, row)
    }

    row.to += step
  }

  rows + [row]
}

// Returns the next row, as yet without words.
fn row_below(puzzle: Puzzle, above: Row) -> Row {
  (from, to) = (above.to, above.to)
  (last, next) = (puzzle.words[from - 1], puzzle.words[from])
  match puzzle.form {
    :prose => Row { from, to, number: above.number + 1 }
    :verse => Row {
      from,
      to,
      number: next.line,
      is_run_on: next.line == last.line,
      follows_gap: next.stanza != last.stanza,
    }
  }
}

// Returns the number of the line that has the original's word at this position.
pub fn line_number(rows: [Row], at: Size) -> Int {
  claim every row in rows {
    if row.from <= at < row.to and run_up_to(rows, rows[rows.size - 1].to) { result == row.number }
  }

  row = rows.first_where(each => at < each.to) else panic("the rows hold every word")
  row.number
}

// Each row starts where the one before it stopped, from the first word until `end`.
spec fn run_up_to(rows: [Row], end: Int) -> Bool {
  (if rows.is_empty() { end == 0 } else { rows[0].from == 0 and rows[rows.size - 1].to == end })
    and (every row in rows { row.from <= row.to })
    and every place in 1..rows.size { rows[place - 1].to == rows[place].from }
}

// Prose is numbered as it's printed. In verse, a row has words from just one typed line, whose
// number it has. It runs on unless it starts that line, and follows a gap if it starts a stanza.
spec fn is_set_out(puzzle: Puzzle, place: Int, row: Row) -> Bool {
  if puzzle.form is :prose {
    return row.number == place + 1 and not row.is_run_on and not row.follows_gap
  }

  first = puzzle.words.get(row.from) else return false
  before = puzzle.words.get(row.from - 1)
  row.number == first.line
    and row.is_run_on == (before is some(word) and word.line == first.line)
    and row.follows_gap == (before is some(word) and word.stanza != first.stanza)
    and row.to <= puzzle.words.size
    and every at in row.from..row.to { passage.share_a_line(first, puzzle.words[at]) }
}

spec fn splits_no_swap(puzzle: Puzzle, row_end: Int) -> Bool {
  every mistake: Mistake {
    if was_made(puzzle.tree.manuscripts, mistake) { not (mistake.at < row_end < mistake.end()) }
  }
}

// Whatever its mistakes, a scrap's row has no word from any other line of the poem.
pub proof fn no_word_changes_line(puzzle: Puzzle, row: Row, at: Size) {
  require puzzle.form is :verse, break_rows(puzzle).has(row), at < puzzle.tree.manuscripts.size
  claim every position in scribe.transcribe(
    puzzle.tree.manuscripts[at].mistakes,
    row.from,
    row.to,
  ) {
    puzzle.words.get(position)?.line == row.number
  }

  stays_in_its_row(puzzle.tree.manuscripts[at].mistakes, row, row.to)
}

proof fn stays_in_its_row(mistakes: [Mistake], row: Row, done: Int) {
  require done <= row.to
  require not scribe.makes(mistakes, :swap, row.from - 1),
    not scribe.makes(mistakes, :swap, row.to - 1)
  decreases done - row.from
  claim every position in scribe.positions_written(mistakes, row.from, done) {
    row.from <= position < row.to
  }

  if row.from < done { stays_in_its_row(mistakes, row, done - 1) }
}

fn fits(puzzle: Puzzle, row: Row) -> Bool {
  puzzle.tree.manuscripts.all(
    each => widths.nominal(wording(puzzle, each.mistakes, row), text_size) <= row.room()
  )
}

fn wording(puzzle: Puzzle, mistakes: [Mistake], row: Row) -> Text {
  scribe.transcribe(mistakes, row.from, row.to).map(at => puzzle.words[at].text).join(" ")
}
