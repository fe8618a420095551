// Tables with a column for each copy. The sheet leaves the table of mistakes blank, and the key
// fills it in.
import markup
import ./puzzle { Puzzle }
import ./svg { Block, Style, content_width }

pub const row_height = 28  // For a row with one line of text.
pub const baseline = 19    // How far that line is below the row's top.
const letter_width = 42
pub const first_column_width = 50
pub const wide_column_text_left = first_column_width + 10

// Returns the middle of one copy's column.
pub fn column_x(column: Int, columns: Int) -> Int {
  content_width - (columns - column) * letter_width + letter_width / 2
}

// Returns a table with a row for each mistake. They're all alike, so they tell a visitor nothing.
pub fn blank(puzzle: Puzzle) -> Block {
  of_mistakes(puzzle, List.filled(puzzle.tree.all_mistakes().size, row_height))
}

pub fn of_mistakes(puzzle: Puzzle, row_heights: [Int]) -> Block {
  ruled("Line", "Mistake", puzzle.survivors().map(at => puzzle.letters[at]), row_heights)
}

// Returns a table with rows of these heights below its headings. It has a narrow column, a wide
// one, and then one for each letter.
pub fn ruled(narrow_heading: Str, wide_heading: Str, letters: [Char], row_heights: [Int]) -> Block {
  height = row_height + row_heights.sum()
  centered = Style { anchor: :middle }
  var shapes: List<Html> = [
    "<rect width='{content_width}' height='{row_height}' fill='{svg.parchment}'/>",
    svg.text(first_column_width / 2, baseline, narrow_heading, centered),
    svg.text(wide_column_text_left, baseline, wide_heading, Style {}),
  ]

  var edges: List<Int> = [0, first_column_width, content_width]
  for column, letter in letters {
    x = column_x(column, letters.size)
    shapes.push(svg.text(x, baseline, "{letter}", Style { ..centered, color: svg.red }))

    edges.push(x - letter_width / 2)
  }

  for x in edges { shapes.push(svg.line(x, 0, x, height, svg.pale_ink)) }
  var y = 0
  for step in [0, row_height] + row_heights {
    y += step
    shapes.push(svg.line(0, y, content_width, y, svg.pale_ink))
  }

  Block { height, shapes }
}
