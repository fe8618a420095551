// The table of which copy has which mistake. The sheet leaves it blank, and the key fills it in.
import markup
import ./puzzle { Puzzle }
import ./svg { Block, Style, content_width }

pub const row_height = 28  // For a row with one line of text.
pub const baseline = 19    // How far that line is below the row's top.
const letter_width = 42
pub const line_column_width = 50

// Returns the middle of one survivor's column.
pub fn column_x(column: Int, columns: Int) -> Int {
  content_width - (columns - column) * letter_width + letter_width / 2
}

// Returns a table with a row for each mistake. They're all alike, so they tell a visitor nothing.
pub fn blank(puzzle: Puzzle) -> Block {
  ruled(puzzle, List.filled(puzzle.tree.all_mistakes().size, row_height))
}

// Returns a table with rows of these heights below its headings, and a column for each survivor.
pub fn ruled(puzzle: Puzzle, row_heights: [Int]) -> Block {
  height = row_height + row_heights.sum()
  centered = Style { anchor: :middle }
  var shapes: List<Html> = [
    "<rect width='{content_width}' height='{row_height}' fill='{svg.parchment}'/>",
    svg.text(line_column_width / 2, baseline, "Line", centered),
    svg.text(line_column_width + 10, baseline, "Mistake", Style {}),
  ]

  var edges: List<Int> = [0, line_column_width, content_width]
  survivors = puzzle.survivors()
  for column, at in survivors {
    x = column_x(column, survivors.size)
    shapes.push(svg.text(x, baseline, "{puzzle.letters[at]}", Style { ..centered, color: svg.red }))

    edges.push(x - letter_width / 2)
  }

  for x in edges { shapes.push(svg.line(x, 0, x, height, svg.pale_ink)) }
  var y = 0
  for step in [0, row_height] + row_heights {
    y += step
    shapes.push(svg.line(0, y, content_width, y, svg.pale_ink))
  }

  Block { height, shapes }
}
