// The table of which copy has which mistake. The sheet leaves it blank, and the key fills it in.
import markup
import ./puzzle { Puzzle }
import ./svg { Block, Style, content_width }

const row_height = 28
const letter_width = 42
pub const line_column_width = 50

pub fn baseline(row: Int) -> Int { (row + 1) * row_height + 19 }

// Returns the middle of one survivor's column.
pub fn column_x(column: Int, columns: Int) -> Int {
  content_width - (columns - column) * letter_width + letter_width / 2
}

// Returns a table with a row for each mistake, and a column for each survivor.
pub fn blank(puzzle: Puzzle) -> Block {
  rows = puzzle.tree.all_mistakes().size
  height = (rows + 1) * row_height
  centered = Style { anchor: :middle }
  var shapes: List<Html> = [
    "<rect width='{content_width}' height='{row_height}' fill='{svg.parchment}'/>",
    svg.text(line_column_width / 2, baseline(-1), "Line", centered),
    svg.text(line_column_width + 10, baseline(-1), "Mistake", Style {}),
  ]

  var edges: List<Int> = [0, line_column_width, content_width]
  survivors = puzzle.survivors()
  for column, at in survivors {
    x = column_x(column, survivors.size)
    shapes.push(svg.text(x, baseline(-1), "{puzzle.letters[at]}", Style {
      ..centered,
      color: svg.red,
    }))

    edges.push(x - letter_width / 2)
  }

  for x in edges { shapes.push(svg.line(x, 0, x, height, svg.pale_ink)) }
  for y in 0..=height by row_height { shapes.push(svg.line(0, y, content_width, y, svg.pale_ink)) }
  Block { height, shapes }
}
