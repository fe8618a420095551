// How the key names a mistake.
import markup
import ./bidi { Placed }
import ./puzzle { Puzzle }
import ./scribe { Mistake }
import ./svg { Style }
import ./typesetting { Row }
import ./widths

const leading = 17

pub data Caption {
  mistake: Mistake,
  number: Int,  // Mistakes are numbered in the order of the passage.
  line: Int,
  // The word on each side, if it has one, since "the" alone would say little.
  before: List<Placed>,
  changed: List<Placed>,
  after: List<Placed>,
  is_right_to_left: Bool,
}

pub fn of(puzzle: Puzzle) -> List<Caption> {
  claim every caption in result { names_its_line(caption, typesetting.break_rows(puzzle)) }

  rows = typesetting.break_rows(puzzle)
  words = puzzle.placed.words
  var captions = List<Caption>()
  for index, mistake in puzzle.tree.all_mistakes() {
    invariant every caption in captions { names_its_line(caption, rows) }

    first = words[mistake.at]
    captions.push(Caption {
      mistake,
      number: index + 1,
      line: typesetting.line_number(rows, mistake.at),
      before: words[..mistake.at].last_items(1),
      changed: match mistake.kind {
        :drop => [first]
        :repeat => [first, first]
        :swap => [words[mistake.at + 1], first]
      },
      after: words[mistake.end()..].first_items(1),
      is_right_to_left: puzzle.placed.is_right_to_left,
    })
  }

  captions
}

// It has the number of whichever row has a word of its mistake.
spec fn names_its_line(caption: Caption, rows: [Row]) -> Bool {
  every row in rows {
    if row.from < caption.mistake.end() and caption.mistake.at < row.to {
      caption.line == row.number
    }
  }
}

pub fn Caption.label(self) -> Text { "{@number} · {@mistake.kind.verb}" }

// Breaks the quotation into rows that can still be read when they're squeezed to the style's width.
fn Caption.rows(self, style: Style) -> List<List<Placed>> {
  space = widths.least_legible(" ", style.size)
  var rows = List<List<Placed>>(), used = 0
  for word in @before + @changed + @after {
    width = widths.least_legible(word.text, style.size)
    if rows.is_empty() or used + width > style.max_width {
      rows.push([])
      used = 0
    }

    rows[rows.size - 1].push(word)
    used += width + space
  }

  rows
}

// Returns the room that the quotation needs below its first row.
pub fn Caption.extra_height(self, style: Style) -> Int { (@rows(style).size - 1) * leading }

// Draws the mistake between its neighbors, from the baseline `y` down.
pub fn Caption.quote(self, x: Int, y: Int, style: Style) -> List<Html> {
  row_style = Style { ..style, is_right_to_left: @is_right_to_left }
  var shapes = List<Html>(), start = 0
  for index, row in @rows(style) {
    marked = @marked(bidi.row(row), start)
    shapes.push(svg.legible_text(x, y + index * leading, marked, joined(row), row_style))
    start += row.size
  }

  shapes
}

fn joined(words: [Placed]) -> Text { words.map(word => word.text).join(" ") }

// Marks in red whatever a row has of the mistake, and strikes out a dropped word. The row begins
// at word `start` of the quotation.
fn Caption.marked(self, row: [Text], start: Int) -> Html {
  from = max(@before.size - start, 0)
  to = min(@before.size + @changed.size - start, row.size)
  if from >= to { return "{row.join(" ")}" }

  decoration: Literal = if @mistake.kind is :drop { "line-through" } else { "underline" }
  before = row[..from].map(word => "{word} ").join("")
  changed = row[from..to].join(" ")
  after = row[to..].map(word => " {word}").join("")
  "{before}<tspan fill='{svg.red}' text-decoration='{decoration}'>{changed}</tspan>{after}"
}
