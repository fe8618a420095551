// How the key names a mistake.
import markup
import unicode/wrapping
import ./bidi { Placed }
import ./puzzle { Puzzle }
import ./scribe { Mistake }
import ./svg { Style }
import ./typesetting { Row }
import ./widths

const leading = 17

pub data Caption {
  mistake: Mistake,
  number: Int,  // Mistakes are numbered in the order of the passage.
  line: Int,
  // The word on each side, if it has one, since "the" alone would say little.
  before: List<Placed>,
  changed: List<Placed>,
  after: List<Placed>,
  is_right_to_left: Bool,
}

pub fn of(puzzle: Puzzle) -> List<Caption> {
  claim every caption in result { names_its_line(caption, typesetting.break_rows(puzzle)) }

  rows = typesetting.break_rows(puzzle)
  words = puzzle.placed.words
  var captions = List<Caption>()
  for index, mistake in puzzle.tree.all_mistakes() {
    invariant every caption in captions { names_its_line(caption, rows) }

    first = words[mistake.at]
    captions.push(Caption {
      mistake,
      number: index + 1,
      line: typesetting.line_number(rows, mistake.at),
      before: words[..mistake.at].last_items(1),
      changed: match mistake.kind {
        :drop => [first]
        :repeat => [first, first]
        :swap => [words[mistake.at + 1], first]
      },
      after: words[mistake.end()..].first_items(1),
      is_right_to_left: puzzle.placed.is_right_to_left,
    })
  }

  captions
}

// It has the number of whichever row has a word of its mistake.
spec fn names_its_line(caption: Caption, rows: [Row]) -> Bool {
  every row in rows {
    if row.from < caption.mistake.end() and caption.mistake.at < row.to {
      caption.line == row.number
    }
  }
}

pub fn Caption.label(self) -> Text { "{@number} · {@mistake.kind.verb}" }

fn Caption.words(self) -> List<Placed> { @before + @changed + @after }

// Breaks the quotation into lines that can still be read when they're squeezed to the style's
// width.
fn Caption.lines(self, style: Style) -> List<Text> {
  words = @words().map(word => word.text).join(" ")
  wrapping.at_spaces(
    words,
    F64(style.max_width),
    part => F64(widths.least_legible(part, style.size)),
  )
}

// Returns the room that the quotation needs below its first line.
pub fn Caption.extra_height(self, style: Style) -> Int { (@lines(style).size - 1) * leading }

// Draws the mistake between its neighbors, from the baseline `y` down.
pub fn Caption.quote(self, x: Int, y: Int, style: Style) -> List<Html> {
  var shapes = List<Html>(), start = 0
  for row, line in @lines(style) {
    words = bidi.row(@words()[start..start + line.words().count()])
    line_style = Style { ..style, is_right_to_left: @is_right_to_left }
    shapes.push(svg.legible_text(x, y + row * leading, @marked(words, start), line, line_style))
    start += words.size
  }

  shapes
}

// Marks in red whatever a line has of the mistake, and strikes out a dropped word. The line begins
// at word `start` of the quotation.
fn Caption.marked(self, line: [Text], start: Int) -> Html {
  from = max(@before.size - start, 0)
  to = min(@before.size + @changed.size - start, line.size)
  if from >= to { return "{line.join(" ")}" }

  decoration: Literal = if @mistake.kind is :drop { "line-through" } else { "underline" }
  before = line[..from].map(word => "{word} ").join("")
  changed = line[from..to].join(" ")
  after = line[to..].map(word => " {word}").join("")
  "{before}<tspan fill='{svg.red}' text-decoration='{decoration}'>{changed}</tspan>{after}"
}
