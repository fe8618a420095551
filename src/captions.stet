// How the key names a mistake.
import markup
import unicode/wrapping
import ./passage
import ./puzzle { Puzzle }
import ./scraps
import ./scribe { Mistake }
import ./svg { Style }

const leading = 17

pub data Caption {
  mistake: Mistake,
  number: Int,  // Mistakes are numbered in the order of the passage.
  line: Int,
  before: Text,  // The word on each side, with its space, since "the" alone would say little.
  changed: Text,
  after: Text,
  is_right_to_left: Bool,
}

pub fn of(puzzle: Puzzle) -> List<Caption> {
  claim every caption in result { names_its_line(caption, scraps.break_lines(puzzle)) }

  lines = scraps.break_lines(puzzle)
  var captions = List<Caption>()
  for index, mistake in puzzle.tree.all_mistakes() {
    invariant every caption in captions { names_its_line(caption, lines) }

    first = puzzle.words[mistake.at].text
    captions.push(Caption {
      mistake,
      number: index + 1,
      line: scraps.line_number(lines, mistake.at),
      before: puzzle.words.get(mistake.at - 1).map(word => "{word.text} ") else "",
      changed: match mistake.kind {
        :drop => first
        :repeat => "{first} {first}"
        :swap => "{puzzle.words[mistake.at + 1].text} {first}"
      },
      after: puzzle.words.get(mistake.end()).map(word => " {word.text}") else "",
      is_right_to_left: passage.is_right_to_left(puzzle.words),
    })
  }

  captions
}

// It has the number of whichever line has a word of its mistake.
spec fn names_its_line(caption: Caption, lines: [scraps.Line]) -> Bool {
  every line in lines {
    if line.from < caption.mistake.end() and caption.mistake.at < line.to {
      caption.line == line.number
    }
  }
}

pub fn Caption.label(self) -> Text { "{@number} · {@mistake.kind.verb}" }

// Breaks the quotation into lines that can still be read when they're squeezed to the style's
// width.
fn Caption.lines(self, style: Style) -> List<Text> {
  words = @before + @changed + @after
  wrapping.at_spaces(words, F64(style.max_width), part => F64(svg.least_width(part, style.size)))
}

// Returns the room that the quotation needs below its first line.
pub fn Caption.extra_height(self, style: Style) -> Int { (@lines(style).size - 1) * leading }

// Draws the mistake between its neighbors, from the baseline `y` down.
pub fn Caption.quote(self, x: Int, y: Int, style: Style) -> List<Html> {
  var shapes = List<Html>(), start = 0
  for row, line in @lines(style) {
    min_width = svg.least_width(line, style.size)
    line_style = Style { ..style, is_right_to_left: @is_right_to_left, min_width }
    shapes.push(svg.marked_text(x, y + row * leading, @marked(line, start), line, line_style))
    start += line.size + 1
  }

  shapes
}

// Marks in red whatever `line` has of the mistake, and strikes out a dropped word. The line begins
// at byte `start` of the quotation.
fn Caption.marked(self, line: Str, start: Int) -> Html {
  from = max(@before.size - start, 0)
  to = min(@before.size + @changed.size - start, line.size)
  if from >= to { return "{line}" }

  decoration: Literal = if @mistake.kind is :drop { "line-through" } else { "underline" }
  changed: Html = "<tspan fill='{svg.red}' text-decoration='{decoration}'>{line[from..to]}</tspan>"
  "{line[..from]}{changed}{line[to..]}"
}
