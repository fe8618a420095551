// How the key names a mistake.
import markup
import ./passage
import ./puzzle { Puzzle }
import ./scraps
import ./scribe { Mistake }
import ./svg { Style }

pub data Caption {
  mistake: Mistake,
  number: Int,  // Mistakes are numbered in the order of the passage.
  line: Int,
  before: Text,  // The word on each side, with its space, since "the" alone would say little.
  changed: Text,
  after: Text,
  is_right_to_left: Bool,
}

pub fn of(puzzle: Puzzle) -> List<Caption> {
  lines = scraps.break_lines(puzzle)
  var captions = List<Caption>()
  for index, mistake in puzzle.tree.all_mistakes() {
    first = puzzle.words[mistake.at].text
    captions.push(Caption {
      mistake,
      number: index + 1,
      line: lines.count(line => line.from <= mistake.at),
      before: puzzle.words.get(mistake.at - 1).map(word => "{word.text} ") else "",
      changed: match mistake.kind {
        :drop => first
        :repeat => "{first} {first}"
        :swap => "{puzzle.words[mistake.at + 1].text} {first}"
      },
      after: puzzle.words.get(mistake.end()).map(word => " {word.text}") else "",
      is_right_to_left: passage.is_right_to_left(puzzle.words),
    })
  }

  captions
}

pub fn Caption.label(self) -> Text { "{@number} · {@mistake.kind.verb}" }

// Draws the mistake in red between its neighbors. A dropped word is struck out.
pub fn Caption.quote(self, x: Int, y: Int, style: Style) -> Html {
  decoration: Literal = if @mistake.kind is :drop { "line-through" } else { "underline" }
  marked: Html = "<tspan fill='{svg.red}' text-decoration='{decoration}'>{@changed}</tspan>"
  directed = Style { ..style, is_right_to_left: @is_right_to_left }
  svg.marked_text(x, y, "{@before}{marked}{@after}", @before + @changed + @after, directed)
}
