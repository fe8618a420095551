// Draws the manuscripts. Scribes copy line for line, so a visitor can compare a line at a time.
import random
import ./bidi
import ./leaves { padding }
import ./puzzle { Puzzle }
import ./scribe
import ./stemma { original }
import ./svg { Block, Style }
import ./typesetting { Row, text_size }

const text_left = 62
const leading = 21

// Draws the manuscript at this position in the tree.
pub fn draw(puzzle: Puzzle, rows: [Row], at: Size) -> Block {
  letter = puzzle.letters[at]
  gaps = rows.count(row => row.follows_gap)
  height = max(rows.size + gaps, 2) * leading + 2 * padding

  // The wear depends on just the letter, so it's no clue to a copy's age.
  var rng = random.stream(puzzle.seed, Int(letter))
  var shapes = if at == original { leaves.framed(height) } else { leaves.torn(height, edit rng) }
  shapes.push(svg.text(28, padding + 22, "{letter}", Style {
    size: 30,
    color: svg.red,
    anchor: :middle,
  }))

  is_right_to_left = puzzle.placed.is_right_to_left
  number_style = Style { size: 10, color: svg.faded_ink, anchor: :end }
  var y = padding + text_size
  for row in rows {
    if row.follows_gap { y += leading }
    if not row.is_run_on {
      shapes.push(svg.text(text_left - 8, y, "{row.number}", number_style))
    }

    x = if is_right_to_left { text_left + row.room() } else { text_left + row.indent() }
    text_style = Style { size: text_size, is_right_to_left, max_width: row.room() }
    copied = scribe.transcribe(puzzle.tree.manuscripts[at].mistakes, row.from, row.to)
    written = bidi.row(copied.map(position => puzzle.placed.words[position]))
    shapes.push(svg.text(x, y, written.join(" "), text_style))
    y += leading
  }

  Block { height, shapes: ["<g class='manuscript'>{shapes}</g>\n"] }
}
