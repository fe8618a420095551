// Draws the manuscripts. Scribes copy line for line, so a visitor can compare a line at a time.
import markup
import random { Rng }
import ./bidi
import ./passage
import ./puzzle { Puzzle }
import ./scribe { Mistake }
import ./stemma { original, was_made }
import ./svg { Block, Style }
import ./widths

pub const width = 364
const text_left = 62
const text_width = 284
const text_size = 16
const leading = 21
const padding = 20
const run_on_indent = 24

// A printed line, which has the original's words `from..to`.
pub data Line {
  from: Size,
  to: Size,
  number: Int,
  is_run_on: Bool = false,    // It continues a line of verse, and has that line's number.
  follows_gap: Bool = false,  // It starts a stanza, other than the first.
}

fn Line.indent(self) -> Int {
  if @is_run_on { run_on_indent } else { 0 }
}

fn Line.room(self) -> Int { text_width - @indent() }

// Breaks the passage into lines that fit on every scrap.
pub fn break_lines(puzzle: Puzzle) -> List<Line> {
  claim run_up_to(result, puzzle.words.size)
  claim every line in result { splits_no_swap(puzzle, line.to) }
  claim every row, line in result { line.from < line.to and is_set_out(puzzle, row, line) }

  var lines = List<Line>(), line = Line { from: 0, to: 0, number: 1 }
  while line.to < puzzle.words.size {
    invariant run_up_to(lines, line.from) and line.from <= line.to <= puzzle.words.size
    invariant splits_no_swap(puzzle, line.to)
      and every full in lines { splits_no_swap(puzzle, full.to) }

    invariant (line.from < line.to or line.to == 0) and is_set_out(puzzle, lines.size, line)

    // Swapped words stay on one line, or they'd look like two mistakes.
    swapped = Mistake { kind: :swap, at: line.to }
    step = if puzzle.tree.manuscripts.any(each => each.mistakes.has(swapped)) { 2 } else { 1 }
    is_full = line.from < line.to and not fits(puzzle, Line { ..line, to: line.to + step })
    if is_full or passage.follows_line_end(puzzle.words, line.to, puzzle.form) {
      lines.push(line)
      line = line_below(puzzle, line)
    }

    line.to += step
  }

  lines + [line]
}

// Returns the next line, as yet without words.
fn line_below(puzzle: Puzzle, above: Line) -> Line {
  (from, to) = (above.to, above.to)
  (last, next) = (puzzle.words[from - 1], puzzle.words[from])
  match puzzle.form {
    :prose => Line { from, to, number: above.number + 1 }
    :verse => Line {
      from,
      to,
      number: next.line,
      is_run_on: next.line == last.line,
      follows_gap: next.stanza != last.stanza,
    }
  }
}

// Returns the number of the line that has the original's word at this position.
pub fn line_number(lines: [Line], at: Size) -> Int {
  claim every line in lines {
    if line.from <= at < line.to and run_up_to(lines, lines[lines.size - 1].to) {
      result == line.number
    }
  }

  line = lines.first_where(each => at < each.to) else panic("the lines hold every word")
  line.number
}

// Each line starts where the one before it stopped, from the first word until `end`.
spec fn run_up_to(lines: [Line], end: Int) -> Bool {
  (if lines.is_empty() { end == 0 } else { lines[0].from == 0 and lines[lines.size - 1].to == end })
    and (every line in lines { line.from <= line.to })
    and every row in 1..lines.size { lines[row - 1].to == lines[row].from }
}

// Prose is numbered as it's printed. In verse, a line has words from just one typed line, whose
// number it has. It runs on unless it starts that line, and follows a gap if it starts a stanza.
spec fn is_set_out(puzzle: Puzzle, row: Int, line: Line) -> Bool {
  if puzzle.form is :prose {
    return line.number == row + 1 and not line.is_run_on and not line.follows_gap
  }

  first = puzzle.words.get(line.from) else return false
  before = puzzle.words.get(line.from - 1)
  line.number == first.line
    and line.is_run_on == (before is some(word) and word.line == first.line)
    and line.follows_gap == (before is some(word) and word.stanza != first.stanza)
    and line.to <= puzzle.words.size
    and every at in line.from..line.to { passage.share_a_line(first, puzzle.words[at]) }
}

spec fn splits_no_swap(puzzle: Puzzle, line_end: Int) -> Bool {
  every mistake: Mistake {
    if was_made(puzzle.tree.manuscripts, mistake) { not (mistake.at < line_end < mistake.end()) }
  }
}

// Whatever its mistakes, a scrap's line has no word from any other line of the poem.
pub proof fn no_word_changes_line(puzzle: Puzzle, line: Line, at: Size) {
  require puzzle.form is :verse, break_lines(puzzle).has(line), at < puzzle.tree.manuscripts.size
  claim every position in scribe.transcribe(
    puzzle.tree.manuscripts[at].mistakes,
    line.from,
    line.to,
  ) {
    puzzle.words.get(position)?.line == line.number
  }

  stays_on_its_line(puzzle.tree.manuscripts[at].mistakes, line, line.to)
}

proof fn stays_on_its_line(mistakes: [Mistake], line: Line, done: Int) {
  require done <= line.to
  require not scribe.makes(mistakes, :swap, line.from - 1),
    not scribe.makes(mistakes, :swap, line.to - 1)
  decreases done - line.from
  claim every position in scribe.positions_written(mistakes, line.from, done) {
    line.from <= position < line.to
  }

  if line.from < done { stays_on_its_line(mistakes, line, done - 1) }
}

fn fits(puzzle: Puzzle, line: Line) -> Bool {
  puzzle.tree.manuscripts.all(
    each => widths.nominal(wording(puzzle, each.mistakes, line), text_size) <= line.room()
  )
}

fn wording(puzzle: Puzzle, mistakes: [Mistake], line: Line) -> Text {
  scribe.transcribe(mistakes, line.from, line.to).map(at => puzzle.words[at].text).join(" ")
}

// Draws the manuscript at this position in the tree.
pub fn draw(puzzle: Puzzle, lines: [Line], at: Size) -> Block {
  letter = puzzle.letters[at]
  rows = lines.size + lines.count(line => line.follows_gap)
  height = max(rows, 2) * leading + 2 * padding

  // The wear depends on just the letter, so it's no clue to a copy's age.
  var rng = random.stream(puzzle.seed, Int(letter))
  var shapes = if at == original { framed_leaf(height) } else { torn_leaf(height, edit rng) }
  shapes.push(svg.text(28, padding + 22, "{letter}", Style {
    size: 30,
    color: svg.red,
    anchor: :middle,
  }))

  is_right_to_left = bidi.is_right_to_left(puzzle.words)
  words = bidi.placed(puzzle.words, puzzle.form)
  number_style = Style { size: 10, color: svg.faded_ink, anchor: :end }
  var y = padding + text_size
  for line in lines {
    if line.follows_gap { y += leading }
    if not line.is_run_on {
      shapes.push(svg.text(text_left - 8, y, "{line.number}", number_style))
    }

    x = if is_right_to_left { text_left + line.room() } else { text_left + line.indent() }
    text_style = Style { size: text_size, is_right_to_left, max_width: line.room() }
    copied = scribe.transcribe(puzzle.tree.manuscripts[at].mistakes, line.from, line.to)
    row = bidi.row(copied.map(position => words[position]))
    shapes.push(svg.text(x, y, row.join(" "), text_style))
    y += leading
  }

  Block { height, shapes: ["<g class='manuscript'>{shapes}</g>\n"] }
}

fn framed_leaf(height: Int) -> List<Html> {
  [
    "<rect width='{width}' height='{height}' fill='#fffaec' stroke='{svg.red}' stroke-width='2'/>",
    "<rect x='5' y='5' width='{width - 10}' height='{height - 10}' fill='none' stroke='#c49a3a'/>",
  ]
}

const tints = ["#f7ecd0", "#f3e4c1", "#f5e9d4", "#f2e6c8", "#f8e9c6"]

fn torn_leaf(height: Int, edit rng: Rng) -> List<Html> {
  outline = torn_outline(height, edit rng).map(((x, y)) => "{x},{y}").join(" ")
  var shapes: List<Html> = [
    "<polygon points='{outline}' transform='translate(2 3)' fill='#ddd6c8'/>",
    "<polygon points='{outline}' fill='{tints[rng.below(tints.size)]}' stroke='#b0945f'/>",
  ]

  for _ in 0..14 {
    (x, y) = (rng.between(padding, width - padding), rng.between(padding, height - padding))
    shapes.push("<circle cx='{x}' cy='{y}' r='{rng.between(1, 7)}' fill='#a9782c' opacity='0.09'/>")
  }

  shapes
}

// Returns the corners of a ragged edge, clockwise from the top left.
fn torn_outline(height: Int, edit rng: Rng) -> List<(Int, Int)> {
  top = tear(width, edit rng)
  right = tear(height, edit rng).map(((along, depth)) => (width - depth, along))
  bottom = tear(width, edit rng).map(((along, depth)) => (width - along, height - depth))
  left = tear(height, edit rng).map(((along, depth)) => (depth, height - along))
  top + right + bottom + left
}

const deepest_tear = 12  // It never reaches the writing.

// Returns points on one side, each as its distance along that side and its depth into the leaf.
fn tear(length: Int, edit rng: Rng) -> List<(Int, Int)> {
  var points = List<(Int, Int)>(), along = deepest_tear, depth = rng.between(1, 5)
  while along < length - deepest_tear {
    is_notch = rng.chance(0.04)
    points.push((along, if is_notch { deepest_tear } else { depth }))
    along += rng.between(3, 10)
    depth = (depth + rng.between(-2, 2)).clamp(0, 8)
  }

  points
}
