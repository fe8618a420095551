// The slips for a visitor who's stuck. Each puzzle has three, and none mentions the lost copy.
import markup
import ./captions
import ./puzzle { Puzzle, lost_letter, original_letter, was_copied_from }
import ./puzzle_set { PuzzleSet }
import ./svg { Block, Paper, Style, content_width }

const padding = 12
const name_width = 150
const columns = 4
const words_style = Style { size: 15, max_width: content_width - name_width - padding }

// A sentence, and any list that it introduces.
data Hint { sentence: Text, items: List<Text> = [] }

pub fn pages(set: PuzzleSet, title: Str, paper: Paper) -> List<Text> {
  var blocks: List<Block> = [svg.heading("Who Copied Whose Manuscript: The Hints", title)]
  for at, puzzle in set.puzzles {
    blocks.push(draw_slips(puzzle_set.name(at), hints_for(puzzle)))
  }

  svg.pages(blocks, "Hints · {set.label()}", paper)
}

fn hints_for(puzzle: Puzzle) -> List<Hint> {
  [mistakes_by_line(puzzle), mistakes_by_scrap(puzzle), one_branch(puzzle)]
}

fn mistakes(count: Int) -> Text { count.with_noun("mistake", "mistakes") }

fn mistakes_by_line(puzzle: Puzzle) -> Hint {
  var counts = Map<Int, Int>()
  for caption in captions.of(puzzle) { counts.increment(caption.line) }
  Hint {
    sentence: "Across all the scraps, these lines have this many different mistakes:",
    items: counts.map((line, count) => "Line {line}: {mistakes(count)}"),
  }
}

fn mistakes_by_scrap(puzzle: Puzzle) -> Hint {
  Hint {
    sentence: "Each scrap has this many mistakes, counting any that it inherited:",
    items: puzzle.survivors().map(
      at => "Scrap {puzzle.letters[at]}: {mistakes(puzzle.tree.manuscripts[at].mistakes.size)}"
    ),
  }
}

fn one_branch(puzzle: Puzzle) -> Hint {
  (scrap, parent) = first_branch_without_lost_copy(puzzle)
  aside = if parent == original_letter { ", the original" } else { "" }
  Hint { sentence: "Scrap {scrap} was copied from {parent}{aside}." }
}

// Returns the letters of a scrap and its parent.
fn first_branch_without_lost_copy(puzzle: Puzzle) -> (Char, Char) {
  claim was_copied_from(puzzle, result.0, result.1) and result.0 != 'X' and result.1 != 'X'
  claim every earlier: Char {
    every parent: Char {
      if earlier < result.0 and earlier != 'X' and was_copied_from(puzzle, earlier, parent) {
        parent == 'X'
      }
    }
  }

  for at in puzzle.survivors() {
    parent = puzzle.letters[puzzle.tree.manuscripts[at].parent]
    if parent != lost_letter { return (puzzle.letters[at], parent) }
  }

  panic("no tree is so broad that every scrap was copied from the lost one")
}

// The slips make one block, so that they stay on one page. Neighbors share a line, for a single
// cut.
fn draw_slips(name: Str, hints: [Hint]) -> Block {
  var shapes: List<Html> = [cutting_line(0, 0, content_width, 0)], height = 0
  for index, hint in hints {
    slip = draw_slip("{name} · Hint {index + 1}", hint)
    shapes.push(svg.moved(0, height, slip.shapes))
    height += slip.height
    shapes.push(cutting_line(0, height, content_width, height))
  }

  for x in [0, content_width] { shapes.push(cutting_line(x, 0, x, height)) }
  Block { height, shapes }
}

fn cutting_line(x1: Int, y1: Int, x2: Int, y2: Int) -> Html {
  "<line x1='{x1}' y1='{y1}' x2='{x2}' y2='{y2}' stroke='{svg.faded_ink}' stroke-dasharray='6 4'/>"
}

fn draw_slip(name: Str, hint: Hint) -> Block {
  sentence = svg.paragraph(hint.sentence, words_style)
  words = svg.stack([sentence, in_columns(hint.items)], gap: 0)
  name_style = Style { color: svg.red, max_width: name_width - 2 * padding }
  shapes: List<Html> = [
    svg.text(padding, padding + words_style.size, name, name_style),
    svg.moved(name_width, padding, words.shapes),
  ]

  Block { height: words.height + 2 * padding, shapes: ["<g class='slip'>{shapes}</g>\n"] }
}

fn in_columns(items: [Text]) -> Block {
  (width, leading) = (words_style.max_width / columns, 20)
  style = Style { ..words_style, max_width: width - 8 }
  shapes = List.filled_by(
    items.size,
    at => svg.text(at % columns * width, style.size + at / columns * leading, items[at], style),
  )

  Block { height: items.size.ceil_div(columns) * leading, shapes }
}
