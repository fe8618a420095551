// The pages that a visitor gets.
import markup
import ./grid
import ./leaves
import ./puzzle { Puzzle, lost_letter, original_letter }
import ./scraps
import ./stemma { original }
import ./svg { Block, Paper, Style, content_width }
import ./typesetting

pub fn pages(puzzle: Puzzle, title: Str, paper: Paper, header: Str = "") -> List<Text> {
  rows = typesetting.break_rows(puzzle)
  opening = side_by_side([scraps.draw(puzzle, rows, original), instructions(puzzle)])
  var blocks: List<Block> = [
    svg.stack([svg.heading("Who Copied Whose Manuscript?", title), opening]),
  ]
  for pair in puzzle.survivors().chunks(2) {
    blocks.push(side_by_side(pair.map(at => scraps.draw(puzzle, rows, at))))
  }

  blocks.append([table_to_fill(puzzle), room_to_draw(puzzle)])
  svg.pages(blocks, "Sheet · {puzzle.label()}", paper, header)
}

fn side_by_side(pair: [Block]) -> Block {
  var row = Block { height: 0, shapes: [] }
  for column, block in pair {
    row.height = max(row.height, block.height)
    row.shapes.push(svg.moved(column * (content_width - leaves.width), 0, block.shapes))
  }

  row
}

// Only one tree fits because of these rules, so the visitor has to be told every one of them.
fn instructions(puzzle: Puzzle) -> Block {
  losses = if puzzle.level.has_lost_copy {
    "One more copy, {lost_letter}, is lost. At least two scribes worked from it before it vanished."
  } else {
    "Every copy has survived."
  }

  paragraphs: List<Text> = [
    "{original_letter} is the original. The {puzzle.survivors().size} scraps are copies, or copies of "
      + "copies, in no special order. Can you draw their family tree?",
    "Each scribe worked from just one manuscript, kept all its mistakes, and made at least one more "
      + "by dropping a word, repeating a word, or swapping two words that stood side by side. "
      + "No mistake arose twice, and no two involve the same spot.",
    losses,
  ]

  style = Style { size: 15, max_width: leaves.width }
  svg.stack(paragraphs.map(words => svg.paragraph(words, style)), gap: 8)
}

fn table_to_fill(puzzle: Puzzle) -> Block {
  advice = "Compare the scraps with {original_letter}, one line at a time. There are "
    + "{puzzle.tree.all_mistakes().size} different mistakes. Tick the copies that have each."
  svg.section("First, find the mistakes", advice, grid.blank(puzzle))
}

fn room_to_draw(puzzle: Puzzle) -> Block {
  var advice = "A copy descends from another if it has all of that one's mistakes. Join each "
    + "copy to its nearest ancestor, and write its new mistakes on the branch."
  if puzzle.level.has_lost_copy {
    advice += " If two copies have some mistakes in common, but no scrap has exactly those, "
      + "you've found {lost_letter}."
  }

  height = 380
  shapes: List<Html> = [
    "<rect width='{content_width}' height='{height}' rx='8' fill='none' stroke='{svg.pale_ink}'/>",
    svg.roundel(content_width / 2, 36, original_letter),
  ]

  svg.section("Then draw the tree", advice, Block { height, shapes })
}
