// The pages for marking a set, with a row for each puzzle.
import markup
import ./grid
import ./puzzle { Puzzle }
import ./puzzle_set { PuzzleSet }
import ./svg { Block, Paper, Style }

const table_gap = 10

pub fn pages(set: PuzzleSet, title: Str, paper: Paper) -> List<Text> {
  heading = svg.heading("Who Copied Whose Manuscript: The Answers", title)
  legend = "Under each copy's letter is the manuscript that it was copied from."
  opening = svg.stack([heading, svg.paragraph(legend, Style { size: 15 })], gap: 8)

  // Each block fills a page, so that every page has the headings.
  rows_per_page = (paper.room() - opening.height - table_gap) / grid.row_height - 1
  var blocks = List<Block>()
  for first in 0..set.puzzles.size by rows_per_page {
    rows = draw_table(set.puzzles[first..].first_items(rows_per_page), first + 1)
    blocks.push(svg.stack([copy opening, rows], gap: table_gap))
  }

  svg.pages(blocks, "Answers · {set.label()}", paper)
}

fn draw_table(puzzles: [Puzzle], first_number: Int) -> Block {
  copies = puzzles[0].answer().keys().sorted()  // That puts X last.
  var drawn = grid.ruled("Puzzle", "Seed", copies, List.filled(puzzles.size, grid.row_height))
  for row, puzzle in puzzles {
    y = (row + 1) * grid.row_height + grid.baseline
    drawn.shapes.push(draw_row(puzzle, first_number + row, copies, y))
  }

  drawn
}

fn draw_row(puzzle: Puzzle, number: Int, copies: [Char], y: Int) -> Html {
  centered = Style { anchor: :middle }
  var shapes: List<Html> = [
    svg.text(grid.first_column_width / 2, y, "{number}", centered),
    svg.text(grid.wide_column_text_left, y, "{puzzle.seed}", Style { color: svg.faded_ink }),
  ]

  answer = puzzle.answer()
  for column, letter in copies {
    parent = answer.get(letter) else panic("a level's puzzles all have the same letters")
    shapes.push(svg.text(grid.column_x(column, copies.size), y, "{parent}", centered))
  }

  "<g class='answer'>{shapes}</g>\n"
}
