// The librarian's pages, which draw the tree with each mistake on its branch.
import markup
import ./captions { Caption }
import ./grid
import ./puzzle { Puzzle, lost_letter }
import ./stemma { original }
import ./svg { Block, Paper, Style, content_width, roundel_radius }

const stem = 14  // The length of bare line beside a roundel, a fork or a card.
const label_style = Style { size: 13, color: svg.faded_ink }

// A card has a mistake's label above its quotation. Their baselines are measured from its top.
const card_width = 176
const card_padding = 5
const card_gap = 4
const card_label_baseline = 15
const card_quote_baseline = 33
const least_card_height = card_quote_baseline + 9  // For a quotation that takes one row.
const card_style = Style { size: 15, anchor: :middle, max_width: card_width - 2 * card_padding }

// In the table, a quotation goes between its label and the column of the first of eight scraps.
const row_quote_left = 145
const row_quote_width = 250
const row_style = Style { size: 15, anchor: :middle, max_width: row_quote_width }
const dot_radius = 6
const dot_rise = 5  // How far a dot's center is above the baseline.

pub fn pages(puzzle: Puzzle, title: Str, paper: Paper, header: Str = "") -> List<Text> {
  mistakes = captions.of(puzzle)
  introduction = "Each mistake is on the branch where it was made, and is handed down from there."
  var blocks: List<Block> = [
    svg.heading("Who Copied Whose Manuscript: The Key", title),
    svg.section("The family tree", introduction, draw_tree(puzzle, mistakes)),
  ]

  if puzzle.tree.manuscripts.find_where(each => each.is_lost) is some(lost) {
    blocks.push(
      svg.note("How we know that {lost_letter} existed", evidence(puzzle, lost, mistakes))
    )
  }

  legend =
    "A red dot marks the copy in which a mistake was made, and a ring each one that inherited it."
  blocks.push(svg.section("Who has which mistake", legend, fill_grid(puzzle, mistakes)))
  svg.pages(blocks, "Key · {puzzle.label()}", paper, header)
}

fn made_in(puzzle: Puzzle, at: Size, mistakes: [Caption]) -> List<Caption> {
  own = puzzle.tree.own_mistakes(at)
  mistakes.filter(caption => own.has(caption.mistake))
}

// The space for a manuscript and its descendants. Its roundel is in the middle, at height `y`.
data Place { left: Int, width: Int, y: Int }

fn Place.x(self) -> Int { @left + @width / 2 }

fn card_height(caption: Caption) -> Int { least_card_height + caption.extra_height(card_style) }

// Gives each line of descent a column of its own, so that no two branches can cross.
fn lay_out(puzzle: Puzzle, mistakes: [Caption]) -> List<Place> {
  tree = puzzle.tree
  column_width = content_width / tree.breadth(original)
  var places =
    List.filled(tree.manuscripts.size, Place { left: 0, width: content_width, y: roundel_radius })
  for parent in 0..places.size {
    var left = places[parent].left
    for child in tree.children(parent) {
      width = tree.breadth(child) * column_width
      cards = made_in(puzzle, child, mistakes).sum(each => card_height(each) + card_gap) - card_gap
      places[child] = Place {
        left,
        width,
        y: places[parent].y + 2 * roundel_radius + 3 * stem + cards,
      }

      left += width
    }
  }

  places
}

fn draw_tree(puzzle: Puzzle, mistakes: [Caption]) -> Block {
  places = lay_out(puzzle, mistakes)
  var drawing = Block { height: 0, shapes: [] }
  for at, manuscript in puzzle.tree.manuscripts {
    place = places[at]
    if at != original {
      made_here = made_in(puzzle, at, mistakes)
      drawing.shapes.push(draw_branch(places[manuscript.parent], place, made_here))
    }

    roundel = svg.roundel(place.x(), place.y, puzzle.letters[at], is_dashed: manuscript.is_lost)
    drawing.shapes.push("<g class='node'>{roundel}</g>\n")
    drawing.height = max(drawing.height, place.y + roundel_radius)
  }

  drawing
}

fn draw_branch(from: Place, to: Place, mistakes: [Caption]) -> Html {
  (top, bottom) = (from.y + roundel_radius, to.y - roundel_radius)
  fork = top + stem
  points = "{from.x()},{top} {from.x()},{fork} {to.x()},{fork} {to.x()},{bottom}"
  var cards = List<Html>(), y = fork + stem
  for caption in mistakes {
    cards.push(draw_card(to.x(), y, caption))
    y += card_height(caption) + card_gap
  }

  """
    <g class="branch"><polyline points="{points}" fill="none" stroke="{svg.ink}" stroke-width="2"
      stroke-linejoin="round"/>{cards}</g>
    """
}

fn draw_card(x: Int, top: Int, caption: Caption) -> Html {
  label = "{caption.label()} in line {caption.line}"
  style = Style { ..label_style, anchor: :middle, max_width: card_style.max_width }
  """
    <g class="mistake"><rect x="{x - card_width / 2}" y="{top}" width="{card_width}"
      height="{card_height(caption)}" rx="5" fill="#fffaec" stroke="{svg.pale_ink}"/>
    {svg.text(x, top + card_label_baseline, label, style)}
    {caption.quote(x, top + card_quote_baseline, card_style)}</g>
    """
}

fn evidence(puzzle: Puzzle, lost: Size, mistakes: [Caption]) -> Text {
  witnesses = puzzle.tree.children(lost).map(child => "{puzzle.letters[child]}").sorted()
  numbers = made_in(puzzle, lost, mistakes).map(caption => "{caption.number}")
  noun = if numbers.size == 1 { "mistake" } else { "mistakes" }
  parent = puzzle.letters[puzzle.tree.manuscripts[lost].parent]
  "{listed(witnesses)} share {noun} {listed(numbers)}, which {parent} doesn't have. They can't have "
    + "been copied from one another, since each has a mistake of its own. No mistake arises twice, "
    + "so they must come from a copy of {parent} that's now lost."
}

fn listed(items: [Text]) -> Text {
  last = items.size - 1
  if last == 0 { items[0] } else { "{items[..last].join(", ")} and {items[last]}" }
}

fn fill_grid(puzzle: Puzzle, mistakes: [Caption]) -> Block {
  heights = mistakes.map(caption => grid.row_height + caption.extra_height(row_style))
  var filled = grid.of_mistakes(puzzle, heights), top = grid.row_height
  for row, caption in mistakes {
    filled.shapes.push(fill_row(puzzle, caption, top + grid.baseline))
    top += heights[row]
  }

  filled
}

fn fill_row(puzzle: Puzzle, caption: Caption, y: Int) -> Html {
  var shapes: List<Html> = [
    svg.text(grid.first_column_width / 2, y, "{caption.line}", row_style),
    svg.text(grid.wide_column_text_left, y, caption.label(), label_style),
  ]

  shapes.append(caption.quote(row_quote_left + row_quote_width / 2, y, row_style))
  survivors = puzzle.survivors()
  for column, at in survivors {
    if not puzzle.tree.manuscripts[at].mistakes.has(caption.mistake) { continue }
    fill = if puzzle.tree.own_mistakes(at).has(caption.mistake) { svg.red } else { "none" }
    x = grid.column_x(column, survivors.size)
    shapes.push(
      "<circle cx='{x}' cy='{y - dot_rise}' r='{dot_radius}' fill='{fill}' stroke='{svg.ink}'/>"
    )
  }

  "<g class='row'>{shapes}</g>\n"
}
