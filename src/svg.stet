// Text and pages in SVG. A unit is a quarter of a millimeter.
import markup
import unicode/wrapping
import ./bidi
import ./widths

// US Letter is 8.5 by 11 inches.
pub table Paper | width: F64 | height: F64 {
  a4            | 840.0      | 1188.0
  letter        | 863.6      | 1117.6
}

const margin = 48
const footer_height = 16
const block_gap = 16
const overhang = 6             // How far text can stray past its room, and still touch nothing.
pub const content_width = 744  // It's the same on any paper, so that lines break alike.

pub const ink = "#33261a"
pub const faded_ink = "#7d6b52"
pub const pale_ink = "#c4b69c"
pub const red = "#a3281c"
pub const parchment = "#f7ecd0"

pub type Anchor = start | middle | end

pub data Style {
  size: Int = 16,
  color: Str = ink,
  anchor: Anchor = :start,
  is_right_to_left: Bool = false,
  max_width: Int = content_width,  // Wider text is squeezed to fit.
}

// A strip of a page, drawn with its top left corner at 0, 0. It's never split between pages.
pub data Block { height: Int, shapes: List<Html> }

pub fn text(x: Int, y: Int, words: Str, style: Style) -> Html {
  allowed = widths.nominal(words, style.size)
  text_element(x, y, "{words}", style, forced_width(words, allowed, style))
}

// Like `text`, for words with markup among them, which read as `plain` without it. They're allowed
// enough width to stay legible, even where the nominal width is far too small.
pub fn legible_text(x: Int, y: Int, words: Html, plain: Str, style: Style) -> Html {
  allowed = max(widths.nominal(plain, style.size), widths.least_legible(plain, style.size))
  text_element(x, y, words, style, forced_width(plain, allowed, style))
}

// Returns the width that a browser has to stretch or squeeze the words to, if there is one.
fn forced_width(words: Str, allowed: Int, style: Style) -> Int? {
  // An unknown font could be any width, so it's always held to what was allowed for it.
  if widths.are_unknown(words) { return min(allowed, style.max_width) }

  // Times looks best as it is, so it's squeezed only if one of the estimates says that it must be.
  fits =
    allowed <= style.max_width and widths.natural(words, style.size) <= style.max_width + overhang
  if fits { none } else { style.max_width }
}

fn text_element(x: Int, y: Int, words: Html, style: Style, width: Int?) -> Html {
  direction = if style.is_right_to_left { "rtl" } else { "ltr" }
  """
    <text x="{x}" y="{y}" font-size="{style.size}" fill="{style.color}" direction="{direction}"
      text-anchor="{style.anchor.name}" textLength="{width}"
      lengthAdjust="spacingAndGlyphs">{words}</text>
    """
}

// Returns a paragraph that's wrapped at the style's `max_width`.
pub fn paragraph(words: Str, style: Style) -> Block {
  leading = style.size * 4 / 3
  lines =
    wrapping.at_spaces(words, F64(style.max_width), part => F64(widths.nominal(part, style.size)))
  shapes = List.filled_by(lines.size, row => text(0, style.size + row * leading, lines[row], style))
  Block { height: lines.size * leading, shapes }
}

pub fn line(x1: Int, y1: Int, x2: Int, y2: Int, color: Str) -> Html {
  "<line x1='{x1}' y1='{y1}' x2='{x2}' y2='{y2}' stroke='{color}'/>"
}

pub fn moved(x: Int, y: Int, shapes: List<Html>) -> Html {
  "<g transform='translate({x} {y})'>{shapes}</g>"
}

// Joins blocks from top to bottom.
pub fn stack(blocks: [Block], gap: Int = block_gap) -> Block {
  var stacked = Block { height: 0, shapes: [] }
  for index, block in blocks {
    if index > 0 { stacked.height += gap }
    stacked.shapes.push(moved(0, stacked.height, block.shapes))
    stacked.height += block.height
  }

  stacked
}

pub fn heading(title: Str, subtitle: Str) -> Block {
  is_right_to_left = bidi.is_title_right_to_left(subtitle)
  shapes: List<Html> = [
    text(content_width / 2, 30, title, Style { size: 36, color: red, anchor: :middle }),
    text(content_width / 2, 58, subtitle, Style { size: 18, anchor: :middle, is_right_to_left }),
    line(0, 72, content_width, 72, red),
  ]

  Block { height: 72, shapes }
}

pub fn note(title: Str, words: Str) -> Block {
  title_style = Style { size: 21, color: red }
  stack([paragraph(title, title_style), paragraph(words, Style { size: 15 })], gap: 2)
}

pub fn section(title: Str, introduction: Str, body: Block) -> Block {
  stack([note(title, introduction), body], gap: 10)
}

pub const roundel_radius = 19

// Draws a letter in a circle, which stands for a manuscript in a tree.
pub fn roundel(x: Int, y: Int, letter: Char, is_dashed: Bool = false) -> Html {
  (fill, dashes) = if is_dashed { ("white", "5 4") } else { (parchment, "none") }
  """
    <circle cx="{x}" cy="{y}" r="{roundel_radius}" fill="{fill}" stroke="{ink}" stroke-width="2"
      stroke-dasharray="{dashes}"/>
    {text(x, y + 8, "{letter}", Style { size: 24, color: red, anchor: :middle })}
    """
}

// Fills pages with the blocks, and returns each page's SVG file. A block that's too tall for the
// paper gets a taller page to itself. A header goes in the top margin, and moves nothing else.
pub fn pages(blocks: [Block], footer: Str, paper: Paper, header: Str = "") -> List<Text> {
  var groups = List<List<Block>>(), used = 0
  for block in blocks {
    if groups.is_empty() or not paper.holds(used + block.height) {
      groups.push([])
      used = 0
    }

    groups[groups.size - 1].push(block)
    used += block.height + block_gap
  }

  List.filled_by(
    groups.size,
    at => page(stack(groups[at]), header, "{footer} · page {at + 1} of {groups.size}", paper),
  )
}

// Returns the height of the tallest content that fits on the paper.
pub fn Paper.room(self) -> Int { whole_units(@height.floor()) - with_margins(0) }

fn Paper.holds(self, content_height: Int) -> Bool { content_height <= @room() }
fn with_margins(content_height: Int) -> Int { content_height + 2 * margin + footer_height }
fn whole_units(length: F64) -> Int { length.round().to_int() else panic("a page is finite") }

fn page(content: Block, header: Str, footer: Str, paper: Paper) -> Text {
  width = paper.width
  height = if paper.holds(content.height) {
    paper.height
  } else {
    F64(with_margins(content.height).round_up(4))
  }

  middle = whole_units(width / 2.0)
  footer_style = Style { size: 12, color: faded_ink, anchor: :middle }
  var margins = text(middle, whole_units(height) - margin + 4, footer, footer_style)
  if not header.is_empty() {
    // It's as low as the content allows, since a printer can't reach the paper's edge.
    margins.add(text(middle + content_width / 2, margin - 6, header, Style {
      size: 24,
      anchor: :end,
    }))
  }

  document: Html = """
    <svg xmlns="http://www.w3.org/2000/svg" width="{width / 4.0}mm" height="{height / 4.0}mm"
      viewBox="0 0 {width} {height}"
      font-family="'Times New Roman', 'Liberation Serif', Times, serif">
    <rect width="{width}" height="{height}" fill="white"/>
    {moved(middle - content_width / 2, margin, content.shapes)}
    {margins}
    </svg>

    """

  document.xml()
}
