// Text and pages in SVG. A unit is a quarter of a millimeter.
import markup
import unicode
import unicode/wrapping
import ./bidi
import ./passage

// US Letter is 8.5 by 11 inches.
pub table Paper | width: F64 | height: F64 {
  a4            | 840.0      | 1188.0
  letter        | 863.6      | 1117.6
}

const margin = 48
const footer_height = 16
const block_gap = 16
const overhang = 6             // How far text can stray past its room, and still touch nothing.
pub const content_width = 744  // It's the same on any paper, so that lines break alike.

pub const ink = "#33261a"
pub const faded_ink = "#7d6b52"
pub const pale_ink = "#c4b69c"
pub const red = "#a3281c"
pub const parchment = "#f7ecd0"

pub type Anchor = start | middle | end

pub data Style {
  size: Int = 16,
  color: Str = ink,
  anchor: Anchor = :start,
  is_right_to_left: Bool = false,
  max_width: Int = content_width,  // Wider text is squeezed to fit.
  min_width: Int = 0,              // Text that's held to its estimated width gets at least this.
}

// A strip of a page, drawn with its top left corner at 0, 0. It's never split between pages.
pub data Block { height: Int, shapes: List<Html> }

// Estimates the width of text in Times, erring on the wide side for most letters.
pub fn text_width(text: Str, size: Int) -> Int {
  (text.char_list().sum(c => percent_of_em(c)) * size).ceil_div(100)
}

fn percent_of_em(c: Char) -> Int {
  match c {
    ' ' | ',' | '.' => 25
    'i' | 'j' | 'l' | 't' | ':' | ';' | '\'' => 28
    'f' | 'r' | 'I' | '!' | '-' | '(' | ')' | '‘' | '’' => 34
    'a' | 'c' | 'e' | 's' | 'z' | '?' | '"' | '“' | '”' => 45
    'm' | 'w' | '&' | 'æ' | 'œ' | 'ж' | 'ш' | 'щ' | 'ы' | 'ю' => 78
    'M' | 'W' | '—' | '…' | '@' | '%' | 'Æ' | 'Œ' | 'Ж' | 'М' | 'Ш' | 'Щ' | 'Ы' | 'Ю' => 100
    'a'..='z' | '0'..='9' => 50
    else => if unicode.is_upper(c) { 75 } else { 56 * unicode.char_width(c) }
  }
}

// Like `text_width`, but closer where that's far out. The two differ because `text_width` decides
// where a scrap's lines break, which has to stay the same for a seed.
fn natural_width(text: Str, size: Int) -> Int {
  (text.char_list().sum(c => natural_percent_of_em(c)) * size).ceil_div(100)
}

// These were measured in Chromium. Hebrew and Arabic are escaped, or they'd reorder the rows.
fn natural_percent_of_em(c: Char) -> Int {
  match c {
    'ι' | 'ί' | '\u{5d5}' | '\u{5d6}' | '\u{5d9}' | '\u{5df}' | '\u{627}' => 30
    'а' | 'е' | 'с' | 'т' | 'ε' | 'τ' | '\u{5d2}' | '\u{5e0}' | '\u{644}' | '\u{646}' => 45
    '\u{5d1}' | '\u{5d3}' | '\u{5da}'..='\u{5dc}' | '\u{5e5}' | '\u{5e6}' | '\u{5e8}' => 57
    'љ' | 'њ' | 'ŵ' | '\u{5e7}' | '\u{5e9}' => 72
    'м' | 'ф' | 'ψ' | 'ω' | 'ώ' | '\u{5d0}'..='\u{5ea}' => 66  // With the rest of Hebrew.
    'Μ' | 'Ή' | 'Ύ' | 'Љ' | 'Њ' | 'Ŵ' | '―' | '\u{633}'..='\u{638}' => 95
    'Ǆ'..='ǌ' | 'Ǳ'..='ǳ' => 135
    '\u{1670}'..='\u{169a}' => 165  // The widest syllables of Inuktitut, and Ogham.
    else => if is_sign(c) { 125 } else if has_unknown_width(c) { 95 } else { percent_of_em(c) }
  }
}

// Such as an arrow, an emoji or a fraction.
fn is_sign(c: Char) -> Bool {
  Int(c) > 0x7f
    and unicode.category(c) is :math_symbol | :other_symbol | :other_number | :letter_number
}

// Returns a width that leaves text three quarters of its natural width, with a little to spare.
pub fn least_width(text: Str, size: Int) -> Int { (natural_width(text, size) * 4).ceil_div(5) }

// Times has only these scripts, so a browser draws other letters in a font of its own choice. East
// Asian ones are square in any font, and a modifier is a small mark such as an apostrophe.
fn has_unknown_width(c: Char) -> Bool {
  unicode.is_letter(c)
    and unicode.script(c) is not :latin | :greek | :cyrillic | :hebrew | :arabic
    and unicode.char_width(c) < 2
    and unicode.category(c) is not :modifier_letter
}

pub fn text(x: Int, y: Int, words: Str, style: Style) -> Html {
  marked_text(x, y, "{words}", words, style)
}

// Like `text`, for words with markup among them, which read as `plain` without it.
pub fn marked_text(x: Int, y: Int, words: Html, plain: Str, style: Style) -> Html {
  width = max(text_width(plain, style.size), style.min_width)
  forced_width: Int? = if plain.char_list().any(has_unknown_width) {
    min(width, style.max_width)
  } else if width > style.max_width
      or natural_width(plain, style.size) > style.max_width + overhang {
    style.max_width
  } else {
    none
  }

  direction = if style.is_right_to_left { "rtl" } else { "ltr" }
  """
    <text x="{x}" y="{y}" font-size="{style.size}" fill="{style.color}" direction="{direction}"
      text-anchor="{style.anchor.name}" textLength="{forced_width}"
      lengthAdjust="spacingAndGlyphs">{words}</text>
    """
}

// Returns a paragraph that's wrapped at the style's `max_width`.
pub fn paragraph(words: Str, style: Style) -> Block {
  leading = style.size * 4 / 3
  lines = wrapping.at_spaces(words, F64(style.max_width), part => F64(text_width(part, style.size)))
  shapes = List.filled_by(lines.size, row => text(0, style.size + row * leading, lines[row], style))
  Block { height: lines.size * leading, shapes }
}

pub fn line(x1: Int, y1: Int, x2: Int, y2: Int, color: Str) -> Html {
  "<line x1='{x1}' y1='{y1}' x2='{x2}' y2='{y2}' stroke='{color}'/>"
}

pub fn moved(x: Int, y: Int, shapes: List<Html>) -> Html {
  "<g transform='translate({x} {y})'>{shapes}</g>"
}

// Joins blocks from top to bottom.
pub fn stack(blocks: [Block], gap: Int = block_gap) -> Block {
  var stacked = Block { height: 0, shapes: [] }
  for index, block in blocks {
    if index > 0 { stacked.height += gap }
    stacked.shapes.push(moved(0, stacked.height, block.shapes))
    stacked.height += block.height
  }

  stacked
}

pub fn heading(title: Str, subtitle: Str) -> Block {
  is_right_to_left = bidi.is_right_to_left(passage.split(subtitle))
  shapes: List<Html> = [
    text(content_width / 2, 30, title, Style { size: 36, color: red, anchor: :middle }),
    text(content_width / 2, 58, subtitle, Style { size: 18, anchor: :middle, is_right_to_left }),
    line(0, 72, content_width, 72, red),
  ]

  Block { height: 72, shapes }
}

pub fn note(title: Str, words: Str) -> Block {
  title_style = Style { size: 21, color: red }
  stack([paragraph(title, title_style), paragraph(words, Style { size: 15 })], gap: 2)
}

pub fn section(title: Str, introduction: Str, body: Block) -> Block {
  stack([note(title, introduction), body], gap: 10)
}

pub const roundel_radius = 19

// Draws a letter in a circle, which stands for a manuscript in a tree.
pub fn roundel(x: Int, y: Int, letter: Char, is_dashed: Bool = false) -> Html {
  (fill, dashes) = if is_dashed { ("white", "5 4") } else { (parchment, "none") }
  """
    <circle cx="{x}" cy="{y}" r="{roundel_radius}" fill="{fill}" stroke="{ink}" stroke-width="2"
      stroke-dasharray="{dashes}"/>
    {text(x, y + 8, "{letter}", Style { size: 24, color: red, anchor: :middle })}
    """
}

// Fills pages with the blocks, and returns each page's SVG file. A block that's too tall for the
// paper gets a taller page to itself. A header goes in the top margin, and moves nothing else.
pub fn pages(blocks: [Block], footer: Str, paper: Paper, header: Str = "") -> List<Text> {
  var groups = List<List<Block>>(), used = 0
  for block in blocks {
    if groups.is_empty() or not paper.holds(used + block.height) {
      groups.push([])
      used = 0
    }

    groups[groups.size - 1].push(block)
    used += block.height + block_gap
  }

  List.filled_by(
    groups.size,
    at => page(stack(groups[at]), header, "{footer} · page {at + 1} of {groups.size}", paper),
  )
}

// Returns the height of the tallest content that fits on the paper.
pub fn Paper.room(self) -> Int { whole_units(@height.floor()) - with_margins(0) }

fn Paper.holds(self, content_height: Int) -> Bool { content_height <= @room() }
fn with_margins(content_height: Int) -> Int { content_height + 2 * margin + footer_height }
fn whole_units(length: F64) -> Int { length.round().to_int() else panic("a page is finite") }

fn page(content: Block, header: Str, footer: Str, paper: Paper) -> Text {
  width = paper.width
  height = if paper.holds(content.height) {
    paper.height
  } else {
    F64(with_margins(content.height).round_up(4))
  }

  middle = whole_units(width / 2.0)
  footer_style = Style { size: 12, color: faded_ink, anchor: :middle }
  var margins = text(middle, whole_units(height) - margin + 4, footer, footer_style)
  if not header.is_empty() {
    // It's as low as the content allows, since a printer can't reach the paper's edge.
    margins.add(text(middle + content_width / 2, margin - 6, header, Style {
      size: 24,
      anchor: :end,
    }))
  }

  document: Html = """
    <svg xmlns="http://www.w3.org/2000/svg" width="{width / 4.0}mm" height="{height / 4.0}mm"
      viewBox="0 0 {width} {height}"
      font-family="'Times New Roman', 'Liberation Serif', Times, serif">
    <rect width="{width}" height="{height}" fill="white"/>
    {moved(middle - content_width / 2, margin, content.shapes)}
    {margins}
    </svg>

    """

  document.xml()
}
