// What a browser makes of each character.
part of bidi

// These are invisible, and a browser treats each as a letter of that kind.
const left_to_right_mark: Char = '\u{200e}'
const right_to_left_mark: Char = '\u{200f}'
const arabic_letter_mark: Char = '\u{61c}'

// Returns none for a character that has no direction of its own.
fn context_of(c: Char) -> Context? {
  if class(c) is :letter(context) { context } else { none }
}

fn is_right_to_left_letter(c: Char) -> Bool { class(c) is :letter(:hebrew | :arabic) }

// Whether this starts a block, in a row that runs the other way.
fn can_start_block(c: Char) -> Bool { class(c) is :letter(_) | :arabic_digit }

// Whether this is drawn in one block with any left-to-right letter that came last.
fn extends_block(c: Char) -> Bool { class(c) is :letter(:left_to_right) | :digit }

// Whether this can be one of a number's signs.
fn is_sign(c: Char) -> Bool {
  class(c) is :unit or unicode.category(c) is :math_symbol | :currency_symbol | :dash_punctuation
}

// Whether this is a letter that can end a block. A few, such as the modifier "ʹ", make a word but
// have no direction.
fn is_directed_letter(c: Char) -> Bool { unicode.is_letter(c) and context_of(c) is not none }

fn is_bracket(c: Char) -> Bool {
  unicode.category(c) is :open_punctuation | :close_punctuation
}

// These two go by script alone, so they're rougher than `class`. They settle a passage's direction
// and its foreign words, which have to stay the same for a seed.
//
// Unicode keeps these ranges for right-to-left scripts, including any that it has yet to add.
fn runs_right_to_left(c: Char) -> Bool {
  Int(c) is 0x590..=0x8ff | 0xfb1d..=0xfdff | 0xfe70..=0xfefc | 0x10800..=0x10fff
    | 0x1e800..=0x1efff
}

fn runs_left_to_right(c: Char) -> Bool {
  is_shared = unicode.script(c) is :common | :inherited
  (unicode.is_letter(c) or not is_shared) and not runs_right_to_left(c)
}

// These are Unicode's bidi classes L, R or AL; EN; AN; ES; ET; CS; NSM or BN; and the neutral ones.
type Class =
  | letter(Context)
  | digit
  | arabic_digit
  | plus_or_minus
  | unit
  | separator
  | ignored
  | neutral

// The library doesn't have these classes. Most follow from a character's category and script, and
// the exceptions in Unicode 17 are listed.
fn class(c: Char) -> Class {
  if listed_class(Int(c)) is some(listed) { return listed }
  match unicode.category(c) {
    :nonspacing_mark | :enclosing_mark | :format | :control => :ignored
    :currency_symbol => :unit
    else => if runs_left_to_right(c) {
      :letter(:left_to_right)
    } else if runs_right_to_left(c) {
      :letter(if is_like_arabic(Int(c)) { :arabic } else { :hebrew })
    } else {
      :neutral
    }
  }
}

fn is_like_arabic(code: Int) -> Bool {
  code is 0x600..=0x7bf | 0x860..=0x8ff | 0xfb50..=0xfefc | 0x10d00..=0x10d3f | 0x10ec0..=0x10eff
    | 0x10f30..=0x10f6f | 0x1ec70..=0x1eeff
}

fn listed_class(code: Int) -> Class? {
  match code {
    0x30..=0x39 | 0xb2..=0xb3 | 0xb9 | 0x6f0..=0x6f9 | 0x2070 | 0x2074..=0x2079 | 0x2080..=0x2089
      | 0x2488..=0x249b | 0xff10..=0xff19 | 0x102e1..=0x102fb | 0x1ccf0..=0x1ccf9
      | 0x1d7ce..=0x1d7ff | 0x1f100..=0x1f10a | 0x1fbf0..=0x1fbf9 => :digit
    0x600..=0x605 | 0x660..=0x669 | 0x66b..=0x66c | 0x6dd | 0x890..=0x891 | 0x8e2
      | 0x10d30..=0x10d49 | 0x10e60..=0x10e7e => :arabic_digit
    0x2b | 0x2d | 0x207a..=0x207b | 0x208a..=0x208b | 0x2212 | 0xfb29 | 0xfe62..=0xfe63 | 0xff0b
      | 0xff0d => :plus_or_minus
    0x23..=0x25 | 0xb0..=0xb1 | 0x609..=0x60a | 0x66a | 0x2030..=0x2034 | 0x212e | 0x2213 | 0xa839
      | 0xfe5f | 0xfe6a | 0xff03..=0xff05 => :unit
    0x2c | 0x2e..=0x2f | 0x3a | 0xa0 | 0x60c | 0x202f | 0x2044 | 0xfe50 | 0xfe52 | 0xfe55 | 0xff0c
      | 0xff0e..=0xff0f | 0xff1a => :separator
    0x60b | 0x61c | 0x70f | 0xfdfc | 0x1ecb0 => :letter(:arabic)
    0x7fe | 0x7ff | 0x200f => :letter(:hebrew)

    // Mostly symbols that no script owns, such as circled letters and the halves of a flag.
    0x964..=0x965 | 0xcbf..=0xcc6 | 0xfd5..=0xfd8 | 0x10fb | 0x16eb..=0x16ed | 0x1735..=0x1736
      | 0x1cd3 | 0x1ce1 | 0x1cf7 | 0x200e | 0x214f | 0x2336..=0x237a | 0x2395 | 0x249c..=0x24e9
      | 0x26ac | 0x3190..=0x319f | 0x3220..=0x324f | 0x327f..=0x32b0 | 0x32c0..=0x32cb
      | 0x32ff..=0x3376 | 0x337b..=0x33dd | 0x33e0..=0x33fe | 0xa789..=0xa78a | 0xa830..=0xa837
      | 0xa92e | 0xab5b | 0x10100 | 0x10102..=0x1013f | 0x101d0..=0x101fc | 0x110bd | 0x110cd
      | 0x11a07..=0x11a08 | 0x11c3f | 0x13430..=0x1343f | 0x1ccd6..=0x1ccef | 0x1cf50..=0x1d166
      | 0x1d16a..=0x1d172 | 0x1d183..=0x1d184 | 0x1d18c..=0x1d1a9 | 0x1d1ae..=0x1d1e8
      | 0x1d2c0..=0x1d2f3 | 0x1d360..=0x1d378 | 0x1f110..=0x1f12e | 0x1f130..=0x1f169
      | 0x1f170..=0x1f1ac | 0x1f1e6..=0x1f251 => :letter(:left_to_right)

    // Mostly a script's own symbols and punctuation.
    0x2b9..=0x2ba | 0x2c6..=0x2cf | 0x2ea..=0x2ec | 0x374..=0x375 | 0x384 | 0x3f6 | 0x58a..=0x58e
      | 0x606..=0x607 | 0x60e..=0x60f | 0x6de | 0x6e9 | 0x7f6..=0x7f9 | 0xbf3..=0xbf8 | 0xbfa
      | 0xc78..=0xc7e | 0xf3a..=0xf3d | 0x1390..=0x1399 | 0x1400 | 0x169b..=0x169c | 0x17f0..=0x180a
      | 0x1940..=0x1945 | 0x19de..=0x19ff | 0x1fbd | 0x1fbf..=0x1fc1 | 0x1fcd..=0x1fcf
      | 0x1fdd..=0x1fdf | 0x1fed..=0x1fef | 0x1ffd..=0x1ffe | 0x2ce5..=0x2cea | 0x2cf9..=0x2cff
      | 0x2e2f..=0x2fd5 | 0x321d..=0x321e | 0x327c..=0x327e | 0xa490..=0xa4c6 | 0xa60d..=0xa60f
      | 0xa673 | 0xa67e..=0xa67f | 0xa717..=0xa71f | 0xa788 | 0xa828..=0xa82b | 0xa874..=0xa877
      | 0xfbc3..=0xfbd2 | 0xfd3e..=0xfd4f | 0xfd90..=0xfd91 | 0xfdc8..=0xfdcf | 0xfdfd..=0xfdff
      | 0x10140..=0x1018c | 0x101a0 | 0x1091f | 0x10b39..=0x10b3f | 0x10d6e | 0x10ed0..=0x10ed8
      | 0x11052..=0x11065 | 0x11660..=0x1166c | 0x11fd5..=0x11fdc | 0x11fe1..=0x11ff1 | 0x16fe2
      | 0x1d200..=0x1d241 | 0x1d245 | 0x1eef0..=0x1eef1 => :neutral
    else => none
  }
}
