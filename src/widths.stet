// Estimates how wide text is in Times. No font is at hand, so each of these goes by a table.
//
// - `nominal` is for laying text out: where a scrap's row or a paragraph breaks.
// - `natural` is for asking whether text that has been laid out will really fit.
// - `least_legible` is for text that may be squeezed, as a quotation on the key is.
//
// The first two differ on purpose. A seed's line breaks depend on `nominal`, so its table has to
// stay as it is, even where it's far out.
import unicode

// This errs on the wide side for most letters.
pub fn nominal(text: Str, size: Int) -> Int {
  (text.char_list().sum(c => nominal_percent_of_em(c)) * size).ceil_div(100)
}

// This is the closest to what a browser draws.
pub fn natural(text: Str, size: Int) -> Int {
  (text.char_list().sum(c => natural_percent_of_em(c)) * size).ceil_div(100)
}

// This leaves text three quarters of its natural width, with a little to spare.
pub fn least_legible(text: Str, size: Int) -> Int { (natural(text, size) * 4).ceil_div(5) }

// Whether these are mere guesses for this text, because a browser chooses the font for some of it.
pub fn are_unknown(text: Str) -> Bool { text.char_list().any(has_unknown_width) }

fn nominal_percent_of_em(c: Char) -> Int {
  match c {
    ' ' | ',' | '.' => 25
    'i' | 'j' | 'l' | 't' | ':' | ';' | '\'' => 28
    'f' | 'r' | 'I' | '!' | '-' | '(' | ')' | '‘' | '’' => 34
    'a' | 'c' | 'e' | 's' | 'z' | '?' | '"' | '“' | '”' => 45
    'm' | 'w' | '&' | 'æ' | 'œ' | 'ж' | 'ш' | 'щ' | 'ы' | 'ю' => 78
    'M' | 'W' | '—' | '…' | '@' | '%' | 'Æ' | 'Œ' | 'Ж' | 'М' | 'Ш' | 'Щ' | 'Ы' | 'Ю' => 100
    'a'..='z' | '0'..='9' => 50
    else => if unicode.is_upper(c) { 75 } else { 56 * unicode.char_width(c) }
  }
}

// These were measured in Chromium. Hebrew and Arabic are escaped, or they'd reorder the rows.
fn natural_percent_of_em(c: Char) -> Int {
  match c {
    'ι' | 'ί' | '\u{5d5}' | '\u{5d6}' | '\u{5d9}' | '\u{5df}' | '\u{627}' => 30
    'а' | 'е' | 'с' | 'т' | 'ε' | 'τ' | '\u{5d2}' | '\u{5e0}' | '\u{644}' | '\u{646}' => 45
    '\u{5d1}' | '\u{5d3}' | '\u{5da}'..='\u{5dc}' | '\u{5e5}' | '\u{5e6}' | '\u{5e8}' => 57
    'љ' | 'њ' | 'ŵ' | '\u{5e7}' | '\u{5e9}' => 72
    'м' | 'ф' | 'ψ' | 'ω' | 'ώ' | '\u{5d0}'..='\u{5ea}' => 66  // With the rest of Hebrew.
    'Μ' | 'Ή' | 'Ύ' | 'Љ' | 'Њ' | 'Ŵ' | '―' | '\u{633}'..='\u{638}' => 95
    'Ǆ'..='ǌ' | 'Ǳ'..='ǳ' => 135
    '\u{1670}'..='\u{169a}' => 165  // The widest syllables of Inuktitut, and Ogham.
    else => if is_wide_symbol(c) {
      125
    } else if has_unknown_width(c) {
      95
    } else {
      nominal_percent_of_em(c)
    }
  }
}

// Such as an arrow, an emoji or a fraction.
fn is_wide_symbol(c: Char) -> Bool {
  Int(c) > 0x7f
    and unicode.category(c) is :math_symbol | :other_symbol | :other_number | :letter_number
}

// Times has only these scripts, so a browser draws other letters in a font of its own choice. East
// Asian ones are square in any font, and a modifier is a small mark such as an apostrophe.
fn has_unknown_width(c: Char) -> Bool {
  unicode.is_letter(c)
    and unicode.script(c) is not :latin | :greek | :cyrillic | :hebrew | :arabic
    and unicode.char_width(c) < 2
    and unicode.category(c) is not :modifier_letter
}
