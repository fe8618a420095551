import unicode/wrapping
import ./passage
import ./puzzle as puzzles

fn placed(text: Str) -> List<Placed> { bidi.place(passage.split(text), :prose).words }

test "a caption quotes the mistake between its neighbors" (seed: u32) {
  // Seven words leave just one place for each of four mistakes, and none for a swap.
  captions = of(puzzles.make("a b c d e f g", :easy, seed, :prose))
  expect captions.map(
    each => "{each.number}/{each.line}:{joined(each.before)}_{joined(each.after)}"
  ) == ["1/1:_b", "2/1:b_d", "3/1:d_f", "4/1:f_"]
  expect joined(captions[1].changed) == if captions[1].mistake.kind is :drop { "c" } else { "c c" }
}

test "in verse, a caption has the poem's line, whatever runs on" (seed: u32) {
  made = puzzles.make("a {"m".repeat(60)} c\nd\n\ne f\ng", :easy, seed, :verse)
  expect of(made).map(each => each.line) == [1, 1, 3, 4]
}

test "a quotation that takes two lines is marked on both" {
  caption = Caption {
    mistake: Mistake { kind: :swap, at: 1 },
    number: 1,
    line: 1,
    before: placed("naïve"),
    changed: placed("mole vole"),
    after: placed("tale"),
    is_right_to_left: false,
  }

  narrow = Style { max_width: 70 }
  lines = caption.quote(0, 0, narrow).map(line => line.xml())
  expect lines.size == 2 and caption.extra_height(narrow) == leading
  expect lines[0].contains(">naïve <tspan ") and lines[0].ends_with(">mole</tspan></text>")
  expect lines[1].contains("><tspan ") and lines[1].ends_with(">vole</tspan> tale</text>")
  expect caption.quote(0, 0, Style {}).size == 1 and caption.extra_height(Style {}) == 0
}

test "a quotation's lines keep all its words, whatever they are" (parts: List<Text>, width: u8) {
  words = List.filled_by(9, at => "{at}{parts.get(at) else ""}").join(" ")
  made = puzzles.make(words, :easy, 1, :prose) catch _ { return }
  style = Style { max_width: width }
  for caption in of(made) {
    lines = caption.rows(style).map(joined)
    expect lines.join(" ") == joined(caption.before + caption.changed + caption.after)
    expect caption.quote(0, 0, style).size == lines.size
    expect lines == wrapping.at_spaces(
      lines.join(" "),
      F64(width),
      part => F64(widths.least_legible(part, style.size)),
    )
  }
}

test "a number with a no-break space stays on one line of a quotation" {
  number = "25{each("\u{a0}", "\u{202f}")}000"
  captions = of(puzzles.make("a {number} b c d e f", :easy, 1, :prose))
  expect captions[0].rows(Style { max_width: 1 }).map(joined).last() == number
}
