fn blank(height: Int) -> Block { Block { height, shapes: [] } }

test "text is escaped" {
  expect text(0, 0, "<b> & co", Style {}).xml().ends_with(">&lt;b&gt; &amp; co</text>")
}

test "text in Times is squeezed only if it's too wide" {
  narrow = Style { max_width: 50 }
  expect text(0, 0, "honorificabilitudinitatibus", narrow).xml().contains("textLength=\"50\"")
  expect not text(0, 0, "honor", narrow).xml().contains("textLength")
}

// DejaVu Sans draws this a quarter wider than the estimate.
test "text that Times has no letters for is held to the width that was allowed for it" {
  armenian = "բանականություն ու խիղճ և և միմյանց"
  expect text(0, 0, armenian, Style {})
    .xml()
    .contains("textLength=\"{widths.nominal(armenian, 16)}\"")
}

// The estimate says that both fit, but Liberation Serif draws the first over its line number.
test "a line of wide Hebrew letters is held to its room, and an ordinary one is left alone" {
  scrap = Style { max_width: 284 }
  expect text(0, 0, "משפחתם ממשפחת השמעתם השמעתם מאת", scrap).xml().contains("textLength=\"284\"")
  expect not text(0, 0, "ויאמר אלהים יהי אור ויהי אור וירא", scrap).xml().contains("textLength")
}

expect paragraph("moon moon moon", Style { size: 15, max_width: 80 }).height == 2 * 20

test "a block that doesn't fit starts a new page" {
  expect pages([blank(530), blank(530)], "Sheet", :a4).size == 1
  two = pages([blank(530), blank(531)], "Sheet", :a4)
  expect two.size == 2 and two[1].contains(">Sheet · page 2 of 2<")
  expect two.all(page => page.contains("width=\"210mm\" height=\"297mm\""))
}

test "US Letter has less room, and grows only for a block that it can't hold" {
  expect pages([blank(495), blank(494)], "", :letter).size == 1
  expect pages([blank(495), blank(495)], "", :letter).size == 2
  expect pages([blank(1005)], "", :letter)[0].contains("width=\"215.9mm\" height=\"279.4mm\"")
  expect pages([blank(1006)], "", :letter)[0].contains("width=\"215.9mm\" height=\"280mm\"")
}

test "a page grows to hold a very tall block" {
  tall = pages([blank(10), blank(1888), blank(10)], "", each(Paper.all))
  expect tall.map(page => page.contains("height=\"500mm\"")) == [false, true, false]
}
