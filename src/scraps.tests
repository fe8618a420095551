import ./puzzle as puzzles { Level }

const alice: Str = embed "../passages/alice.txt"

test "the lines hold the whole passage, fit, and split no swap" (level: Level, seed: u32) {
  made = puzzles.make(alice, level, seed)
  lines = break_lines(made)
  expect lines.map(line => wording(made, [], line)).join(" ") == alice.trim().replace("\n", " ")
  for manuscript in made.tree.manuscripts {
    for line in lines {
      expect svg.text_width(wording(made, manuscript.mistakes, line), text_size) <= text_width
      expect not manuscript.mistakes.any(mistake => mistake.at < line.to < mistake.end())
    }
  }
}

// So the breaks depend on what the copies say, and not on which copy says it.
test "a line ends only where some copy has no room for more" (level: Level, seed: u32) {
  made = puzzles.make(alice, level, seed)
  lines = break_lines(made)
  for line in lines[..lines.size - 1] {
    next = made.tree.all_mistakes().first_where(mistake => mistake.at == line.to)
    longer = Line { ..line, to: next?.end() else (line.to + 1) }
    expect made.tree.manuscripts.any(
      each => svg.text_width(wording(made, each.mistakes, longer), text_size) > text_width
    )
  }
}

test "a word that's wider than a scrap gets a line to itself" {
  made = puzzles.make("{"m".repeat(60)}. {alice}", :easy, 1)
  expect break_lines(made)[0] == Line { from: 0, to: 1 }
}

test "a tear stays in the margin" (seed: u32) {
  var rng = random.new(seed)
  for (x, y) in torn_outline(200, edit rng) {
    expect 0 <= min(min(x, width - x), min(y, 200 - y)) <= 12
  }
}
