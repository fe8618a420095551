import ./puzzle as puzzles { Level }

const alice: Str = embed "../passages/alice.txt"

test "the lines hold the whole passage, fit, and split no swap" (level: Level, seed: u32) {
  made = puzzles.make(alice, level, seed)
  lines = break_lines(made)
  expect lines.map(line => wording(made, [], line)).join(" ") == alice.trim().replace("\n", " ")
  for manuscript in made.tree.manuscripts {
    for line in lines {
      expect svg.text_width(wording(made, manuscript.mistakes, line), text_size) <= text_width
      expect not manuscript.mistakes.any(mistake => mistake.at < line.to < mistake.end())
    }
  }
}

test "a word that's wider than a scrap gets a line to itself" {
  made = puzzles.make("{"m".repeat(60)}. {alice}", :easy, 1)
  expect break_lines(made)[0] == Line { from: 0, to: 1 }
}

test "a tear stays in the margin" (seed: u32) {
  var rng = random.new(seed)
  for (x, y) in torn_outline(200, edit rng) {
    expect 0 <= min(min(x, width - x), min(y, 200 - y)) <= 12
  }
}
