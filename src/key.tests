import ./puzzle as puzzles { Level }
import ./samples { alice }

test "the whole tree is on the first page, with each mistake once" (level: Level, seed: u32) {
  (paper, height) = each((Paper.a4, "297mm"), (Paper.letter, "279.4mm"))
  first = pages(puzzles.make(alice, level, seed, :prose), "", paper)[0]
  expect first.contains("height=\"{height}\"")
  expect first.count("class='node'") == level.copies + 1
  expect first.count("class=\"mistake\"") == level.mistakes
}

test "each branch has room for its cards, apart from its siblings" (level: Level, seed: u32) {
  made = puzzles.make(alice, level, seed, :prose)
  places = lay_out(made, captions.of(made))
  for at, place in places {
    var free_from = place.left
    for child in made.tree.children(at) {
      expect places[child].left >= free_from and places[child].width >= card_width
      expect places[child].y > place.y
      free_from = places[child].left + places[child].width
    }

    expect free_from <= place.left + place.width
  }
}

test "the key says what proves the lost copy" {
  made = puzzles.make(alice, :hard, 3, :prose)
  lost = made.letters.find('X') else panic("a hard puzzle has a lost copy")
  expect evidence(made, lost, captions.of(made))
    .starts_with("B and F share mistakes 6 and 8, which D doesn't have.")
}

expect listed(["A"]) == "A"
expect listed(["A", "B", "C"]) == "A, B and C"
