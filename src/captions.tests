import ./puzzle as puzzles

test "a caption quotes the mistake between its neighbors" (seed: u32) {
  // Seven words leave just one place for each of four mistakes, and none for a swap.
  captions = of(puzzles.make("a b c d e f g", :easy, seed))
  expect captions.map(each => "{each.number}/{each.line}:{each.before}_{each.after}")
    == ["1/1:_ b", "2/1:b _ d", "3/1:d _ f", "4/1:f _"]
  expect captions[1].changed == if captions[1].mistake.kind is :drop { "c" } else { "c c" }
}
