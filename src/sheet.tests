import ./puzzle as puzzles { Level }

const alice: Str = embed "../passages/alice.txt"

test "a sheet shows the original and the survivors, and says if a copy is lost" {
  (level, shown, is_one_lost) = each(
    (Level.easy, 5, false),
    (Level.medium, 7, false),
    (Level.hard, 7, true),
    (Level.expert, 9, true),
  )

  drawn = pages(puzzles.make(alice, level, each(0..3)), "Alice & co", each(Paper.all)).join("")
  expect drawn.count("class='manuscript'") == shown
  expect not drawn.contains(">X<")
  expect drawn.contains("X, is lost") == is_one_lost
  expect drawn.contains("Every copy has survived.") != is_one_lost
  expect drawn.contains(">Alice &amp; co<")
}
