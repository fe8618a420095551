import ./puzzle as puzzles { Level }
import ./samples { alice }

test "every puzzle has three hints, and none mentions X" (level: Level, seed: Int) {
  hints = hints_for(puzzles.make(alice, level, seed, :prose))
  expect hints.size == 3 and not draw_slips("", hints).shapes.any(shape => shape.text().has('X'))
}

test "the third hint passes over a scrap that was copied from X" {
  var passed_over = 0
  for seed in 0..40 {
    made = puzzles.make(alice, :hard, seed, :prose)
    answer = made.answer()
    (scrap, parent) = first_branch_without_lost_copy(made)
    expect answer.get(scrap) == parent
      and answer.all((letter, from) => letter >= scrap or from == 'X')
    if scrap != 'A' { passed_over += 1 }
  }

  expect passed_over > 0
}
