import sim
import tasks

fn drop(at: Size) -> Mistake { Mistake { kind: :drop, at } }

// Copy 1 was made from the original, 2 and 3 from 1, and 4 from 3.
fn sample() -> Stemma {
  var tree = Stemma.new()
  tree.add_copy(original, [drop(0)])
  tree.add_copy(1, [drop(2)])
  tree.add_copy(1, [drop(4), drop(6)])
  tree.add_copy(3, [drop(8)])
  tree
}

test "a copy has its ancestors' mistakes, and not those of another branch" {
  expect sample().manuscripts[4].mistakes == [drop(0), drop(4), drop(6), drop(8)]
  expect sample().own_mistakes(3) == [drop(4), drop(6)]
  expect sample().own_mistakes(original).is_empty()
  expect sample().children(1) == [2, 3]
}

test "only a copy with two branches may be withheld, and never the original" {
  var tree = sample()
  tree.add_copy(original, [drop(10)])
  at = each(0..6)
  expect tree.may_withhold(at) == (at == 1)

  tree.withhold(1)
  expect tree.manuscripts[at].is_lost == (at == 1)
}

fn is_accepted(own: List<Mistake>) -> Bool {
  tasks.isolated(() => {
    var tree = sample()
    tree.add_copy(4, own)
    true
  }) catch _ {
    false
  }
}

test "a scribe has to make a new mistake, clear of all the others" {
  sim.allow_panics(4)
  expect is_accepted([drop(10)])
  expect not is_accepted([])
  expect not is_accepted([drop(2)])
  expect not is_accepted([drop(9)])
  expect not is_accepted([drop(10), drop(11)])
}

test "the size of the tree below each manuscript" {
  tree = sample()
  expect [0, 1, 2, 3, 4].map(at => tree.generations_below(at)) == [3, 2, 0, 1, 0]
  expect [0, 1, 2, 3, 4].map(at => tree.breadth(at)) == [2, 2, 1, 1, 1]
}

expect sample().all_mistakes() == [0, 2, 4, 6, 8].map(at => drop(at))
