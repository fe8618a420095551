import ./puzzle_set as sets
import ./samples { fox }

test "a class of thirty takes one page, and the largest set two, on either paper" {
  (count, page_count) = each((30, 1), (60, 2))
  drawn = pages(sets.make(fox, :easy, 1, count, :prose), "Foxes", each(Paper.all))
  expect drawn.size == page_count and drawn.join("").count("class='answer'") == count
  expect drawn.all(page => page.contains(">Foxes<") and page.contains(">Seed<"))
}
