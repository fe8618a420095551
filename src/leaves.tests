test "a tear stays in the margin" (seed: u32) {
  var rng = random.new(seed)
  for (x, y) in torn_outline(200, edit rng) {
    expect 0 <= min(min(x, width - x), min(y, 200 - y)) <= 12
  }
}
