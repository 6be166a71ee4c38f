import random

test "each item ends up where its position says" (seed: u32, size: u8) {
  var rng = random.new(seed)
  var positions = List.filled_by(size, at => at)
  rng.shuffle(edit positions)
  expected = positions.map(at => "item {at}")

  var items = List.filled_by(size, at => "item {at}")
  permute(edit items, edit positions)
  expect items == expected
}
