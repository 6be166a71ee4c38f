import random
import ./code { compare, encode }
import ./model
import ./order

test "the ladder gives the code that comparing would, whatever is below the base" (seed: u32) {
  var rng = random.new(seed), ladder = Ladder.new()
  for _ in 0..2 {
    keys = model.random_keys(edit rng, 3)
    rows = model.sorted(model.random_rows(edit rng, 25, 3), keys)
    first = ladder.size()
    for code in encode(rows, keys) { ladder.push(code) }

    for at, row in rows {
      for base in 0..at {
        expect ladder.code_between(first + base, first + at) == compare(rows[base], row, keys).code
      }
    }
  }

  expect ladder.code_between(0, 0) == Code.duplicate()
}

test "the top's code is found however many steps down it is" {
  keys = order.Order.by(List.filled_by(8, field => field)).keys
  rows = List.filled_by(9, n => model.numbers(List.filled_by(8, field => Int(field < n))))
  var ladder = Ladder.new()
  for at, code in encode(rows, keys) {
    ladder.push(code)
    for base in 0..=at {
      expect ladder.code_of_top(ladder.top(), 1 + base) == compare(rows[base], rows[at], keys).code
    }
  }
}
