import random
import ./code { compare, encode }
import ./model

test "the trail gives the code that comparing the two records would" (seed: u32) {
  var rng = random.new(seed)
  keys = model.random_keys(edit rng, 3)
  rows = model.sorted(model.random_rows(edit rng, 30, 3), keys)
  codes = encode(rows, keys)

  var trail = Trail.new()
  for (start, end) in [(0, 30), (rng.below(15), 15 + rng.below(15))] {
    trail.clear()
    for position in start..end {
      trail.push(codes[position], position - start)
      for base in start..position {
        expect trail.code_since(base - start) == compare(rows[base], rows[position], keys).code
      }
    }
  }
}
