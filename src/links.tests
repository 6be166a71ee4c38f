import random
import ./code { compare, encode }
import ./model

test "the links give the code that comparing the two records would" (seed: u32) {
  var rng = random.new(seed)
  keys = model.random_keys(edit rng, 3)
  var rows = model.random_rows(edit rng, 30, 3)
  rows.sort_with((a, b) => model.sorts_before(a, b, keys))
  codes = encode(rows, keys)

  var links = Links.new()
  for (start, end) in [(0, 30), (rng.below(15), 15 + rng.below(15))] {
    links.build(codes, start, end)
    for position in start..end {
      for base in start..position {
        expected = compare(rows[base], rows[position], keys).code
        expect links.code_between(codes, base, position) == expected
      }
    }
  }
}
