import random
import ./model { Row, numbers, text }
import ./order { Order }

test "a code names the key and the word that differ, and holds the later record's word" {
  a = Row { cells: [:number(1), text("Pitt the Elder")] }
  b = Row { cells: [:number(1), text("Pitt the Younger")] }
  code = compare(b, a, Order.by([0, 1]).keys).code
  expect code.offset() == 1 and code.word_offset() == 1
  expect code.value() == 0x6520_596f_756e_6708  // "e Young", and more follows.
}

test "records that tie are duplicates, whatever their other fields hold" {
  found = compare(numbers([1, 2, 9]), numbers([1, 2, 3]), Order.by([0, 1]).keys)
  expect found == Comparison { is_in_order: true, code: Code.duplicate(), fields_compared: 2 }
  expect found.code.offset() is none and found.code.word_offset() is none
}

test "comparing agrees with the model" (seed: u32) {
  var rng = random.new(seed)
  keys = model.random_keys(edit rng, 3)
  rows = model.random_rows(edit rng, 12, 3)
  for a in rows {
    for b in rows {
      found = compare(a, b, keys)
      expect found.is_in_order == not model.sorts_before(b, a, keys)
      expect found.code.offset() == model.first_difference(a, b, keys)
    }
  }
}

test "different codes with one base settle the order, and the later code stays right" (seed: u32) {
  var rng = random.new(seed)
  keys = model.random_keys(edit rng, 3)
  var rows = model.random_rows(edit rng, 12, 3)
  rows.sort_with((a, b) => model.sorts_before(a, b, keys))
  for at in 1..rows.size {
    for later in rows[at..] {
      earlier_code = compare(rows[0], rows[at], keys).code
      later_code = compare(rows[0], later, keys).code
      expect not later_code.is_before(earlier_code)
      if earlier_code != later_code { expect compare(rows[at], later, keys).code == later_code }
    }
  }
}
