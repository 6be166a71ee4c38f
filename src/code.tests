import random
import ./model { Row, numbers, text }
import ./order { Order }

test "a code names the key and the word that differ, and holds the later record's word" {
  a = Row { cells: [:number(1), text("Pitt the Elder")] }
  b = Row { cells: [:number(1), text("Pitt the Younger")] }
  code = compare(b, a, Order.by([0, 1]).keys).code
  expect code.offset() == 1 and code.word_offset() == 1
  expect code.value() == 0x6520_596f_756e_6708  // "e Young", and more follows.
}

test "records that tie are duplicates, whatever their other fields hold" {
  found = compare(numbers([1, 2, 9]), numbers([1, 2, 3]), Order.by([0, 1]).keys)
  expect found == Comparison { is_in_order: true, code: Code.duplicate(), fields_compared: 2 }
  expect found.code.offset() is none and found.code.word_offset() is none
}

test "comparing agrees with the model" (seed: u32) {
  var rng = random.new(seed)
  keys = model.random_keys(edit rng, 3)
  rows = model.random_rows(edit rng, 12, 3)
  for a in rows {
    for b in rows {
      found = compare(a, b, keys)
      expect found.is_in_order == not model.sorts_before(b, a, keys)
      expect found.code.offset() == model.first_difference(a, b, keys)
    }
  }
}

test "different codes with one base settle the order, and the later code stays right" (seed: u32) {
  var rng = random.new(seed)
  keys = model.random_keys(edit rng, 3)
  rows = model.sorted(model.random_rows(edit rng, 12, 3), keys)
  for at in 1..rows.size {
    for later in rows[at..] {
      earlier_code = compare(rows[0], rows[at], keys).code
      later_code = compare(rows[0], later, keys).code
      expect not later_code.is_before(earlier_code)
      if earlier_code != later_code { expect compare(rows[at], later, keys).code == later_code }
    }
  }
}

// The plain version, which compares one pair of records at a time.
fn plain_encode(rows: [Row], keys: [SortKey<Int>]) -> List<Code> {
  List.filled_by(rows.size, position => {
    if position == 0 { return leading_code(rows[0], keys, 0) }
    found = compare(rows[position - 1], rows[position], keys)
    if not found.is_in_order { fail OutOfOrder { position } }
    found.code
  })
}

test "coding key by key gives the plain version's codes, or its first complaint" (seed: u32) {
  var rng = random.new(seed)
  keys = model.random_keys(edit rng, 3)
  var rows = model.sorted(model.random_rows(edit rng, 1 + rng.below(3 * codes_per_block), 3), keys)
  for _ in 0..rng.below(3) { rows.swap(rng.below(rows.size), rng.below(rows.size)) }

  expected = plain_encode(rows, keys) catch complaint {
    expect encode(rows, keys) fails OutOfOrder { position: complaint.position }
    return
  }

  expect encode(rows, keys) == expected
}

test "a record that's out of order where two jobs meet is the one that's reported" {
  position = codes_per_job + each(0..3)
  var ticks = List.filled_by(codes_per_job + 9, n => Tick { n })
  ticks[position].n = -1
  ticks[codes_per_job + 7].n = -1
  expect encode(ticks, Order.by([0]).keys) fails OutOfOrder { position }
  expect encode(ticks.map(tick => UnsharedTick { tick }), Order.by([0]).keys) fails OutOfOrder {
    position,
  }
}

test "each job codes its own records, whether or not they're shareable" {
  ticks = List.filled_by(2 * codes_per_job + 9, n => Tick { n })
  keys = Order.by([0]).keys
  expected = ticks.map(tick => leading_code(tick, keys, 0))
  expect encode(ticks, keys) == expected
  expect encode(ticks.map(tick => UnsharedTick { tick }), keys) == expected
}

data Tick { n: Int }

Tick is Record {
  Field = Int
  is_shareable = true

  fn value(self, _field: Int) -> Value { :int(@n) }
}

data UnsharedTick { tick: Tick }

UnsharedTick is Record {
  Field = Int

  fn value(self, field: Int) -> Value { @tick.value(field) }
}
