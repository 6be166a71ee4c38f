import random
import ./src/model { Row, numbers }

test "each code says where a record first differs from its predecessor" {
  rows = [[1, 1, 5], [1, 1, 7], [1, 2, 3], [1, 2, 3], [2, 1, 1]].map(cells => numbers(cells))
  sorted = Sorted(rows, Order.by([0, 1, 2]))
  expect sorted.codes.map(code => code.offset()) == [some(0), 2, 1, none, 0]
  expect sorted.into_records() == rows
}

test "records that aren't in the stated order are refused" {
  rows = [[1, 1], [1, 3], [1, 2], [0, 0]].map(cells => numbers(cells))
  expect Sorted(rows, Order.by([0, 1])) fails OutOfOrder { position: 2 }
  expect "{OutOfOrder { position: 2 }}" == "record 2 sorts before the one ahead of it"
}

test "swapping two neighbors is noticed unless they tie" (seed: u32) {
  var rng = random.new(seed)
  keys = model.random_keys(edit rng, 4)
  var rows = model.random_rows(edit rng, 20, 4)
  rows.sort_with((a, b) => model.sorts_before(a, b, keys))
  position = 1 + rng.below(rows.size - 1)
  rows.swap(position - 1, position)
  if model.first_difference(rows[position - 1], rows[position], keys) is none {
    expect Sorted(rows, Order.of(keys)).records == rows
  } else {
    expect Sorted(rows, Order.of(keys)) fails OutOfOrder { position }
  }
}

// Its text is borrowed, as it would be from a file that was read whole.
data Line { text: Str }

Line is Record {
  Field = Text

  fn value(self, _field: Text) -> Value { :text(@text) }
}

test "records may borrow their text" {
  file: Text = "aye\naye\nno"
  sorted = Sorted(file.lines().map(text => Line { text }), Order<Text>.by(["vote"]))
  expect sorted.codes.map(code => code.offset()) == [some(0), none, 0]
}
