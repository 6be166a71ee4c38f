import random
import ./helpers { offsets }
import ./model { Row, numbers, single_numbers, speeches }
import ./order { Order }
import ./sorted { Sorted }

// The archive has just these rows and this order, and the codes that coding them afresh would give.
fn expect_archive(archive: Sorted<Row>, rows: [Row], keys: [SortKey<Int>]) {
  expect archive.records == rows and archive.order.keys == keys
  expect archive.codes == Sorted(rows, Order.of(keys)).codes
}

// Checks a withdrawal, or its refusal, against a slow and plain one.
fn check(edit archive: Sorted<Row>, positions: [Int]) {
  (rows, keys) = (copy archive.records, copy archive.order.keys)
  for at, position in positions {
    if position < 0 or position >= rows.size {
      expect refusal(edit archive, positions) == :out_of_range(position)
    } else if positions[..at].has(position) {
      expect refusal(edit archive, positions) == :repeated(position)
    } else {
      continue
    }

    expect_archive(archive, rows, keys)
    return
  }

  expect archive.withdraw(positions) == positions.map(at => rows[at])
  unlisted = List.filled_by(rows.size, at => at).filter(at => not positions.has(at))
  expect_archive(archive, unlisted.map(at => rows[at]), keys)
}

fn refusal(edit archive: Sorted<Row>, positions: [Int]) -> BadPosition? {
  _ = archive.withdraw(positions) catch bad { return bad }
  none
}

test "records come back as they're listed, and the rest can be re-sorted" {
  rows = speeches([
    (1, "Adeyemi", 2),
    (1, "Adeyemi", 7),
    (1, "Brandt", 4),
    (2, "Adeyemi", 3),
    (2, "Brandt", 1),
    (2, "Brandt", 9),
    (3, "Adeyemi", 1),
  ])
  var archive = Sorted(rows, Order.by([0, 1, 2]))
  expect archive.withdraw([5, 1]) == speeches([(2, "Brandt", 9), (1, "Adeyemi", 7)])
  expect archive.records == [0, 2, 3, 4, 6].map(at => rows[at])
  expect offsets(archive.codes) == [some(0), 1, 0, 1, 0]
  expect archive.reordering(Order.by([0, 2, 1])).positions == [0, 1, 3, 2, 4]
}

test "withdrawing a join's landings undoes it" {
  held = speeches([(1, "Adeyemi", 2), (1, "Brandt", 4), (1, "Chen", 9)])
  added = speeches([(1, "Diaz", 9), (1, "Evans", 2), (1, "Fox", 4)])
  var archive = Sorted(held, Order.by([2]))
  landings = archive.join(Sorted(added, Order<Int>.by([]))).landings
  expect landings == [5, 1, 3]
  expect archive.withdraw(landings) == added
  expect_archive(archive, held, [SortKey.ascending(2)])
}

test "landings name other records once the archive has changed" {
  var archive = Sorted(single_numbers([2, 4, 9]), Order.by([0]))
  landings = archive.join(Sorted(single_numbers([5]), Order.by([0]))).landings
  expect landings == [2]
  _ = archive.join(Sorted(single_numbers([1]), Order.by([0])))
  expect archive.withdraw(landings) == single_numbers([4])
  expect_archive(archive, single_numbers([1, 2, 5, 9]), [SortKey.ascending(0)])
}

test "a duplicate takes over the code of the record that leaves before it" {
  rows = ["Pitt", "Walpole", "Walpoles", "Walpoles"].map(name => Row { cells: [model.text(name)] })
  var archive = Sorted(rows, Order.by([0]))
  expect offsets(archive.codes) == [some(0), 0, 0, none]
  expect archive.withdraw([2]) == [rows[2]]
  expect offsets(archive.codes) == [some(0), 0, 0]
  expect archive.codes.all(code => code.word_offset() == 0)
}

test "a newcomer doesn't tie with a record that was withdrawn" {
  var archive = Sorted(single_numbers([50, 30, 20, 10]), Order.of([SortKey.descending(0)]))
  expect archive.withdraw([1, 2]) == single_numbers([30, 20])
  expect_archive(archive, single_numbers([50, 10]), [SortKey.descending(0)])
  joined = archive.join(Sorted(single_numbers([30]), Order<Int>.by([])))
  expect joined.landings == [1] and joined.explanation.work.ties == 0
}

test "the first bad position in the list is refused, and nothing changes" {
  refused: List<(List<Int>, BadPosition)> = [
    ([0, 3], :out_of_range(3)),
    ([1, -1, 1], :out_of_range(-1)),
    ([2, 0, 2, 7], :repeated(2)),
    ([1, 2, 2, 1], :repeated(2)),
    ([7, 7], :out_of_range(7)),
    ([Int.max_value(), Int.min_value()], :out_of_range(Int.max_value())),
  ]

  var archive = Sorted(single_numbers([2, 4, 9]), Order.by([0]))
  for (positions, bad) in refused {
    expect refusal(edit archive, positions) == bad
    expect_archive(archive, single_numbers([2, 4, 9]), [SortKey.ascending(0)])
  }
}

expect "{BadPosition.out_of_range(-1)}" == "position -1 is out of range"
expect "{BadPosition.repeated(2)}" == "position 2 is repeated"

test "a list may name none of the records, or all of them" {
  var archive = Sorted(single_numbers([2, 4, 9]), Order.by([0]))
  expect archive.withdraw([]).is_empty()
  expect_archive(archive, single_numbers([2, 4, 9]), [SortKey.ascending(0)])
  expect archive.withdraw([2, 0, 1]) == single_numbers([9, 2, 4])
  expect_archive(archive, [], [SortKey.ascending(0)])
  expect archive.withdraw([0]) fails :out_of_range(0)
}

test "any list of numbers is withdrawn or refused as a plain version would" (positions: List<Int>) {
  var archive = Sorted(single_numbers([2, 4, 4, 9]), Order.by([0]))
  check(edit archive, positions)
}

test "withdrawals agree with a plain version, between joins and re-sorts" (seed: u32) {
  var rng = random.new(seed)
  var unused = model.random_rows(edit rng, 200, 4)
  var archive = Sorted(single_numbers([]), Order<Int>.by([]))
  for _ in 0..10 {
    if rng.chance(0.5) { _ = archive.resort(Order.of(model.random_keys(edit rng, 4))) }
    _ = archive.join(Sorted(unused.split_off(unused.size - rng.below(21)), Order<Int>.by([])))

    count = archive.records.size
    var positions = List.filled_by(count, at => at)
    rng.shuffle(edit positions)
    positions.truncate(rng.below(count + 1))
    while rng.chance(0.3) {
      positions.insert(rng.below(positions.size + 1), rng.below(count + 2) - 1)
    }

    check(edit archive, positions)
  }
}

test "a withdrawal may have as many keys as a code can name" {
  fields = List.filled_by(order.max_keys, field => field)
  rows = [0, 1, 1, 1].map(n => numbers(List.filled(fields.size - 1, 0) + [n]))
  var archive = Sorted(rows, Order.by(fields))
  check(edit archive, [1])
  expect offsets(archive.codes) == [some(0), 65_534, none]
}
