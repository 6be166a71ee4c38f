import ./code { encode }
import ./model { Row, numbers }
import ./order { Order }

// Each of three speakers speaks twice on day 7, and then once on day 9.
fn three_speakers() -> List<Row> {
  List.filled_by(9, n => numbers([n / 3, [7, 7, 9][n % 3], max(n, 2)]))
}

test "only the first date of each speaker's run is read" {
  rows = three_speakers()
  plan = Plan(Order.by([0, 1]), Order.by([1, 0]))
  (found, values) = survey(rows, encode(rows, plan.old_order.keys), plan)
  expect found.bounds == [0, 2, 3, 5, 6, 8, 9] and found.longest_stretch == 2
  expect values is some([[:int(9), :int(7)]])
  expect found.numbers == [[1, 0, 1, 0, 1, 0]]
  expect found.marks.map(mark => (mark.stretch, mark.code.key())) == [(0, 1), (2, 1), (4, 1)]
  expect found.field_comparisons == 2
}

test "a speaker is only looked up where it changes" {
  rows = three_speakers()
  plan = Plan(Order.by([0, 1]), Order.of([order.SortKey.ascending(1), order.SortKey.descending(0)]))
  (found, _) = survey(rows, encode(rows, plan.old_order.keys), plan)
  expect found.numbers[1] == [2, unchanged, 0, unchanged, 1, unchanged]
}

test "it gives up on a field that seldom repeats, and counts what it compared" {
  rows = three_speakers()
  plan = Plan(Order.by([0, 1]), Order.by([2]))
  (found, values) = survey(rows, encode(rows, plan.old_order.keys), plan)
  expect values is none and found.field_comparisons == 2
}
