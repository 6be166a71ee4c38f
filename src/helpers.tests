// What the tests share. Unlike those in model.tests, these helpers call the package.
import ./code { Code }
import ./model { Row }
import ./order { Order, SortKey }
import ./sorted { Sorted }

pub fn up(field: Int) -> SortKey<Int> { SortKey.ascending(field) }

pub fn down(field: Int) -> SortKey<Int> { SortKey.descending(field) }

pub fn by(fields: [Int]) -> List<SortKey<Int>> { Order.by(fields).keys }

pub fn offsets(codes: [Code]) -> List<Int?> { codes.map(code => code.offset()) }

pub fn coded(rows: [Row], keys: [SortKey<Int>]) -> Sorted<Row> {
  Sorted(rows, Order.of(keys)) catch _ { panic("the test's rows are in order") }
}

// The positions have to be the model's, and the codes those that coding afresh would give. Returns
// the rows in that order.
pub fn check_stable_sort(
  rows: [Row],
  keys: [SortKey<Int>],
  positions: [Int],
  codes: [Code],
) -> List<Row> {
  expect positions == model.stable_order(rows, keys)
  after = positions.map(position => rows[position])
  expect codes == coded(after, keys).codes
  after
}
