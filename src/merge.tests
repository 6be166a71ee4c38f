import random
import ./code { encode }
import ./model { Row, numbers }
import ./order { Order }

data Merged { rows: List<Row>, entries: List<Entry>, work: Work }

fn merged(runs: [List<Row>], keys: [SortKey<Int>]) -> Merged {
  var entries = List<Entry>(), spare = List<Entry>(), bounds: List<Int> = [0], work = Work {}
  for run in runs {
    for code in encode(run, keys) { entries.push(Entry { code, position: entries.size }) }
    bounds.push(entries.size)
  }

  rows = runs.flatten()
  merge_runs(edit entries, edit spare, bounds, rows, keys, edit work)
  Merged { rows: entries.map(entry => rows[entry.position]), entries, work }
}

test "merging is a stable sort, and leaves the right codes" (seed: u32) {
  var rng = random.new(seed)
  keys = model.random_keys(edit rng, 3)
  var runs = List<List<Row>>()
  for chunk in model.random_rows(edit rng, rng.below(60), 4).chunks(1 + rng.below(9)) {
    var run = copy chunk[..1 + rng.below(chunk.size)]
    run.sort_with((a, b) => model.sorts_before(a, b, keys))
    runs.push(run)
  }

  found = merged(runs, keys)
  expected = runs.flatten().sorted_indexes((a, b) => model.sorts_before(a, b, keys))
  expect found.entries.map(entry => entry.position) == expected
  expect found.entries.map(entry => entry.code) == encode(found.rows, keys)
}

test "only equal codes with more to come make a merge read its records" {
  runs = [[numbers([1, 9]), numbers([2, 5])].list(), [numbers([2, 4]), numbers([3, 0])].list()]
  expect merged(runs, Order.by([0]).keys).work == Work { merge_comparisons: 2, settled_by_codes: 2 }
  expect merged(runs, Order.by([0, 1]).keys).work
    == Work { merge_comparisons: 3, settled_by_codes: 2, field_comparisons: 1 }
}

test middle_bound {
  [0, 1, 2]                => 1
  [0, 1000, 1001, 1002]    => 1
  [0, 1, 2, 1002]          => 2
  [10, 20, 28, 35, 40, 50] => 2
}
