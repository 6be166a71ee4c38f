import random
import ./code { encode }
import ./model { Row, numbers }
import ./order { Order }

data Merged { entries: List<Entry>, leaders: List<Int>, work: Work }

fn merged(runs: [List<Row>], keys: [SortKey<Int>]) -> Merged {
  var entries = List<Entry>(), spare = List<Entry>(), bounds: List<Int> = [0], work = Work {}
  for run in runs {
    for code in encode(run, keys) { entries.push(Entry { code, position: entries.size }) }
    bounds.push(entries.size)
  }

  var leaders = List.filled_by(entries.size, position => position)
  merge_runs(
    edit entries,
    edit spare,
    bounds,
    runs.flatten(),
    keys,
    proof_only(0),
    edit leaders,
    edit work,
  )
  Merged { entries, leaders, work }
}

// The position of the first row of each set that ties, in sorted order.
fn sorted_firsts(rows: [Row], keys: [SortKey<Int>]) -> List<Int> {
  model.stable_order(rows, keys)
    .filter(at => rows[..at].all(row => model.first_difference(row, rows[at], keys) is not none))
}

test "merging sorts and codes the first of each tie, and leads the others to it" (seed: u32) {
  var rng = random.new(seed)
  keys = [model.random_key(edit rng, 3)].list() + model.random_keys(edit rng, 3)
  runs = model.random_rows(edit rng, rng.below(60), 3)
    .chunks(1 + rng.below(9))
    .map(chunk => sorted_firsts(chunk, keys).map(at => chunk[at]))
  rows = runs.flatten()

  found = merged(runs, keys)
  firsts = sorted_firsts(rows, keys)
  expect found.entries.map(entry => entry.position) == firsts
  expect found.entries.map(entry => entry.code) == encode(firsts.map(at => rows[at]), keys)
  for at, leader in found.leaders {
    expect if firsts.has(at) { leader == at } else { leader < at }
    expect model.first_difference(rows[leader], rows[at], keys) is none
  }
}

test "only equal codes with more to come make a merge read its records" {
  runs = [[numbers([1, 9]), numbers([2, 5])].list(), [numbers([2, 4]), numbers([3, 0])].list()]
  expect merged(runs, Order.by([0]).keys).work == Work { merge_comparisons: 2, settled_by_codes: 2 }
  expect merged(runs, Order.by([0, 1]).keys).work
    == Work { merge_comparisons: 3, settled_by_codes: 2, field_comparisons: 1 }
}

test middle_bound {
  [0, 1, 2]                => 1
  [0, 1000, 1001, 1002]    => 1
  [0, 1, 2, 1002]          => 2
  [10, 20, 28, 35, 40, 50] => 2
}
