import random
import ./code { encode }
import ./model { Row, numbers }

data Answer { positions: List<Int>, codes: List<Code>, work: Work = Work {} }

// Says whether the rows could be ranked as one group. If so, the answer has to be that of merging
// them, and if not, nothing may be written.
fn is_ranked(unsorted: [Row], plan: Plan<Int>, job: Int) -> Bool {
  rows = model.sorted(unsorted, plan.old_order.keys)
  codes = encode(rows, plan.old_order.keys)
  blank = Answer {
    positions: List.filled(rows.size, 0),
    codes: List.filled(rows.size, Code.duplicate()),
  }

  var ranked = copy blank, merged = copy blank, merger = Merger.new()
  group = Group { records: rows, codes, first: 7, plan, grain: Grain { job } }
  runs = sort_by_ranks(group, edit ranked.positions, edit ranked.codes, edit ranked.work) else {
    expect ranked.positions == blank.positions
      and ranked.codes == blank.codes
      and ranked.work.runs == 0
    return false
  }

  merged_runs = merger.sort(group, edit merged.positions, edit merged.codes, edit merged.work)
  expect ranked.positions == merged.positions and ranked.codes == merged.codes

  // A backward plan's runs are those of its twin's order.
  if plan.detour() is some(detour) {
    keys = detour.twin.new_order.keys
    starts =
      List.filled_by(rows.size, at => at == 0 or model.sorts_before(rows[at], rows[at - 1], keys))
    expect runs == starts.count(is_start => is_start)
  } else {
    expect runs == merged_runs
  }

  true
}

test "a group with many repeats is ranked, in one chunk or several" (seed: u32) {
  var rng = random.new(seed)
  old_keys = List.filled_by(4, field => SortKey { ..model.random_key(edit rng, 4), field })
  first = SortKey { ..model.random_key(edit rng, 4), field: 1 + rng.below(3) }
  rest = if rng.chance(0.5) {
    old_keys[..rng.below(5)].list()
  } else {
    model.random_keys(edit rng, 4)
  }

  plan = Plan(Order.of(old_keys[..rng.below(5)]), Order.of([first].list() + rest))
  expect is_ranked(model.random_rows(edit rng, 100 * (1 + rng.below(3)), 4), plan, 100)
}

test "a group whose values seldom repeat is left to be merged" {
  rows = List.filled_by(100, n => numbers([n % 2, n]))
  expect not is_ranked(rows, Plan(Order<Int>.by([]), Order.by([0, 1])), each(30, 100))
}

test "a group is ranked only while its stretches fit in a number" {
  // Each key's 128 values take 7 bits, and a position takes 9.
  rows = List.filled_by(512, n => numbers(List.filled_by(8, key => n * (2 * key + 1) % 128)))
  keys = each(7, 8)
  plan = Plan(Order<Int>.by([]), Order.by(List.filled_by(keys, key => key)))
  expect is_ranked(rows, plan, 512) == (keys == 7)
}

// The work of ranking sorted rows as one group, or of trying to.
fn ranking_work(rows: [Row], plan: Plan<Int>, job: Int) -> Work {
  var positions = List.filled(rows.size, 0), work = Work {}
  var new_codes = List.filled(rows.size, Code.duplicate())
  codes = encode(rows, plan.old_order.keys)
  group = Group { records: rows, codes, first: 0, plan, grain: Grain { job } }
  runs = sort_by_ranks(group, edit positions, edit new_codes, edit work) else return work
  Work { ..work, runs }
}

test "a ranked group counts the comparisons of its surveys, its merge and its seams" {
  // Each of twelve speakers speaks on day 0 and on day 1.
  rows = List.filled_by(24, n => numbers([n / 2, n % 2]))
  plan = Plan(Order.by([0, 1]), Order.by([1, 0]))
  merged = Work { runs: 12, merge_comparisons: 1, settled_by_codes: 1 }

  // Each speaker's first day is read, and 11 match a known one. Then the two days are compared.
  expect ranking_work(rows, plan, 24) == Work { ..merged, field_comparisons: 11 + 1 }

  // In two chunks, the second's days are matched with the first's, and the days meet at a seam.
  expect ranking_work(rows, plan, 12) == Work { ..merged, field_comparisons: 5 + 5 + 2 + 1 + 1 }
}

test "a backward group is ranked with its twin's runs and comparisons" {
  // Each of two chambers sits on 30 days, and hears four speeches a day.
  rows = List.filled_by(240, n => numbers([n / 120, n % 120 / 4, n]))
  old_order = Order.by([0, 1, 2])
  twin = Order.by([1, 0, 2][..each(1..=3)])
  plan = Plan(old_order, Order.of([SortKey.descending(1)].list() + twin.keys[1..]))
  job = each(120, 240)
  expect is_ranked(rows, plan, job)
  expect ranking_work(rows, plan, job) == ranking_work(rows, Plan(old_order, twin), job)
  expect ranking_work(rows, plan, job).runs == 2
}

test "with no old order, every value but the first is compared once, for each key" {
  keys = each(1..=3)
  rows = List.filled_by(each(40, 99), n => numbers([n % 7, n % 3, 9 - n % 10]))
  plan = Plan(Order<Int>.by([]), Order.by(List.filled_by(keys, key => key)))
  expect ranking_work(rows, plan, 100).field_comparisons == keys * (rows.size - 1)
}

test "a merge of values that start alike counts the fields that it reads" {
  names = ["Walpole, R", "Walpole, H"]
  rows = List.filled_by(8, n => Row { cells: [model.text(names[n % 2])] })
  expect ranking_work(rows, Plan(Order<Int>.by([]), Order.by([0])), 8)
    == Work { runs: 5, merge_comparisons: 1, settled_by_codes: 0, field_comparisons: 6 + 1 + 1 }
}

test "the comparisons of a ranking that's given up are still counted" {
  // Four repeats are matched before a fourth value shows that there are too many.
  rows = [0, 0, 1, 1, 1, 2, 2, 3, 4, 5, 6, 7].map(n => numbers([n]))
  expect ranking_work(rows, Plan(Order<Int>.by([]), Order.by([0])), 12)
    == Work { field_comparisons: 4 }
}
