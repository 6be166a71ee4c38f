import random
import ./code { encode }
import ./model { Row, numbers }

data Answer { positions: List<Int>, codes: List<Code>, work: Work = Work {} }

// Says whether the rows could be ranked as one group. If so, the answer has to be that of merging
// them, and if not, nothing may be written.
fn is_ranked(unsorted: [Row], plan: Plan<Int>, job: Int) -> Bool {
  var rows = copy unsorted
  rows.sort_with((a, b) => model.sorts_before(a, b, plan.old_order.keys))
  codes = encode(rows, plan.old_order.keys)
  blank = Answer {
    positions: List.filled(rows.size, 0),
    codes: List.filled(rows.size, Code.duplicate()),
  }

  var ranked = copy blank, merged = copy blank, group = Group.new()
  grain = Grain { job, rank: 0 }
  if not sort_by_ranks(
    rows,
    codes,
    plan,
    grain,
    7,
    edit ranked.positions,
    edit ranked.codes,
    edit ranked.work,
  ) {
    expect ranked.positions == blank.positions
      and ranked.codes == blank.codes
      and ranked.work.runs == 0
    return false
  }

  group.sort(rows, codes, plan, 7, edit merged.positions, edit merged.codes, edit merged.work)
  expect ranked.positions == merged.positions and ranked.codes == merged.codes
  expect ranked.work.runs == merged.work.runs
  true
}

test "a group with many repeats is ranked, in one chunk or several" (seed: u32) {
  var rng = random.new(seed)
  old_keys = List.filled_by(4, field => SortKey { ..model.random_key(edit rng, 4), field })
  first = SortKey { ..model.random_key(edit rng, 4), field: 1 + rng.below(3) }
  rest = if rng.chance(0.5) {
    old_keys[..rng.below(5)].list()
  } else {
    model.random_keys(edit rng, 4)
  }

  plan = Plan(Order.of(old_keys[..rng.below(5)]), Order.of([first].list() + rest))
  expect is_ranked(model.random_rows(edit rng, 100 * (1 + rng.below(3)), 4), plan, 100)
}

test "a group whose values seldom repeat is left to be merged" {
  rows = List.filled_by(100, n => numbers([n % 2, n]))
  expect not is_ranked(rows, Plan(Order<Int>.by([]), Order.by([0, 1])), each(30, 100))
}

test "a group is ranked only while its stretches fit in a number" {
  // Each key's 128 values take 7 bits, and a position takes 9.
  rows = List.filled_by(512, n => numbers(List.filled_by(8, key => n * (2 * key + 1) % 128)))
  keys = each(7, 8)
  plan = Plan(Order<Int>.by([]), Order.by(List.filled_by(keys, key => key)))
  expect is_ranked(rows, plan, 512) == (keys == 7)
}
