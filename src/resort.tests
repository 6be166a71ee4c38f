import random
import ./code { encode }
import ./helpers { check_stable_sort }
import ./in_place
import ./model { Row }
import ./order { Order, SortKey }

fn small_grain(edit rng: random.Rng) -> Grain {
  Grain { job: 1 + rng.below(100), move: 1 + rng.below(20), rank: rng.below(12) }
}

// Checks both kinds of re-sort against a plain stable sort, with their counts of groups and runs.
fn check(unsorted: [Row], old_keys: [SortKey<Int>], new_keys: [SortKey<Int>], grain: Grain) {
  var rows = model.sorted(unsorted, old_keys)
  plan = Plan(Order.of(old_keys), Order.of(new_keys))
  var codes = encode(rows, plan.old_order.keys)

  found = preview(rows, codes, plan, grain)
  after = check_stable_sort(rows, new_keys, found.positions, found.codes)

  // A backward request counts its twin's runs.
  backward = model.twin(plan.old_order.keys, plan.new_order.keys, plan.merge_keys())
  run_order = backward else plan.new_order.keys
  run_groups = plan.old_order.keys.common_prefix(run_order)
  var groups = 0, runs = 0
  for at, row in rows {
    groups += Int(
      at == 0 or model.first_difference(rows[at - 1], row, plan.group_keys()) is not none
    )
    starts_group = at == 0 or model.first_difference(rows[at - 1], row, run_groups) is not none
    runs += Int(starts_group or model.sorts_before(row, rows[at - 1], run_order))
  }

  expect found.explanation.work.groups == groups and found.explanation.work.runs == runs
  if model.reversals(plan.old_order.keys).has(plan.new_order.keys) {
    expect found.explanation.work == Work { groups, runs }
  }

  if backward is some(twin_keys) {
    work = found.explanation.work
    twin = preview(rows, codes, Plan(plan.old_order, Order.of(twin_keys)), grain).explanation.work
    expect work.merge_comparisons == twin.merge_comparisons
      and work.settled_by_codes == twin.settled_by_codes

    // A ranked group that has several chunks compares where its buckets meet, which may differ.
    leeway = if rows.size > grain.job { twin.field_comparisons + twin_keys.size } else { 0 }
    expect (work.field_comparisons - twin.field_comparisons).abs() <= leeway
  }

  // Without `is_shareable`, every answer and every count is the same.
  var unshared = model.unshared(rows), unshared_codes = copy codes
  expect preview(unshared, codes, plan, grain) == found
  expect in_place.run(edit unshared, edit unshared_codes, plan, grain) == found.explanation
  expect unshared == model.unshared(after) and unshared_codes == found.codes

  explanation = in_place.run(edit rows, edit codes, plan, grain)
  expect rows == after and codes == found.codes
  expect explanation.work == found.explanation.work
}

test "however the work is divided, any two orders agree with the model" (seed: u32) {
  var rng = random.new(seed)
  for _ in 0..5 {
    rows = model.random_rows(edit rng, rng.below(120), 4)
    check(
      rows,
      model.random_keys(edit rng, 4),
      model.random_keys(edit rng, 4),
      small_grain(edit rng),
    )
  }
}

test "however the work is divided, related orders agree with the model" (seed: u32) {
  var rng = random.new(seed)
  for _ in 0..5 {
    old_keys = List.filled_by(5, field => SortKey { ..model.random_key(edit rng, 5), field })
    var new_keys = copy old_keys
    for _ in 0..rng.below(3) {
      field = new_keys.remove(rng.below(5)).field
      new_keys.insert(rng.below(5), SortKey { ..model.random_key(edit rng, 5), field })
    }

    rows = model.random_rows(edit rng, rng.below(160), 5)
    check(rows, old_keys[..3 + rng.below(3)], new_keys[..2 + rng.below(4)], small_grain(edit rng))
  }
}

test "however the work is divided, a reversal compares nothing" (seed: u32) {
  var rng = random.new(seed)
  for _ in 0..5 {
    fields = rng.sample([0, 1, 2, 3, 4], 1 + rng.below(5))
    old_keys = fields.map(field => SortKey { ..model.random_key(edit rng, 5), field })
    reversals = model.reversals(old_keys)
    rows = model.random_rows(edit rng, rng.below(160), 5)
    check(rows, old_keys, reversals[rng.below(reversals.size)], small_grain(edit rng))
  }
}

// Every order of some of these fields, in the directions that they have here.
fn arrangements(keys: [SortKey<Int>]) -> List<List<SortKey<Int>>> {
  var found: List<List<SortKey<Int>>> = [[]], at = 0
  while at < found.size {
    for key in keys {
      if not found[at].has(key) { found.push(found[at] + [key]) }
    }

    at += 1
  }

  found
}

// Every backward request is one of those, with some neighboring keys turned.
fn backward_requests(old_keys: [SortKey<Int>]) -> List<List<SortKey<Int>>> {
  arrangements(old_keys)
    .flat_map(keys => model.reversals(keys).filter(turned => turned.size == keys.size))
    .filter(keys => {
      merge_keys = Plan(Order.of(old_keys), Order.of(keys)).merge_keys().list()
      model.twin(old_keys, keys, merge_keys) is not none
    })
}

test "however the work is divided, a backward request costs what its twin does" (seed: u32) {
  var rng = random.new(seed)
  fields = rng.sample([0, 1, 2, 3], 2 + rng.below(3))
  old_keys = fields.map(field => SortKey { ..model.random_key(edit rng, 4), field })
  requests = backward_requests(old_keys)
  for _ in 0..5 {
    rows = model.random_rows(edit rng, rng.below(160), 4)
    check(rows, old_keys, requests[rng.below(requests.size)], small_grain(edit rng))
  }
}

// These all hash to one slot, since the factor undoes the dictionary's.
fn colliding(n: Int) -> Int { Int.wrap(u64(n) *% 0xf1de_83e1_9937_733d) }

test "values that were chosen to collide are still sorted" {
  // A dictionary gives up after 32. With the smaller jobs, that's only once both chunks are joined.
  rows = List.filled_by(400, n => model.numbers([n / 200, colliding(n / 200 * 20 + n % 20)]))
  old_keys = Order.by([0, 1][..each(0..=2)]).keys
  check(rows, old_keys, Order.by([1, 0]).keys, Grain { job: each(200, 400), rank: 0 })
}
