// What follows from the definition of an order.

part of rules

internal proof fn first_difference_decides<R: Record>(a: R, b: R, keys: [SortKey<R.Field>]) {
  spec first = first_difference(a, b, keys)

  claim every at in 0..first { a.value(keys[at].field) == b.value(keys[at].field) }
  claim if keys.get(first) is some(SortKey { field, direction }) {
    a.value(field) != b.value(field)
      and sorts_before(a, b, keys) == value_sorts_before(a.value(field), b.value(field), direction)
  } else {
    not sorts_before(a, b, keys)
  }
}

// Two records either tie, or just one of them sorts before the other.
internal proof fn order_is_total<R: Record>(a: R, b: R, keys: [SortKey<R.Field>]) {
  claim first_difference(a, b, keys) == first_difference(b, a, keys)
  claim if first_difference(a, b, keys) < keys.size {
    sorts_before(a, b, keys) != sorts_before(b, a, keys)
  } else {
    not sorts_before(a, b, keys) and not sorts_before(b, a, keys)
  }
}

// Of three records' first differences, the two smallest are equal.
internal proof fn agreement_is_transitive<R: Record>(a: R, b: R, c: R, keys: [SortKey<R.Field>]) {
  spec ab = first_difference(a, b, keys)
  spec bc = first_difference(b, c, keys)
  spec ac = first_difference(a, c, keys)

  claim ac >= min(ab, bc)
  claim if ab < bc {
    ac == ab and sorts_before(a, c, keys) == sorts_before(a, b, keys)
  }

  claim if bc < ab {
    ac == bc and sorts_before(a, c, keys) == sorts_before(b, c, keys)
  }

  first_difference_decides(a, b, keys)
}

internal proof fn order_is_transitive<R: Record>(a: R, b: R, c: R, keys: [SortKey<R.Field>]) {
  require not sorts_before(b, a, keys), not sorts_before(c, b, keys)
  claim not sorts_before(c, a, keys)
  claim first_difference(a, c, keys)
    == min(first_difference(a, b, keys), first_difference(b, c, keys))
  claim sorts_before(a, c, keys) == (sorts_before(a, b, keys) or sorts_before(b, c, keys))

  agreement_is_transitive(a, b, c, keys)
  order_is_total(a, b, keys)
  order_is_total(b, c, keys)
  order_is_total(a, c, keys)
}

// All of these records agree on the first `count` keys.
internal spec fn is_group<R: Record>(records: [R], keys: [SortKey<R.Field>], count: Int) -> Bool {
  every a in 0..records.size {
    every b in 0..records.size { first_difference(records[a], records[b], keys) >= count }
  }
}

internal spec fn rises(numbers: [Int]) -> Bool {
  every later in 0..numbers.size {
    every at in 0..later { numbers[at] < numbers[later] }
  }
}

proof fn coming_before_is_transitive<R: Record>(
  records: [R],
  a: Int,
  b: Int,
  c: Int,
  keys: [SortKey<R.Field>],
) {
  require comes_before(records, a, b, keys), comes_before(records, b, c, keys)
  claim comes_before(records, a, c, keys)

  order_is_transitive(records[a], records[b], records[c], keys)
}

internal proof fn stable_order_rises<R: Record>(
  positions: [Int],
  records: [R],
  keys: [SortKey<R.Field>],
  first: Int,
  at: Int,
  later: Int,
) {
  require is_stable_from(positions, records, keys, first), 0 <= at < later < records.size
  decreases later
  claim comes_before(records, positions[at] - first, positions[later] - first, keys)

  if at < later - 1 {
    stable_order_rises(positions, records, keys, first, at, later - 1)
    coming_before_is_transitive(
      records,
      positions[at] - first,
      positions[later - 1] - first,
      positions[later] - first,
      keys,
    )
  }
}

internal proof fn stable_order_is_complete<R: Record>(
  positions: [Int],
  records: [R],
  keys: [SortKey<R.Field>],
  first: Int,
) {
  require is_stable_from(positions, records, keys, first)
  claim positions.all_distinct(position => position)
  claim every position in first..first + records.size { positions.has(position) }

  prove every later in 0..records.size {
    every at in 0..later { positions[at] != positions[later] }
  } by {
    stable_order_rises(positions, records, keys, first, at, later)
  }

  pigeonhole_in_range(positions, position => position, first, first + records.size)
}

internal proof fn nothing_comes_between<R: Record>(
  positions: [Int],
  records: [R],
  keys: [SortKey<R.Field>],
  first: Int,
  at: Int,
  other: Int,
) {
  require is_stable_from(positions, records, keys, first), 0 < at < records.size
  claim if comes_before(records, positions[at - 1] - first, other, keys) {
    not comes_before(records, other, positions[at] - first, keys)
  } by {
    stable_order_is_complete(positions, records, keys, first)
    prove positions.has(first + other)
    slot = positions.find(first + other) else 0
    if slot < at - 1 {
      stable_order_rises(positions, records, keys, first, slot, at - 1)
    }

    if slot > at {
      stable_order_rises(positions, records, keys, first, at, slot)
    }
  }
}

// These cut `count` items into parts that aren't empty.
internal spec fn are_cuts(cuts: [Int], count: Int) -> Bool {
  cuts.first() == 0 and cuts.last() == count and rises(cuts)
}

proof fn stable_orders_start_alike<R: Record>(
  a: [Int],
  b: [Int],
  records: [R],
  keys: [SortKey<R.Field>],
  count: Int,
) {
  require is_stable_order(a, records, keys),
    is_stable_order(b, records, keys),
    0 <= count <= records.size
  decreases count
  claim every at in 0..count { a[at] == b[at] }

  if count == 0 { return }

  last = count - 1
  stable_orders_start_alike(a, b, records, keys, last)
  stable_order_is_complete(a, records, keys, 0)
  stable_order_is_complete(b, records, keys, 0)
  if a[last] != b[last] {
    prove a.has(b[last]) and b.has(a[last])
    stable_order_rises(a, records, keys, 0, last, a.find(b[last]) else 0)
    stable_order_rises(b, records, keys, 0, last, b.find(a[last]) else 0)
  }
}

internal proof fn stable_order_is_a_permutation<R: Record>(
  positions: [Int],
  records: [R],
  keys: [SortKey<R.Field>],
) {
  require is_stable_order(positions, records, keys)
  claim is_permutation(picked(records, positions), records)

  stable_order_is_complete(positions, records, keys, 0)
  all = range_list(0, records.size)
  prove every position in positions + all {
    positions.count_of(position) == all.count_of(position)
  } by {
    prove 0 <= position < records.size
    prove positions.has(position)
    prove all[position] == position
    distinct_item_is_counted_once(positions, position)
  }

  permutation_map(positions, all, position => records[position])
  prove identical(picked(records, all), records)
}

proof fn distinct_item_is_counted_once(numbers: [Int], number: Int) {
  require numbers.all_distinct(each_one => each_one)
  decreases numbers.size
  claim numbers.count_of(number) == Int(numbers.has(number))

  if numbers.size > 0 {
    distinct_item_is_counted_once(numbers[..numbers.size - 1], number)
  }
}

internal spec fn have_same_fields<F: Key + Copy>(keys: [SortKey<F>], others: [SortKey<F>]) -> Bool {
  keys.size == others.size and every at, key in keys { key.field == others[at].field }
}

internal proof fn directions_keep_differences<R: Record>(
  a: R,
  b: R,
  keys: [SortKey<R.Field>],
  others: [SortKey<R.Field>],
) {
  require have_same_fields(keys, others)
  claim first_difference(a, b, keys) == first_difference(a, b, others)
}

internal proof fn directions_keep_groups<R: Record>(
  records: [R],
  keys: [SortKey<R.Field>],
  others: [SortKey<R.Field>],
  count: Int,
) {
  require have_same_fields(keys, others), is_group(records, keys, count)
  claim is_group(records, others, count)
}

// Sorting first by the same fields, in any directions, leaves ties in the order that they had.
internal proof fn ties_survive_a_detour<R: Record>(
  records: [R],
  lineup: [Int],
  a: Int,
  b: Int,
  keys: [SortKey<R.Field>],
  others: [SortKey<R.Field>],
) {
  require have_same_fields(keys, others), is_stable_order(lineup, records, others)
  require comes_before(picked(records, lineup), a, b, keys)
  claim comes_before(records, lineup[a], lineup[b], keys)

  if a < b { stable_order_rises(lineup, records, others, 0, a, b) }
}

internal proof fn turning_is_a_reversal<F: Key + Copy>(
  old_keys: [SortKey<F>],
  new_keys: [SortKey<F>],
  start: Int,
  end: Int,
) {
  require 0 <= start < end <= new_keys.size, reverses(old_keys, new_keys, start, end)
  claim old_keys.common_prefix(new_keys).size == start and is_reversal(old_keys, new_keys)
}
