// The terms that the claims about order are stated in. They're written from SPEC.md, and use none
// of the package's comparing, coding or planning.

part proofs/rules

import ./order { Direction, SortKey }
import ./record { Record, Value }

pub spec fn value_sorts_before(a: Value, b: Value, direction: Direction) -> Bool {
  match direction {
    :ascending => a.is_less(b)
    :descending => b.is_less(a)
  }
}

// The position of the first key in which two records differ, or else the number of keys.
pub spec fn first_difference<R: Record>(a: R, b: R, keys: [SortKey<R.Field>]) -> Int {
  opaque

  claim 0 <= result <= keys.size

  keys.find_where(key => a.value(key.field) != b.value(key.field)) else keys.size
}

pub spec fn sorts_before<R: Record>(a: R, b: R, keys: [SortKey<R.Field>]) -> Bool {
  opaque

  keys.get(first_difference(a, b, keys)) is some(key)
    and value_sorts_before(a.value(key.field), b.value(key.field), key.direction)
}

pub spec fn agree_on<R: Record>(a: R, b: R, keys: [SortKey<R.Field>]) -> Bool {
  every key in keys { a.value(key.field) == b.value(key.field) }
}

pub spec fn is_in_order<R: Record>(records: [R], keys: [SortKey<R.Field>]) -> Bool {
  every at in 1..records.size { not sorts_before(records[at], records[at - 1], keys) }
}

pub spec fn is_first_out_of_order<R: Record>(
  records: [R],
  position: Int,
  keys: [SortKey<R.Field>],
) -> Bool {
  0 < position < records.size
    and is_in_order(records[..position], keys)
    and sorts_before(records[position], records[position - 1], keys)
}

// A stable sort puts the record at position `a` somewhere before the one at `b`.
pub spec fn comes_before<R: Record>(
  records: [R],
  a: Int,
  b: Int,
  keys: [SortKey<R.Field>],
) -> Bool {
  0 <= a < records.size
    and 0 <= b < records.size
    and not sorts_before(records[b], records[a], keys)
    and (a < b or sorts_before(records[a], records[b], keys))
}

// These are the positions that a stable sort would give.
pub spec fn is_stable_order<R: Record>(
  positions: [Int],
  records: [R],
  keys: [SortKey<R.Field>],
) -> Bool {
  is_stable_from(positions, records, keys, 0)
}

// The same, for records that begin at position `first`.
pub spec fn is_stable_from<R: Record>(
  positions: [Int],
  records: [R],
  keys: [SortKey<R.Field>],
  first: Int,
) -> Bool {
  positions.size == records.size
    and (every position in positions { first <= position < first + records.size })
    and every at in 1..records.size {
      comes_before(records, positions[at - 1] - first, positions[at] - first, keys)
    }
}

// So any two calls that promise a stable sort of the same records agree.
pub proof fn there_is_one_stable_order<R: Record>(
  positions: [Int],
  others: [Int],
  records: [R],
  keys: [SortKey<R.Field>],
) {
  require is_stable_order(positions, records, keys), is_stable_order(others, records, keys)
  claim positions == others

  stable_orders_start_alike(positions, others, records, keys, records.size)
}

// The records at these positions.
pub spec fn picked<R: Record>(records: [R], positions: [Int]) -> [R] {
  require every position in positions { 0 <= position < records.size }

  positions.map(position => records[position])
}

// Each place has a record of the same group as before, so no record has left its group's places.
pub spec fn keeps_groups<R: Record>(
  after: [R],
  before: [R],
  group_keys: [SortKey<R.Field>],
) -> Bool {
  after.size == before.size and every at in 0..after.size {
    every key in group_keys { after[at].value(key.field) == before[at].value(key.field) }
  }
}

// How many of the added records tie on every key with one that's held.
pub spec fn count_ties<R: Record>(held: [R], added: [R], keys: [SortKey<R.Field>]) -> Int {
  added.count(record => has_tie(held, record, keys))
}

pub spec fn has_tie<R: Record>(records: [R], record: R, keys: [SortKey<R.Field>]) -> Bool {
  opaque

  any other in records { agree_on(other, record, keys) }
}

// The records numbered from `first` up are at these places in `positions`.
pub spec fn are_landings(landings: [Int], positions: [Int], first: Int) -> Bool {
  landings.size == positions.size - first
    and every at, landing in landings { positions.get(landing) == first + at }
}

// The positions below `count` come in their own order, whatever is between them.
pub spec fn keeps_order_below(positions: [Int], count: Int) -> Bool {
  every later in 0..positions.size {
    every at in 0..later {
      if positions[at] < count and positions[later] < count { positions[at] < positions[later] }
    }
  }
}

// The positions below `count` that aren't listed, in rising order.
pub spec fn unlisted(positions: [Int], count: Int) -> [Int] {
  decreases count
  claim every position in result { 0 <= position < count }
  claim every position in 0..count { result.has(position) != positions.has(position) }
  claim every at in 1..result.size { result[at - 1] < result[at] }

  if count <= 0 { return [] }
  earlier = unlisted(positions, count - 1)
  if positions.has(count - 1) { earlier } else { earlier + [count - 1] }
}

// Each is the position of one of `count` records, and none is listed twice.
pub spec fn can_withdraw(positions: [Int], count: Int) -> Bool {
  (every position in positions { 0 <= position < count })
    and positions.all_distinct(position => position)
}

// After the keys that both orders start with, the new one has the old one's next fields, each in
// the opposite direction, and then none, some or all of the old keys that follow.
pub spec fn is_reversal<F: Key + Copy>(old_keys: [SortKey<F>], new_keys: [SortKey<F>]) -> Bool {
  opaque

  start = old_keys.common_prefix(new_keys).size
  any end in start + 1..=new_keys.size { reverses(old_keys, new_keys, start, end) }
}

// The keys from `start` to `end` are turned, and the rest of the new ones are unchanged.
pub spec fn reverses<F: Key + Copy>(
  old_keys: [SortKey<F>],
  new_keys: [SortKey<F>],
  start: Int,
  end: Int,
) -> Bool {
  new_keys.size <= old_keys.size and every at, key in new_keys {
    key.field == old_keys[at].field
      and (key.direction != old_keys[at].direction) == (start <= at < end)
  }
}
