// Why merging with the sorted batch gives a stable order of the batch as it stood.

part of join

spec fn can_join<R: Record>(
  held: [R],
  codes: [Code],
  batch: [R],
  sorted: Reordering<R.Field>,
  keys: [SortKey<R.Field>],
) -> Bool {
  keys.size <= max_keys
    and is_coded(held, codes, keys)
    and is_stable_order(sorted.positions, batch, keys)
    and is_coded(picked(batch, sorted.positions), sorted.codes, keys)
}

internal spec fn is_right<R: Record>(
  held: [R],
  batch: [R],
  keys: [SortKey<R.Field>],
  positions: [Int],
  codes: [Code],
) -> Bool {
  is_stable_order(positions, held + batch, keys)
    and is_coded(picked(held + batch, positions), codes, keys)
    and rules.keeps_order_below(positions, held.size)
}

internal spec fn is_counted<R: Record>(
  work: JoinWork,
  held: [R],
  batch: [R],
  keys: [SortKey<R.Field>],
) -> Bool {
  work.held == held.size
    and work.added == batch.size
    and work.ties == rules.count_ties(held, batch, keys)
    and if held.is_empty() or batch.is_empty() { work.has_no_comparisons() }
}

// The position that the record at this place had, before the batch was sorted.
spec fn origin(size: Int, lineup: [Int], slots: [Int], at: Int) -> Int {
  from = source(slots, size, at)
  if lineup.get(from - size) is some(position) { size + position } else { from }
}

spec fn joined_positions(size: Int, lineup: [Int], slots: [Int]) -> [Int] {
  range_list(0, size + lineup.size).map(at => origin(size, lineup, slots, at))
}

spec fn picked_codes(held_codes: [Code], new_codes: [Code], slots: [Int]) -> [Code] {
  all = held_codes + new_codes
  range_list(0, all.size)
    .map(at => all.get(source(slots, held_codes.size, at)) else Code.duplicate())
}

proof fn merge_is_right<R: Record>(
  held: [R],
  old_codes: [Code],
  held_codes: [Code],
  batch: [R],
  lineup: [Int],
  new_codes: [Code],
  slots: [Int],
  keys: [SortKey<R.Field>],
) {
  spec positions = joined_positions(held.size, lineup, slots)
  spec codes = picked_codes(held_codes, new_codes, slots)

  require keys.size <= max_keys, is_coded(held, old_codes, keys)
  require is_stable_order(lineup, batch, keys), slots.size == batch.size
  require slot_search.is_merged(held, held_codes, picked(batch, lineup), new_codes, slots, keys)

  claim is_right(held, batch, keys, positions, codes)

  (all, lined) = (held + batch, held + picked(batch, lineup))

  prove every at in 1..all.size {
    code.is_next(all, positions[at - 1], positions[at], codes[at], keys)
  } by {
    prove slot_search.is_right_at(lined, held_codes + new_codes, slots, held.size, at, keys)
    (a, b) = (source(slots, held.size, at - 1), source(slots, held.size, at))
    if held.size <= a < b {
      rules.stable_order_rises(lineup, batch, keys, 0, a - held.size, b - held.size)
    }
  }

  held_records_keep_their_order(held, old_codes, batch, positions, keys)
}

proof fn held_records_keep_their_order<R: Record>(
  held: [R],
  codes: [Code],
  batch: [R],
  positions: [Int],
  keys: [SortKey<R.Field>],
) {
  require keys.size <= max_keys,
    is_coded(held, codes, keys),
    is_stable_order(positions, held + batch, keys)
  claim every later in 0..positions.size {
    every at in 0..later {
      if positions[at] < held.size and positions[later] < held.size {
        positions[at] < positions[later]
      }
    }
  } by {
    rules.stable_order_rises(positions, held + batch, keys, 0, at, later)
    if positions[later] <= positions[at] < held.size {
      code.chain_links(held, codes, keys, positions[later], positions[at])
    }
  }
}

proof fn ties_are_counted<R: Record>(
  held: [R],
  batch: [R],
  lineup: [Int],
  keys: [SortKey<R.Field>],
) {
  require is_stable_order(lineup, batch, keys)
  claim rules.count_ties(held, picked(batch, lineup), keys) == rules.count_ties(held, batch, keys)

  rules.stable_order_is_a_permutation(lineup, batch, keys)
}

proof fn landings_are_right(size: Int, lineup: [Int], slots: [Int], landings: [Int]) {
  spec positions = joined_positions(size, lineup, slots)

  require size >= 0, are_slots(slots, size), slots.size == lineup.size, landings.size == lineup.size
  require every at in 0..lineup.size { lineup.has(at) }
  require every index, position in lineup { landings.get(position) == slots[index] }

  claim rules.are_landings(landings, positions, size)

  prove every at, landing in landings { positions.get(landing) == size + at } by {
    newcomer_is_in_its_slot(slots, size, lineup.find(at) else 0)
  }
}
