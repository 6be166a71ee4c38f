// Why merging with the sorted batch gives a stable order of the batch as it stood.

part of join

spec fn can_join<R: Record>(
  held: [R],
  codes: [Code],
  batch: [R],
  sorted: Reordering<R.Field>,
  keys: [SortKey<R.Field>],
) -> Bool {
  keys.size <= max_keys
    and is_coded(held, codes, keys)
    and is_stable_order(sorted.positions, batch, keys)
    and is_coded(picked(batch, sorted.positions), sorted.codes, keys)
}

internal spec fn is_right<R: Record>(
  held: [R],
  batch: [R],
  keys: [SortKey<R.Field>],
  positions: [Int],
  codes: [Code],
) -> Bool {
  is_stable_order(positions, held + batch, keys)
    and is_coded(picked(held + batch, positions), codes, keys)
    and rules.keeps_order_below(positions, held.size)
}

internal spec fn is_counted<R: Record>(
  work: JoinWork,
  held: [R],
  batch: [R],
  keys: [SortKey<R.Field>],
) -> Bool {
  work.held == held.size
    and work.added == batch.size
    and work.ties == rules.count_ties(held, batch, keys)
    and if held.is_empty() or batch.is_empty() { work.has_no_comparisons() }
}

// The position that the record at this place had, before the batch was sorted.
spec fn origin(size: Int, ranking: [Int], slots: [Int], at: Int) -> Int {
  from = source(slots, size, at)
  if ranking.get(from - size) is some(position) { size + position } else { from }
}

spec fn joined_positions(size: Int, ranking: [Int], slots: [Int]) -> [Int] {
  range_list(0, size + ranking.size).map(at => origin(size, ranking, slots, at))
}

spec fn picked_codes(held_codes: [Code], new_codes: [Code], slots: [Int]) -> [Code] {
  all = held_codes + new_codes
  range_list(0, all.size)
    .map(at => all.get(source(slots, held_codes.size, at)) else Code.duplicate())
}

proof fn merge_is_right<R: Record>(
  held: [R],
  old_codes: [Code],
  held_codes: [Code],
  batch: [R],
  ranking: [Int],
  new_codes: [Code],
  slots: [Int],
  keys: [SortKey<R.Field>],
) {
  spec positions = joined_positions(held.size, ranking, slots)
  spec codes = picked_codes(held_codes, new_codes, slots)

  require keys.size <= max_keys, is_coded(held, old_codes, keys)
  require is_stable_order(ranking, batch, keys), slots.size == batch.size
  require slot_search.is_merged(held, held_codes, picked(batch, ranking), new_codes, slots, keys)

  claim is_right(held, batch, keys, positions, codes)

  (all, ranked) = (held + batch, held + picked(batch, ranking))

  prove every at in 1..all.size {
    code.is_next(all, positions[at - 1], positions[at], codes[at], keys)
  } by {
    prove slot_search.is_right_at(ranked, held_codes + new_codes, slots, held.size, at, keys)
    (a, b) = (source(slots, held.size, at - 1), source(slots, held.size, at))
    if held.size <= a < b {
      rules.stable_order_rises(ranking, batch, keys, 0, a - held.size, b - held.size)
    }
  }

  held_records_keep_their_order(held, old_codes, batch, positions, keys)
}

proof fn held_records_keep_their_order<R: Record>(
  held: [R],
  codes: [Code],
  batch: [R],
  positions: [Int],
  keys: [SortKey<R.Field>],
) {
  require keys.size <= max_keys,
    is_coded(held, codes, keys),
    is_stable_order(positions, held + batch, keys)
  claim every later in 0..positions.size {
    every at in 0..later {
      if positions[at] < held.size and positions[later] < held.size {
        positions[at] < positions[later]
      }
    }
  } by {
    rules.stable_order_rises(positions, held + batch, keys, 0, at, later)
    if positions[later] <= positions[at] < held.size {
      code.chain_links(held, codes, keys, positions[later], positions[at])
    }
  }
}

proof fn ties_are_counted<R: Record>(
  held: [R],
  batch: [R],
  ranking: [Int],
  keys: [SortKey<R.Field>],
) {
  require is_stable_order(ranking, batch, keys)
  claim rules.count_ties(held, picked(batch, ranking), keys) == rules.count_ties(held, batch, keys)

  rules.stable_order_is_a_permutation(ranking, batch, keys)
}

proof fn landings_are_right(size: Int, ranking: [Int], slots: [Int], landings: [Int]) {
  spec positions = joined_positions(size, ranking, slots)

  require size >= 0,
    are_slots(slots, size),
    slots.size == ranking.size,
    landings.size == ranking.size
  require every at in 0..ranking.size { ranking.has(at) }
  require every rank, position in ranking { landings.get(position) == slots[rank] }

  claim rules.are_landings(landings, positions, size)

  prove every at, landing in landings { positions.get(landing) == size + at } by {
    newcomer_is_in_its_slot(slots, size, ranking.find(at) else 0)
  }
}
