// What a merger holds after each stage, and why the last is its group's stable order.

part of merger

spec fn are_leaders_entries(entries: [Entry], leaders: [Int]) -> Bool {
  every at, leader in leaders { has_entry(entries, 0, entries.size, at) == (leader == at) }
}

spec fn Merger.has_runs<R: Record>(self, records: [R], plan: Plan<R.Field>) -> Bool {
  are_runs(@entries, @run_bounds, records, deciding_keys(plan), plan.merge_start)
    and @run_bounds[0] == 0
    and @run_bounds[@run_bounds.size - 1] == @entries.size
    and @leaders.size == records.size
    and are_leaders(@leaders, records, deciding_keys(plan))
    and are_leaders_entries(@entries, @leaders)
}

spec fn is_merged<R: Record>(
  entries: [Entry],
  leaders: [Int],
  records: [R],
  keys: [SortKey<R.Field>],
  first_key: Int,
) -> Bool {
  is_run(entries, 0, entries.size, records, keys, first_key)
    and leaders.size == records.size
    and are_leaders(leaders, records, keys)
    and are_leaders_entries(entries, leaders)
}

// The runs so far. The last has no end yet, and its last entry ties with the latest record.
spec fn is_finding<R: Record>(
  entries: [Entry],
  starts: [Int],
  leaders: [Int],
  records: [R],
  keys: [SortKey<R.Field>],
  first_key: Int,
) -> Bool {
  starts.size > 0
    and starts[0] == 0
    and rises(starts)
    and (every start in starts { 0 <= start < entries.size })
    and (every run in 1..starts.size {
      is_run(entries, starts[run - 1], starts[run], records, keys, first_key)
    })
    and is_run(entries, starts[starts.size - 1], entries.size, records, keys, first_key)
    and (every later, entry in entries {
      entry.position < leaders.size
        and every at in 0..later { entries[at].position < entry.position }
    })
    and are_leaders(leaders, records, keys)
    and are_leaders_entries(entries, leaders)
    and first_difference(
      records[entries[entries.size - 1].position],
      records[leaders.size - 1],
      keys,
    ) == keys.size
}

// The next record has followed the one before it, extended its run or started another.
spec fn is_taken<R: Record>(
  before: Merger,
  after: Merger,
  records: [R],
  keys: [SortKey<R.Field>],
  first_key: Int,
) -> Bool {
  position = before.leaders.size
  if after.entries.size == before.entries.size {
    return 0 < position < records.size
      and first_difference(records[position - 1], records[position], keys) == keys.size
      and after.entries == before.entries
      and after.run_bounds == before.run_bounds
      and after.leaders == before.leaders + [position - 1]
  }

  entry = after.entries.last() else return false
  entry.position == position
    and after.entries == before.entries + [entry]
    and after.leaders == before.leaders + [position]
    and if after.run_bounds.size == before.run_bounds.size {
      after.run_bounds == before.run_bounds and merge.follows(position - 1, entry, records, keys)
    } else {
      after.run_bounds == before.run_bounds + [before.entries.size]
        and merge.leads(entry, records, keys, first_key)
    }
}

proof fn record_is_taken<R: Record>(
  before: Merger,
  after: Merger,
  records: [R],
  keys: [SortKey<R.Field>],
  first_key: Int,
) {
  require keys.size <= max_keys, is_taken(before, after, records, keys, first_key)
  require is_finding(before.entries, before.run_bounds, before.leaders, records, keys, first_key)
  claim is_finding(after.entries, after.run_bounds, after.leaders, records, keys, first_key)

  (position, count) = (before.leaders.size, before.entries.size)
  if after.entries.size > count {
    if after.run_bounds.size == before.run_bounds.size {
      merge.tie_is_as_good(
        before.entries[count - 1].position,
        position - 1,
        after.entries[count],
        records,
        keys,
      )
    }
  }
}

proof fn neighbors_follow_the_plan<R: Record>(
  records: [R],
  codes: [Code],
  plan: Plan<R.Field>,
  at: Int,
) {
  spec a = records[at - 1]
  spec b = records[at]
  spec keys = deciding_keys(plan)

  require is_old_group(records, codes, plan), 0 < at < records.size

  claim sorts_before(a, b, keys)
    or sorts_before(b, a, keys)
    or first_difference(a, b, keys) == keys.size
  claim match plan.step(codes[at]) {
    :new_group => true
    :tie => first_difference(a, b, keys) == keys.size
    :in_order(key) => 0 <= key < keys.size
      and sorts_before(a, b, keys)
      and code_between(a, b, keys) == codes[at].with_key(key)
    :unknown(key) => 0 <= key <= first_difference(a, b, keys)
  }

  plans.step_is_right(records[at - 1], records[at], codes[at], plan)
}

spec fn ranks_of(entries: [Entry], leaders: [Int]) -> [Int] {
  claim result.size == leaders.size and every rank in result { 0 <= rank <= entries.size }

  range_list(0, leaders.size).map(at => rank_of(entries, leaders, at))
}

spec fn rank_of(entries: [Entry], leaders: [Int], at: Int) -> Int {
  decreases at
  claim 0 <= result <= entries.size

  if leaders.get(at) is some(leader) and 0 <= leader < at {
    return rank_of(entries, leaders, leader)
  }

  entries.find_where(entry => entry.position == at) else 0
}

// Each entry is the first record that has its rank.
spec fn are_ranks(ranks: [Int], entries: [Entry]) -> Bool {
  (every at, rank in ranks { 0 <= rank < entries.size and entries[rank].position <= at })
    and every rank, entry in entries {
      0 <= entry.position < ranks.size and ranks[entry.position] == rank
    }
}

spec fn leads_to_ranks(leaders: [Int], ranks: [Int], entries: [Entry]) -> Bool {
  leaders.size == ranks.size and every at, leader in leaders {
    0 <= leader <= at
      and ranks[leader] == ranks[at]
      and (leader < at or entries.get(ranks[at])?.position == at)
  }
}

spec fn ties_with_entry<R: Record>(
  records: [R],
  keys: [SortKey<R.Field>],
  entries: [Entry],
  at: Int,
  rank: Int,
) -> Bool {
  entries.get(rank) is some(entry)
    and 0 <= entry.position <= at < records.size
    and first_difference(records[entry.position], records[at], keys) == keys.size
}

proof fn leaders_reach_an_entry<R: Record>(
  entries: [Entry],
  leaders: [Int],
  records: [R],
  keys: [SortKey<R.Field>],
  at: Int,
) {
  require are_leaders(leaders, records, keys),
    are_leaders_entries(entries, leaders),
    0 <= at < leaders.size
  decreases at
  claim ties_with_entry(records, keys, entries, at, rank_of(entries, leaders, at))
  claim leaders[at] < at or entries[rank_of(entries, leaders, at)].position == at

  if leaders[at] < at {
    leaders_reach_an_entry(entries, leaders, records, keys, leaders[at])
  }
}

proof fn merge_gives_ranks<R: Record>(
  entries: [Entry],
  leaders: [Int],
  records: [R],
  keys: [SortKey<R.Field>],
  first_key: Int,
) {
  spec ranks = ranks_of(entries, leaders)

  require is_merged(entries, leaders, records, keys, first_key)

  claim every at in 0..leaders.size {
    ties_with_entry(records, keys, entries, at, ranks[at])
      and (leaders[at] < at or entries[ranks[at]].position == at)
  } by {
    leaders_reach_an_entry(entries, leaders, records, keys, at)
  }

  claim are_ranks(ranks, entries) and leads_to_ranks(leaders, ranks, entries)

  merge.run_has_no_repeats(entries, 0, entries.size, records, keys)
}

spec fn slot_code<F: Key + Copy>(
  codes: [Code],
  plan: Plan<F>,
  entries: [Entry],
  ranks: [Int],
  slot: Int,
) -> Code {
  rank = ranks.get(item_at(ranks, slot)) else 0
  if slot == first_slot(ranks, rank) and entries.get(rank) is some(entry) { return entry.code }
  plan.kept_code(code_since_previous(codes, ranks, slot))
}

spec fn code_since_previous(codes: [Code], ranks: [Int], slot: Int) -> Code {
  (base, at) = (item_at(ranks, slot - 1), item_at(ranks, slot))
  if 0 <= base < at < codes.size { combined(codes[base + 1..at + 1]) } else { Code.duplicate() }
}

proof fn leaders_come_first(ranks: [Int], entries: [Entry]) {
  require are_ranks(ranks, entries)
  claim every rank, entry in entries {
    first_slot(ranks, rank) < ranks.size
      and item_at(ranks, first_slot(ranks, rank)) == entry.position
  } by {
    counting.item_has_slot(ranks, entry.position)
    slot = counting.slot_of(ranks, entry.position)
    if slot != first_slot(ranks, rank) { counting.follower_has_a_tie(ranks, slot) }
  }
}

spec fn is_ranked<R: Record>(
  records: [R],
  codes: [Code],
  plan: Plan<R.Field>,
  entries: [Entry],
  ranks: [Int],
) -> Bool {
  is_old_group(records, codes, plan)
    and ranks.size == records.size
    and are_ranks(ranks, entries)
    and is_run(entries, 0, entries.size, records, deciding_keys(plan), plan.merge_start)
    and every at, rank in ranks {
      ties_with_entry(records, deciding_keys(plan), entries, at, rank)
    }
}

proof fn slot_is_next<R: Record>(
  records: [R],
  codes: [Code],
  plan: Plan<R.Field>,
  entries: [Entry],
  ranks: [Int],
  slot: Int,
) {
  require is_ranked(records, codes, plan, entries, ranks), 0 < slot < records.size
  claim code.is_next(
    records,
    item_at(ranks, slot - 1),
    item_at(ranks, slot),
    slot_code(codes, plan, entries, ranks, slot),
    plan.new_order.keys,
  )

  (base, at) = (item_at(ranks, slot - 1), item_at(ranks, slot))
  rank = ranks[at]
  if slot == first_slot(ranks, rank) {
    counting.pile_has_key(ranks, rank, slot - 1)
    counting.pile_has_key(ranks, rank - 1, slot - 1)
    prove ranks[base] == rank - 1 and entries[rank].position == at by {
      leaders_come_first(ranks, entries)
    }

    leader_is_next(records, plan, entries[rank - 1].position, base, entries[rank])
  } else {
    counting.follower_has_a_tie(ranks, slot)
    follower_is_next(records, codes, plan, entries[rank].position, base, at)
  }
}

proof fn leader_is_next<R: Record>(
  records: [R],
  plan: Plan<R.Field>,
  previous: Int,
  base: Int,
  entry: Entry,
) {
  require 0 <= base < records.size, merge.follows(previous, entry, records, deciding_keys(plan))
  require first_difference(records[previous], records[base], deciding_keys(plan)) == plan.merge_end
  claim code.is_next(records, base, entry.position, entry.code, plan.new_order.keys)
}

proof fn follower_is_next<R: Record>(
  records: [R],
  codes: [Code],
  plan: Plan<R.Field>,
  leader: Int,
  base: Int,
  at: Int,
) {
  require code.is_chain(records, codes, plan.old_order.keys),
    0 <= leader <= base < at < records.size
  require first_difference(records[leader], records[base], deciding_keys(plan)) == plan.merge_end
  require first_difference(records[leader], records[at], deciding_keys(plan)) == plan.merge_end
  claim code.is_next(
    records,
    base,
    at,
    plan.kept_code(combined(codes[base + 1..at + 1])),
    plan.new_order.keys,
  )

  rules.agreement_is_transitive(records[leader], records[base], records[at], deciding_keys(plan))
  code.chain_links(records, codes, plan.old_order.keys, base, at)
  plans.tie_is_kept(records[base], records[at], combined(codes[base + 1..at + 1]), plan)
}

proof fn slots_are_in_order<R: Record>(
  records: [R],
  codes: [Code],
  plan: Plan<R.Field>,
  entries: [Entry],
  ranks: [Int],
  first: Int,
  positions: [Int],
  new_codes: [Code],
) {
  require is_ranked(records, codes, plan, entries, ranks),
    positions.size == ranks.size,
    new_codes.size == ranks.size
  require every slot in 0..ranks.size {
    positions[slot] == first + item_at(ranks, slot)
      and new_codes[slot] == slot_code(codes, plan, entries, ranks, slot)
  }

  claim is_new_group(records, plan, first, positions, new_codes)

  prove every slot in 1..ranks.size {
    code.is_next(
      records,
      positions[slot - 1] - first,
      positions[slot] - first,
      new_codes[slot],
      plan.new_order.keys,
    )
  } by {
    slot_is_next(records, codes, plan, entries, ranks, slot)
  }
}
