// What a group holds after each stage, and why the last is its stable order.

part of group

spec fn are_leaders_entries(entries: [Entry], leaders: [Int]) -> Bool {
  every at, leader in leaders { has_entry(entries, 0, entries.size, at) == (leader == at) }
}

spec fn Group.has_runs<R: Record>(self, records: [R], plan: Plan<R.Field>) -> Bool {
  are_runs(@entries, @run_bounds, records, deciding_keys(plan), plan.merge_start)
    and @run_bounds[0] == 0
    and @run_bounds[@run_bounds.size - 1] == @entries.size
    and @leaders.size == records.size
    and are_leaders(@leaders, records, deciding_keys(plan))
    and are_leaders_entries(@entries, @leaders)
}

spec fn is_merged<R: Record>(
  entries: [Entry],
  leaders: [Int],
  records: [R],
  keys: [SortKey<R.Field>],
  first_key: Int,
) -> Bool {
  is_run(entries, 0, entries.size, records, keys, first_key)
    and leaders.size == records.size
    and are_leaders(leaders, records, keys)
    and are_leaders_entries(entries, leaders)
}

// The runs so far. The last has no end yet, and its last entry ties with the latest record.
spec fn is_finding<R: Record>(
  entries: [Entry],
  starts: [Int],
  leaders: [Int],
  records: [R],
  keys: [SortKey<R.Field>],
  first_key: Int,
) -> Bool {
  starts.size > 0
    and starts[0] == 0
    and rises(starts)
    and (every start in starts { 0 <= start < entries.size })
    and (every run in 1..starts.size {
      is_run(entries, starts[run - 1], starts[run], records, keys, first_key)
    })
    and is_run(entries, starts[starts.size - 1], entries.size, records, keys, first_key)
    and (every later, entry in entries {
      entry.position < leaders.size
        and every at in 0..later { entries[at].position < entry.position }
    })
    and are_leaders(leaders, records, keys)
    and are_leaders_entries(entries, leaders)
    and first_difference(
      records[entries[entries.size - 1].position],
      records[leaders.size - 1],
      keys,
    ) == keys.size
}

// The next record has followed the one before it, extended its run or started another.
spec fn is_taken<R: Record>(
  before: Group,
  after: Group,
  records: [R],
  keys: [SortKey<R.Field>],
  first_key: Int,
) -> Bool {
  position = before.leaders.size
  if after.entries.size == before.entries.size {
    return 0 < position < records.size
      and first_difference(records[position - 1], records[position], keys) == keys.size
      and after.entries == before.entries
      and after.run_bounds == before.run_bounds
      and after.leaders == before.leaders + [position - 1]
  }

  entry = after.entries.last() else return false
  entry.position == position
    and after.entries == before.entries + [entry]
    and after.leaders == before.leaders + [position]
    and if after.run_bounds.size == before.run_bounds.size {
      after.run_bounds == before.run_bounds and merge.follows(position - 1, entry, records, keys)
    } else {
      after.run_bounds == before.run_bounds + [before.entries.size]
        and merge.leads(entry, records, keys, first_key)
    }
}

proof fn record_is_taken<R: Record>(
  before: Group,
  after: Group,
  records: [R],
  keys: [SortKey<R.Field>],
  first_key: Int,
) {
  require keys.size <= max_keys, is_taken(before, after, records, keys, first_key)
  require is_finding(before.entries, before.run_bounds, before.leaders, records, keys, first_key)
  claim is_finding(after.entries, after.run_bounds, after.leaders, records, keys, first_key)

  (position, count) = (before.leaders.size, before.entries.size)
  rules.ties_with_itself(records[position], keys)
  if after.entries.size > count {
    prove after.entries[count].position == position
      and are_leaders_entries(after.entries, after.leaders)
    if after.run_bounds.size == before.run_bounds.size {
      merge.tie_is_as_good(
        before.entries[count - 1].position,
        position - 1,
        after.entries[count],
        records,
        keys,
      )
    }
  }
}

proof fn neighbors_follow_the_plan<R: Record>(
  records: [R],
  codes: [Code],
  plan: Plan<R.Field>,
  at: Int,
) {
  spec a = records[at - 1]
  spec b = records[at]
  spec keys = deciding_keys(plan)

  require is_old_group(records, codes, plan), 0 < at < records.size

  claim sorts_before(a, b, keys)
    or sorts_before(b, a, keys)
    or first_difference(a, b, keys) == keys.size
  claim match plan.step(codes[at]) {
    :new_group => true
    :tie => first_difference(a, b, keys) == keys.size
    :in_order(key) => 0 <= key < keys.size
      and sorts_before(a, b, keys)
      and code_between(a, b, keys) == codes[at].with_key(key)
    :unknown(key) => 0 <= key <= first_difference(a, b, keys)
  }

  plans.step_is_right(records[at - 1], records[at], codes[at], plan)
  deciding_keys_agree(records[at - 1], records[at], plan)
  rules.order_is_total(records[at - 1], records[at], deciding_keys(plan))
}

proof fn deciding_keys_agree<R: Record>(a: R, b: R, plan: Plan<R.Field>) {
  spec keys = deciding_keys(plan)
  spec all = plan.new_order.keys

  claim first_difference(a, b, keys) == min(first_difference(a, b, all), keys.size)
  claim if first_difference(a, b, keys) < keys.size {
    sorts_before(a, b, keys) == sorts_before(a, b, all)
      and code_between(a, b, keys) == code_between(a, b, all)
  }

  rules.common_keys_agree(a, b, deciding_keys(plan), plan.new_order.keys, plan.merge_end)
  unfold code_between(a, b, deciding_keys(plan))
  unfold code_between(a, b, plan.new_order.keys)
}

proof fn group_has_deciding_keys<R: Record>(records: [R], plan: Plan<R.Field>) {
  require rules.is_group(records, plan.new_order.keys, plan.merge_start)
  claim rules.is_group(records, deciding_keys(plan), plan.merge_start)

  prove every a in 0..records.size {
    every b in 0..records.size {
      first_difference(records[a], records[b], deciding_keys(plan)) >= plan.merge_start
    }
  } by {
    deciding_keys_agree(records[a], records[b], plan)
  }
}
