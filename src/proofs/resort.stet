// Why groups that are sorted separately make a stable order of the whole.

part of resort

// The new order of some whole groups, which begin at position `first`.
internal spec fn is_resorted<R: Record>(
  records: [R],
  codes: [Code],
  plan: Plan<R.Field>,
  first: Int,
  positions: [Int],
  new_codes: [Code],
) -> Bool {
  keys = plan.new_order.keys
  codes.size == records.size
    and code.is_placed(records, keys, first, positions, new_codes)
    and (every at, position in positions {
      are_in_one_group(records[position - first], records[at], plan)
    })
    and (records.is_empty()
      or new_codes[0]
        == if plan.merge_start > 0 {
          codes[0]
        } else {
          code.first_code(records[positions[0] - first], keys, 0)
        })
}

internal spec fn are_in_one_group<R: Record>(a: R, b: R, plan: Plan<R.Field>) -> Bool {
  rules.first_difference(a, b, plan.new_order.keys) >= plan.merge_start
}

internal spec fn can_merge<R: Record>(records: [R], codes: [Code], plan: Plan<R.Field>) -> Bool {
  plan.merge_start < plan.merge_end and code.is_chain(records, codes, plan.old_order.keys)
}

proof fn group_keys_are_common<R: Record>(a: R, b: R, plan: Plan<R.Field>) {
  claim are_in_one_group(a, b, plan)
    == (code.code_between(a, b, plan.old_order.keys).key() >= plan.merge_start)
}

proof fn group_agrees_with_its_first<R: Record>(
  records: [R],
  codes: [Code],
  plan: Plan<R.Field>,
  at: Int,
) {
  require can_merge(records, codes, plan), 0 <= at < records.size
  require every other in 1..codes.size { codes[other].key() >= plan.merge_start }
  decreases at
  claim are_in_one_group(records[0], records[at], plan)

  if at == 0 {} else {
    group_agrees_with_its_first(records, codes, plan, at - 1)
    group_keys_are_common(records[at - 1], records[at], plan)
  }
}

proof fn codes_show_one_group<R: Record>(records: [R], codes: [Code], plan: Plan<R.Field>) {
  require can_merge(records, codes, plan),
    every at in 1..codes.size { codes[at].key() >= plan.merge_start }
  claim rules.is_group(records, plan.new_order.keys, plan.merge_start)

  prove every a in 0..records.size {
    every b in 0..records.size { are_in_one_group(records[a], records[b], plan) }
  } by {
    group_agrees_with_its_first(records, codes, plan, a)
    group_agrees_with_its_first(records, codes, plan, b)
  }
}

// Any records of two groups differ just as `a` and `b` do.
proof fn groups_keep_their_link<R: Record>(
  a: R,
  b: R,
  new_a: R,
  new_b: R,
  old_code: Code,
  plan: Plan<R.Field>,
) {
  require code.is_link(a, b, old_code, plan.old_order.keys), old_code.key() < plan.merge_start
  require are_in_one_group(new_a, a, plan), are_in_one_group(new_b, b, plan)
  claim code.is_link(new_a, new_b, old_code, plan.new_order.keys)

  (old_keys, keys) = (plan.old_order.keys, plan.new_order.keys)
  rules.first_difference_decides(new_a, a, keys)
  rules.first_difference_decides(new_b, b, keys)

  code.key_settles_or_ties(a, b, old_keys, old_code.key())
  code.key_settles_or_ties(new_a, new_b, keys, old_code.key())
}

internal proof fn sorted_parts_join<R: Record>(
  records: [R],
  codes: [Code],
  plan: Plan<R.Field>,
  first: Int,
  positions: [Int],
  new_codes: [Code],
  cut: Int,
) {
  require can_merge(records, codes, plan),
    0 <= cut <= records.size,
    cuts_no_group(codes, plan.merge_start, cut)
  require positions.size == records.size, new_codes.size == records.size
  require is_resorted(records[..cut], codes[..cut], plan, first, positions[..cut], new_codes[..cut])
  require is_resorted(
    records[cut..],
    codes[cut..],
    plan,
    first + cut,
    positions[cut..],
    new_codes[cut..],
  )
  claim is_resorted(records, codes, plan, first, positions, new_codes)

  if 0 < cut < records.size {
    (a, b) = (records[positions[cut - 1] - first], records[positions[cut] - first])
    groups_keep_their_link(records[cut - 1], records[cut], a, b, codes[cut], plan)
  }
}

internal proof fn whole_is_right<R: Record>(
  records: [R],
  codes: [Code],
  plan: Plan<R.Field>,
  positions: [Int],
  new_codes: [Code],
) {
  require is_coded(records, codes, plan.old_order.keys),
    is_resorted(records, codes, plan, 0, positions, new_codes)
  claim is_right(records, plan, positions, new_codes)

  prove every at, position in positions {
    every key in plan.group_keys() {
      records[position].value(key.field) == records[at].value(key.field)
    }
  } by {
    rules.first_difference_decides(records[position], records[at], plan.new_order.keys)
  }

  if records.size > 0 and plan.merge_start > 0 {
    prove plan.group_keys()[0] == plan.old_order.keys[0]
    unfold code.first_code(records[0], plan.old_order.keys, 0)
    unfold code.first_code(records[positions[0]], plan.new_order.keys, 0)
  }
}

internal proof fn prefix_is_resorted<R: Record>(
  records: [R],
  codes: [Code],
  plan: Plan<R.Field>,
  positions: [Int],
  new_codes: [Code],
) {
  require is_coded(records, codes, plan.old_order.keys),
    plan.merge_start == plan.new_order.keys.size
  require positions.size == records.size, is_unmoved(positions), new_codes.size == records.size
  require every at, new_code in new_codes { new_code == shortened(codes[at], plan.merge_start) }
  claim is_resorted(records, codes, plan, 0, positions, new_codes)

  keys = plan.new_order.keys

  prove every at in 1..records.size {
    code.is_link(records[at - 1], records[at], new_codes[at], keys)
  } by {
    (a, b) = (records[at - 1], records[at])
    group_keys_are_common(a, b, plan)
    if codes[at].key() < plan.merge_start { groups_keep_their_link(a, b, a, b, codes[at], plan) }
  }
}
