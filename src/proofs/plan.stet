// What a plan's tables hold, and what that says about two records.

part of plan

spec fn are_positions<F: Key + Copy>(
  positions: [Int?],
  order: [SortKey<F>],
  keys: [SortKey<F>],
) -> Bool {
  positions.size == keys.size
    and (every position in positions {
      if position is some(at) { 0 <= at < order.size }
    })
    and every key in 0..keys.size {
      every at in 0..order.size {
        (positions[key] == at) == (order[at].field == keys[key].field)
      }
    }
}

// The old order has the fields of the new keys from `start` to `end` before `offset`.
spec fn are_before(old_positions: [Int?], start: Int, end: Int, offset: Int) -> Bool {
  0 <= start <= end <= old_positions.size
    and start <= offset
    and every key in start..end { old_positions[key] is some(position) and position < offset }
}

spec fn is_step<F: Key + Copy>(
  step: Step,
  offset: Int,
  old_keys: [SortKey<F>],
  new_keys: [SortKey<F>],
  old_positions: [Int?],
  start: Int,
  end: Int,
) -> Bool {
  match step {
    :new_group => offset < start
    :tie => are_before(old_positions, start, end, offset)
    :in_order(key) => key < end
      and are_before(old_positions, start, key, offset)
      and offset < old_keys.size
      and new_keys.get(key) == old_keys[offset]
    :unknown(key) => key < end and are_before(old_positions, start, key, offset)
  }
}

spec fn is_used_before(old_positions: [Int?], key: Int, old_key: Int) -> Bool {
  any earlier in 0..min(key, old_positions.size) {
    old_positions[earlier] is some(position) and position == old_key
  }
}

// This new key is the first of the old keys that the new ones before it leave out.
spec fn is_free<F: Key + Copy>(
  key: Int,
  old_keys: [SortKey<F>],
  new_keys: [SortKey<F>],
  old_positions: [Int?],
) -> Bool {
  0 <= key < min(new_keys.size, old_positions.size)
    and old_positions[key] is some(position)
    and old_keys.get(position) == new_keys[key]
    and every old_key in 0..position { is_used_before(old_positions, key, old_key) }
}

// The kept positions undo the old positions of the new keys from `start` to `end`.
spec fn are_kept(kept_positions: [u16], old_positions: [Int?], start: Int, end: Int) -> Bool {
  0 <= start <= end <= old_positions.size
    and (every old_key, key in kept_positions {
      key == max_keys or (start <= key < end and old_positions[key] == old_key)
    })
    and every key in start..end {
      old_positions[key] is some(position)
        and 0 <= position < kept_positions.size
        and kept_positions[position] == key
    }
}

// The records agree on the group keys and the merge keys.
internal spec fn are_tied<R: Record>(a: R, b: R, plan: Plan<R.Field>) -> Bool {
  first_difference(a, b, plan.new_order.keys) >= plan.merge_end
}

internal proof fn step_is_right<R: Record>(a: R, b: R, code: Code, plan: Plan<R.Field>) {
  spec keys = plan.new_order.keys

  require is_link(a, b, code, plan.old_order.keys)

  claim match plan.step(code) {
    :new_group => code.key() < plan.merge_start
    :tie => are_tied(a, b, plan)
    :in_order(key) => key == first_difference(a, b, keys)
      and key < plan.merge_end
      and sorts_before(a, b, keys)
      and code_between(a, b, keys) == code.with_key(key)
    :unknown(key) => 0 <= key <= first_difference(a, b, keys) and key < plan.merge_end
  }

  if plan.step(code) is :tie { keys_agree(a, b, plan, plan.merge_end) }
  if plan.step(code) is :unknown(key) { keys_agree(a, b, plan, key) }
  if plan.step(code) is :in_order(key) { keys_agree(a, b, plan, key) }
}

proof fn keys_agree<R: Record>(a: R, b: R, plan: Plan<R.Field>, end: Int) {
  require are_before(
    plan.old_positions,
    plan.merge_start,
    end,
    first_difference(a, b, plan.old_order.keys),
  )
  claim first_difference(a, b, plan.new_order.keys) >= end

  key = first_difference(a, b, plan.new_order.keys)
  if key < end {
    position = if key < plan.merge_start { key } else { plan.old_positions[key] else 0 }
    prove plan.old_order.keys[position].field == plan.new_order.keys[key].field
  }
}

internal proof fn late_code_is_a_tie<R: Record>(a: R, b: R, code: Code, plan: Plan<R.Field>) {
  require is_link(a, b, code, plan.old_order.keys), code.key() >= plan.first_tie()
  claim are_tied(a, b, plan)

  keys_agree(a, b, plan, plan.merge_end)
}

// Records that tie are already in the new order, and their old code gives the new one.
internal proof fn tie_is_kept<R: Record>(a: R, b: R, code: Code, plan: Plan<R.Field>) {
  require is_link(a, b, code, plan.old_order.keys), are_tied(a, b, plan)
  claim is_link(a, b, plan.kept_code(code), plan.new_order.keys)
  claim plan.is_kept(code.key())
    or every old_key in code.key()..=max_keys { not plan.is_kept(old_key) }

  (old_keys, new_keys) = (plan.old_order.keys, plan.new_order.keys)
  first_difference_decides(a, b, old_keys)
  first_difference_decides(a, b, new_keys)
  key = first_difference(a, b, new_keys)
  prove not is_used_before(plan.old_positions, key, first_difference(a, b, old_keys))
  if key < new_keys.size {
    prove plan.old_positions[key] == first_difference(a, b, old_keys)
    key_is_moved(a, b, old_keys, new_keys, key)
  }
}

internal proof fn kept_keys_keep_their_order<F: Key + Copy>(a: Code, b: Code, plan: Plan<F>) {
  require plan.is_kept(a.key()), plan.is_kept(b.key())
  claim plan.kept_code(a).differs_sooner(plan.kept_code(b)) == a.differs_sooner(b)

  (a_key, b_key) = (plan.kept_positions[a.key()], plan.kept_positions[b.key()])
  if a.key() < b.key() { prove is_used_before(plan.old_positions, b_key, a.key()) }
  if b.key() < a.key() { prove is_used_before(plan.old_positions, a_key, b.key()) }
  prove (a_key < b_key) == (a.key() < b.key()) and (b_key < a_key) == (b.key() < a.key())
}

// These are one group's records and old codes, and the plan has something to merge.
internal spec fn is_old_group<R: Record>(records: [R], codes: [Code], plan: Plan<R.Field>) -> Bool {
  records.size > 0
    and plan.merge_start < plan.merge_end
    and code.is_chain(records, codes, plan.old_order.keys)
    and rules.is_group(records, plan.new_order.keys, plan.merge_start)
}

// What every way of sorting a group has to write.
internal spec fn is_new_group<R: Record>(
  records: [R],
  plan: Plan<R.Field>,
  first: Int,
  positions: [Int],
  codes: [Code],
) -> Bool {
  keys = plan.new_order.keys
  records.size > 0
    and code.is_placed(records, keys, first, positions, codes)
    and codes[0] == code.first_code(records[positions[0] - first], keys, plan.merge_start)
}

internal proof fn nothing_is_kept<F: Key + Copy>(code: Code, plan: Plan<F>) {
  claim if not plan.has_kept_keys() { not plan.is_kept(code.key()) }
  claim if not plan.has_kept_keys_within_ties() and code.key() >= plan.first_tie() {
    not plan.is_kept(code.key())
  }

  claim if not plan.is_kept(code.key()) { plan.kept_code(code) == Code.duplicate() }
}

// The two steps lead from the plan's old order to its new one, and neither leaves its groups.
internal spec fn Detour.is_for(self, plan: Plan<F>) -> Bool {
  @twin.old_order.keys == plan.old_order.keys
    and @reversal.old_order.keys == @twin.new_order.keys
    and @reversal.new_order.keys == plan.new_order.keys
    and rules.have_same_fields(plan.new_order.keys, @twin.new_order.keys)
    and @reversal.is_reversal
    and not plan.is_reversal
    and @reversal.merge_start == plan.merge_start
    and plan.merge_start <= @twin.merge_start < @twin.merge_end
}
