// Why placing one newcomer after another keeps every record in order, and every code right.

part of slots

// The held records and the newcomers that have slots are in a stable order, with right codes.
internal spec fn is_merged<R: Record>(
  held: [R],
  held_codes: [Code],
  newcomers: [R],
  new_codes: [Code],
  slots: [Int],
  keys: [SortKey<R.Field>],
) -> Bool {
  held_codes.size == held.size
    and new_codes.size == newcomers.size
    and slots.size <= newcomers.size
    and are_slots(slots, held.size)
    and every at in 0..held.size + slots.size {
      is_right_at(held + newcomers, held_codes + new_codes, slots, held.size, at, keys)
    }
}

internal spec fn is_right_at<R: Record>(
  records: [R],
  codes: [Code],
  slots: [Int],
  size: Int,
  at: Int,
  keys: [SortKey<R.Field>],
) -> Bool {
  from = source(slots, size, at)
  0 <= from < min(records.size, codes.size)
    and if at == 0 {
      codes[from] == first_code(records[from], keys, 0)
    } else {
      code.is_next(records, source(slots, size, at - 1), from, codes[from], keys)
    }
}

// How many held records go before the last newcomer that has a slot.
spec fn passed_by(slots: [Int]) -> Int {
  if slots.last() is some(slot) { slot + 1 - slots.size } else { 0 }
}

// The newcomer goes after the first `passed` held records, and before the rest.
spec fn is_between<R: Record>(
  held: [R],
  passed: Int,
  newcomer: R,
  keys: [SortKey<R.Field>],
) -> Bool {
  0 <= passed <= held.size
    and (passed == 0 or not sorts_before(newcomer, held[passed - 1], keys))
    and (passed == held.size or sorts_before(newcomer, held[passed], keys))
}

spec fn ties_before<R: Record>(
  held: [R],
  passed: Int,
  newcomer: R,
  keys: [SortKey<R.Field>],
) -> Bool {
  0 < passed <= held.size and first_difference(held[passed - 1], newcomer, keys) == keys.size
}

// The newcomer has passed the held records from `start` to `end`. Only its own code and that of the
// record after it have changed.
spec fn is_placed<R: Record>(
  held: [R],
  old_codes: [Code],
  codes: [Code],
  start: Int,
  end: Int,
  newcomer: R,
  old_code: Code,
  new_code: Code,
  keys: [SortKey<R.Field>],
) -> Bool {
  0 <= start <= end <= held.size
    and codes.size == held.size
    and old_codes.size == held.size
    and (if end == start {
      new_code == old_code
    } else {
      is_link(held[end - 1], newcomer, new_code, keys)
    })
    and (end == held.size
      or (sorts_before(newcomer, held[end], keys)
        and codes[end] == code_between(newcomer, held[end], keys)))
    and every at in 0..held.size { at == end or codes[at] == old_codes[at] }
}

spec fn has_same_totals(a: JoinWork, b: JoinWork) -> Bool {
  a.held == b.held and a.added == b.added and a.ties == b.ties
}

// Like a merge's rivals, but either may tie with their base.
spec fn are_heads<R: Record>(
  a: R,
  a_code: Code,
  b: R,
  b_code: Code,
  keys: [SortKey<R.Field>],
) -> Bool {
  if a_code == Code.duplicate() and b_code == Code.duplicate() {
    is_link(a, b, b_code, keys)
  } else {
    code.are_rivals(a, a_code, b, b_code, keys)
  }
}

proof fn one_base_makes_heads<R: Record>(base: R, a: R, b: R, keys: [SortKey<R.Field>]) {
  require keys.size <= max_keys, not sorts_before(a, base, keys), not sorts_before(b, base, keys)
  claim are_heads(a, code_between(base, a, keys), b, code_between(base, b, keys), keys)

  rules.order_is_total(base, a, keys)
  rules.order_is_total(base, b, keys)
  if sorts_before(base, a, keys) and sorts_before(base, b, keys) {
    code.one_base_makes_rivals(base, a, b, keys)
  }
}

// The held records that are left follow the last newcomer, and so does the next one.
proof fn heads_have_one_base<R: Record>(
  held: [R],
  held_codes: [Code],
  newcomers: [R],
  new_codes: [Code],
  slots: [Int],
  keys: [SortKey<R.Field>],
) {
  spec index = slots.size
  spec start = passed_by(slots)

  require keys.size <= max_keys, 0 < index < newcomers.size, start < held.size
  require is_merged(held, held_codes, newcomers, new_codes, slots, keys)
  require is_link(newcomers[index - 1], newcomers[index], new_codes[index], keys)

  claim are_heads(held[start], held_codes[start], newcomers[index], new_codes[index], keys)
  claim every at in start + 1..held.size {
    is_link(held[at - 1], held[at], held_codes[at], keys)
  } by {
    prove is_right_at(held + newcomers, held_codes + new_codes, slots, held.size, at + index, keys)
  }

  prove is_right_at(held + newcomers, held_codes + new_codes, slots, held.size, start + index, keys)
  one_base_makes_heads(newcomers[index - 1], held[start], newcomers[index], keys)
}

proof fn newcomer_is_merged<R: Record>(
  held: [R],
  held_before: [Code],
  held_codes: [Code],
  newcomers: [R],
  new_before: [Code],
  new_codes: [Code],
  slots: [Int],
  end: Int,
  keys: [SortKey<R.Field>],
) {
  spec index = slots.size
  spec start = passed_by(slots)

  require is_merged(held, held_before, newcomers, new_before, slots, keys), index < newcomers.size
  require new_codes.size == newcomers.size, every at in 0..index { new_codes[at] == new_before[at] }
  require if index == 0 {
    new_before[0] == first_code(newcomers[0], keys, 0)
  } else {
    is_link(newcomers[index - 1], newcomers[index], new_before[index], keys)
  }

  require is_placed(
    held,
    held_before,
    held_codes,
    start,
    end,
    newcomers[index],
    new_before[index],
    new_codes[index],
    keys,
  )

  claim is_merged(held, held_codes, newcomers, new_codes, slots + [end + index], keys)

  (all, slot, size) = (held + newcomers, end + index, held.size)
  (before, after, more) = (held_before + new_before, held_codes + new_codes, slots + [end + index])
  prove more[..index] == slots
  prove every at in 0..slot { source(more, size, at) == source(slots, size, at) }
  prove every at in 0..size + index + 1 { is_right_at(all, after, more, size, at, keys) } by {
    if at < slot {
      prove is_right_at(all, before, slots, size, at, keys)
      interleave.source_is_in_range(slots, size, at)
      prove after[source(slots, size, at)] == before[source(slots, size, at)]
    } else if at == slot + 1 {
      rules.order_is_total(newcomers[index], held[end], keys)
    } else if at > slot {
      prove is_right_at(all, before, slots, size, at - 1, keys)
    }
  }
}

// If any held record ties with a newcomer, the last one that it passed does.
proof fn tie_is_next_to_it<R: Record>(
  held: [R],
  codes: [Code],
  passed: Int,
  newcomer: R,
  keys: [SortKey<R.Field>],
) {
  require keys.size <= max_keys,
    is_chain(held, codes, keys),
    is_between(held, passed, newcomer, keys)
  claim rules.has_tie(held, newcomer, keys) == ties_before(held, passed, newcomer, keys)

  prove every at in 0..held.size {
    if rules.agree_on(held[at], newcomer, keys) { ties_before(held, passed, newcomer, keys) }
  } by {
    if at < passed {
      code.chain_links(held, codes, keys, at, passed - 1)
      rules.order_is_transitive(held[at], held[passed - 1], newcomer, keys)
    } else {
      code.chain_links(held, codes, keys, passed, at)
      rules.order_is_transitive(newcomer, held[passed], held[at], keys)
    }
  }
}
