// Where a reversal puts each record, and why that's the stable order.
//
// A slot's *mirror* is the old position that's as far from the group's end as the slot is from its
// start. The slot takes a record from its mirror's run.

part of reversal

spec fn can_reverse<R: Record>(records: [R], codes: [Code], plan: Plan<R.Field>) -> Bool {
  plan.is_reversal and is_old_group(records, codes, plan)
}

// What `reverse_group` needs.
internal spec fn is_ready<R: Record>(
  records: [R],
  lineup: [Int]?,
  codes: [Code],
  plan: Plan<R.Field>,
) -> Bool {
  (old_keys, keys) = (plan.old_order.keys, plan.new_order.keys)
  positions = lineup else return can_reverse(records, codes, plan)
  plan.is_reversal
    and records.size > 0
    and rules.have_same_fields(keys, old_keys)
    and rules.is_group(records, keys, plan.merge_start)
    and code.is_placed(records, old_keys, 0, positions, codes)
}

spec fn is_lineup(lineup: [Int]?, count: Int) -> Bool {
  positions = lineup else return true
  positions.size == count and every position in positions { 0 <= position < count }
}

// The position of the record that the old order has at `at`.
spec fn original(lineup: [Int]?, at: Int) -> Int {
  if lineup is some(positions) and 0 <= at < positions.size { positions[at] } else { at }
}

// The records in the old order.
spec fn lined_up<R: Record>(records: [R], lineup: [Int]?) -> [R] {
  opaque

  claim result.size == records.size
  claim if is_lineup(lineup, records.size) {
    every at in 0..records.size { identical(result[at], records[original(lineup, at)]) }
  }

  if lineup is some(positions) and is_lineup(lineup, records.size) {
    rules.picked(records, positions)
  } else {
    records
  }
}

proof fn lineup_is_an_old_group<R: Record>(
  records: [R],
  lineup: [Int]?,
  codes: [Code],
  plan: Plan<R.Field>,
) {
  require is_ready(records, lineup, codes, plan)
  claim is_lineup(lineup, records.size) and can_reverse(lined_up(records, lineup), codes, plan)
}

// No run starts after `start` and before `end`.
spec fn is_unbroken(codes: [Code], key_count: Int, start: Int, end: Int) -> Bool {
  0 <= start < end <= codes.size and every at in start + 1..end { codes[at].key() >= key_count }
}

spec fn run_start(codes: [Code], key_count: Int, at: Int) -> Int {
  opaque

  decreases at
  claim if 0 <= at < codes.size {
    is_unbroken(codes, key_count, result, at + 1) and cuts_no_group(codes, key_count, result)
  }

  if cuts_no_group(codes, key_count, at) { at } else { run_start(codes, key_count, at - 1) }
}

spec fn run_end(codes: [Code], key_count: Int, at: Int) -> Int {
  opaque

  decreases codes.size - at
  claim if 0 <= at < codes.size {
    is_unbroken(codes, key_count, at, result) and cuts_no_group(codes, key_count, result)
  }

  if cuts_no_group(codes, key_count, at + 1) { at + 1 } else { run_end(codes, key_count, at + 1) }
}

// The old position of the record that goes in the slot with this mirror.
spec fn source(codes: [Code], key_count: Int, mirror: Int) -> Int {
  opaque

  claim if 0 <= mirror < codes.size { 0 <= result < codes.size }

  run_start(codes, key_count, mirror) + run_end(codes, key_count, mirror) - 1 - mirror
}

// That record's fresh code. The group's first is left as a duplicate.
spec fn fresh_code<R: Record>(
  records: [R],
  codes: [Code],
  plan: Plan<R.Field>,
  mirror: Int,
) -> Code {
  opaque

  if not (0 <= mirror < codes.size - 1 and records.size == codes.size) { return Code.duplicate() }

  position = source(codes, plan.merge_end, mirror)
  next = codes[mirror + 1]
  if next.key() < plan.merge_end {
    next.word_in(records[position], plan.new_order.keys)
  } else {
    plan.kept_code(codes[position])
  }
}

// The two lists hold the runs that were just before position `end`.
spec fn is_reversed<R: Record>(
  records: [R],
  lineup: [Int]?,
  codes: [Code],
  plan: Plan<R.Field>,
  first: Int,
  end: Int,
  positions: [Int],
  new_codes: [Code],
) -> Bool {
  new_codes.size == positions.size and every slot in 0..positions.size {
    positions[slot] == first + original(lineup, source(codes, plan.merge_end, end - 1 - slot))
      and new_codes[slot] == fresh_code(lined_up(records, lineup), codes, plan, end - 1 - slot)
  }
}

spec fn Job.is_whole_runs(self, codes: [Code], key_count: Int) -> Bool {
  0 <= @start < @search_end <= @end <= codes.size
    and cuts_no_group(codes, key_count, @start)
    and cuts_no_group(codes, key_count, @end)
    and every at in @search_end..@end { codes[at].key() >= key_count }
}

spec fn are_mirrored_jobs(bounds: [Int], codes: [Code], key_count: Int, grain: Grain) -> Bool {
  every at in 1..bounds.size {
    is_job(codes, key_count, grain, codes.size - bounds[at], codes.size - bounds[at - 1])
  }
}

spec fn KnownWords.rise(self) -> Bool {
  every at, code in @earlier {
    code.differs_sooner(@last) and every before in 0..at { @earlier[before].differs_sooner(code) }
  }
}

spec fn KnownWords.are_of<R: Record>(self, record: R, keys: [SortKey<R.Field>]) -> Bool {
  @last.is_word_of(record, keys) and every code in @earlier { code.is_word_of(record, keys) }
}

proof fn fields_stay_in_place<R: Record>(a: R, b: R, plan: Plan<R.Field>) {
  spec keys = plan.new_order.keys

  require plan.is_reversal

  claim first_difference(a, b, keys) == min(first_difference(a, b, plan.old_order.keys), keys.size)
}

proof fn run_is_tied<R: Record>(
  records: [R],
  codes: [Code],
  plan: Plan<R.Field>,
  start: Int,
  at: Int,
) {
  require can_reverse(records, codes, plan), is_unbroken(codes, plan.merge_end, start, at + 1)
  decreases at
  claim are_tied(records[start], records[at], plan)

  if at > start {
    run_is_tied(records, codes, plan, start, at - 1)
    fields_stay_in_place(records[at - 1], records[at], plan)
  }
}

// Any records of two runs differ just as `a` and `b` do, and the new order has them the other way
// round.
proof fn runs_trade_places<R: Record>(a: R, b: R, x: R, y: R, next: Code, plan: Plan<R.Field>) {
  spec old_keys = plan.old_order.keys
  spec keys = plan.new_order.keys

  require plan.is_reversal, is_link(a, b, next, old_keys), next.key() < plan.merge_end
  require first_difference(a, b, keys) >= plan.merge_start,
    are_tied(x, a, plan),
    are_tied(b, y, plan)

  claim is_link(x, y, next, old_keys) and next.key() >= plan.merge_start
  claim sorts_before(y, x, keys) and is_link(y, x, next.word_in(x, keys), keys)

  key = next.key()
  fields_stay_in_place(a, b, plan)
  fields_stay_in_place(x, y, plan)
  rules.first_difference_decides(x, a, keys)
  rules.first_difference_decides(b, y, keys)
  rules.agreement_is_transitive(x, a, b, keys)
  rules.agreement_is_transitive(x, b, y, keys)
  rules.order_is_total(x, y, keys)
  prove first_difference(x, y, keys) == key
  code.key_settles_or_ties(a, b, old_keys, key)
  code.key_settles_or_ties(x, y, old_keys, key)
  code.key_settles_or_ties(y, x, keys, key)
  code.offset_is_mutual(x, y, old_keys, keys, key)
}

// What's to be written for the run from `start` to `end`.
proof fn run_has_slots<R: Record>(
  records: [R],
  codes: [Code],
  plan: Plan<R.Field>,
  start: Int,
  end: Int,
) {
  spec key_count = plan.merge_end

  require records.size == codes.size, is_unbroken(codes, key_count, start, end)
  require cuts_no_group(codes, key_count, start), cuts_no_group(codes, key_count, end)

  claim every mirror in start..end { source(codes, key_count, mirror) == start + end - 1 - mirror }

  claim every mirror in start..end - 1 {
    fresh_code(records, codes, plan, mirror) == plan.kept_code(codes[start + end - 1 - mirror])
  }

  claim fresh_code(records, codes, plan, end - 1)
    == if codes.get(end) is some(next) {
      next.word_in(records[start], plan.new_order.keys)
    } else {
      Code.duplicate()
    }
}

// A known word at the next code's offset gives a run's fresh code, and sooner ones hold for the
// next run too.
proof fn words_are_passed_on<R: Record>(
  before: KnownWords,
  records: [R],
  codes: [Code],
  plan: Plan<R.Field>,
  start: Int,
  end: Int,
) {
  spec old_keys = plan.old_order.keys
  spec next = codes[end]

  require can_reverse(records, codes, plan), is_unbroken(codes, plan.merge_end, start, end)
  require end < codes.size, next.key() < plan.merge_end, before.are_of(records[start], old_keys)

  claim next.is_word_of(records[end], old_keys)
  claim every known in before.earlier + [before.last] {
    (if known.differs_sooner(next) { known.is_word_of(records[end], old_keys) })
      and if known.has_offset_of(next) {
        known.turned() == next.word_in(records[start], plan.new_order.keys)
      }
  } by {
    code.sooner_word_is_shared(known, records[start], records[end], old_keys)
    if known.has_offset_of(next) {
      code.word_is_turned(known, next, records[start], old_keys, plan.new_order.keys)
    }
  }

  run_is_tied(records, codes, plan, start, end - 1)
  runs_trade_places(records[end - 1], records[end], records[start], records[end], next, plan)
  code.sooner_word_is_shared(next, records[start], records[end], old_keys)
}

proof fn slot_follows_the_one_before<R: Record>(
  records: [R],
  codes: [Code],
  plan: Plan<R.Field>,
  mirror: Int,
) {
  spec base = source(codes, plan.merge_end, mirror + 1)
  spec at = source(codes, plan.merge_end, mirror)

  require can_reverse(records, codes, plan), 0 <= mirror < codes.size - 1

  claim code.is_next(
    records,
    base,
    at,
    fresh_code(records, codes, plan, mirror),
    plan.new_order.keys,
  )

  next = codes[mirror + 1]
  if next.key() < plan.merge_end {
    // The first record of the mirror's run follows the last one of the next run.
    run_is_tied(records, codes, plan, at, mirror)
    run_is_tied(records, codes, plan, mirror + 1, base)
    runs_trade_places(records[mirror], records[mirror + 1], records[at], records[base], next, plan)
  } else {
    // Within a run, neighbors stay neighbors.
    prove base == at - 1
    plans.tie_is_kept(records[base], records[at], codes[at], plan)
  }
}

proof fn reversed_is_placed<R: Record>(
  records: [R],
  lineup: [Int]?,
  codes: [Code],
  plan: Plan<R.Field>,
  first: Int,
  positions: [Int],
  new_codes: [Code],
) {
  spec keys = plan.new_order.keys

  require is_ready(records, lineup, codes, plan), positions.size == records.size
  require is_reversed(records, lineup, codes, plan, first, records.size, positions, new_codes)

  claim code.is_placed(records, keys, first, positions, new_codes)

  lineup_is_an_old_group(records, lineup, codes, plan)
  prove every at in 1..records.size {
    code.is_next(records, positions[at - 1] - first, positions[at] - first, new_codes[at], keys)
  } by {
    mirror = records.size - 1 - at
    slot_follows_the_one_before(lined_up(records, lineup), codes, plan, mirror)
    if lineup is some(sources) {
      (a, b) = (source(codes, plan.merge_end, mirror + 1), source(codes, plan.merge_end, mirror))
      rules.ties_survive_a_detour(records, sources, a, b, keys, plan.old_order.keys)
    }
  }
}
