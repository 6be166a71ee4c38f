// What a merge is given, and what it keeps true.

part of merge

// The entries from `start` to `end` rise, and all but the first have the one before as their base.
internal spec fn is_rising<R: Record>(
  entries: [Entry],
  start: Int,
  end: Int,
  records: [R],
  keys: [SortKey<R.Field>],
) -> Bool {
  0 <= start <= end <= entries.size
    and (every at in start..end { 0 <= entries[at].position < records.size })
    and every at in start + 1..end {
      follows(entries[at - 1].position, entries[at], records, keys)
    }
}

internal spec fn follows<R: Record>(
  base: Int,
  entry: Entry,
  records: [R],
  keys: [SortKey<R.Field>],
) -> Bool {
  0 <= base < records.size
    and 0 <= entry.position < records.size
    and sorts_before(records[base], records[entry.position], keys)
    and entry.code == code_between(records[base], records[entry.position], keys)
}

internal spec fn leads<R: Record>(
  entry: Entry,
  records: [R],
  keys: [SortKey<R.Field>],
  first_key: Int,
) -> Bool {
  0 <= entry.position < records.size
    and entry.code == first_code(records[entry.position], keys, first_key)
}

internal spec fn is_run<R: Record>(
  entries: [Entry],
  start: Int,
  end: Int,
  records: [R],
  keys: [SortKey<R.Field>],
  first_key: Int,
) -> Bool {
  is_rising(entries, start, end, records, keys)
    and start < end
    and leads(entries[start], records, keys, first_key)
}

// Runs that lie end to end, in the order of their records.
internal spec fn are_runs<R: Record>(
  entries: [Entry],
  bounds: [Int],
  records: [R],
  keys: [SortKey<R.Field>],
  first_key: Int,
) -> Bool {
  bounds.size >= 2
    and rises(bounds)
    and (every bound in bounds { 0 <= bound <= entries.size })
    and (every run in 1..bounds.size {
      is_run(entries, bounds[run - 1], bounds[run], records, keys, first_key)
    })
    and every later in bounds[0]..bounds[bounds.size - 1] {
      every at in bounds[0]..later { entries[at].position < entries[later].position }
    }
}

internal spec fn has_entry(entries: [Entry], start: Int, end: Int, position: Int) -> Bool {
  any at in start..end { 0 <= at < entries.size and entries[at].position == position }
}

// Each record's leader ties with it, and doesn't come after it.
internal spec fn are_leaders<R: Record>(
  leaders: [Int],
  records: [R],
  keys: [SortKey<R.Field>],
) -> Bool {
  leaders.size <= records.size and every at, leader in leaders {
    0 <= leader <= at and first_difference(records[leader], records[at], keys) == keys.size
  }
}

// A head's base is the entry that was last written, if there is one.
spec fn is_head<R: Record>(
  head: Entry,
  target: [Entry],
  start: Int,
  done: Int,
  records: [R],
  keys: [SortKey<R.Field>],
  first_key: Int,
) -> Bool {
  if done == start {
    leads(head, records, keys, first_key)
  } else {
    0 < done <= target.size and follows(target[done - 1].position, head, records, keys)
  }
}

proof fn heads_are_rivals<R: Record>(
  a: Entry,
  b: Entry,
  target: [Entry],
  start: Int,
  done: Int,
  records: [R],
  keys: [SortKey<R.Field>],
  first_key: Int,
) {
  require 0 <= first_key < keys.size <= max_keys, is_group(records, keys, first_key)
  require is_head(a, target, start, done, records, keys, first_key)
  require is_head(b, target, start, done, records, keys, first_key)
  claim code.are_rivals(records[a.position], a.code, records[b.position], b.code, keys)

  if done == start {
    code.first_codes_make_rivals(records[a.position], records[b.position], keys, first_key)
  } else {
    code.one_base_makes_rivals(
      records[target[done - 1].position],
      records[a.position],
      records[b.position],
      keys,
    )
  }
}

// A record can take over as the base from one that it ties with.
internal proof fn tie_is_as_good<R: Record>(
  tie: Int,
  base: Int,
  entry: Entry,
  records: [R],
  keys: [SortKey<R.Field>],
) {
  require keys.size <= max_keys, 0 <= tie < records.size, follows(base, entry, records, keys)
  require first_difference(records[tie], records[base], keys) == keys.size
  claim follows(tie, entry, records, keys)
}

internal proof fn run_rises<R: Record>(
  entries: [Entry],
  start: Int,
  end: Int,
  at: Int,
  later: Int,
  records: [R],
  keys: [SortKey<R.Field>],
) {
  require is_rising(entries, start, end, records, keys), start <= at < later < end
  decreases later
  claim sorts_before(records[entries[at].position], records[entries[later].position], keys)
  claim entries[at].position != entries[later].position

  a = records[entries[at].position]
  b = records[entries[later - 1].position]
  c = records[entries[later].position]
  if at < later - 1 {
    run_rises(entries, start, end, at, later - 1, records, keys)
    rules.order_is_total(b, c, keys)
    rules.order_is_transitive(a, b, c, keys)
  }
}

internal proof fn run_has_no_repeats<R: Record>(
  entries: [Entry],
  start: Int,
  end: Int,
  records: [R],
  keys: [SortKey<R.Field>],
) {
  require is_rising(entries, start, end, records, keys)
  claim every later in start..end {
    every at in start..later { entries[at].position != entries[later].position }
  } by {
    run_rises(entries, start, end, at, later, records, keys)
  }
}

spec fn is_same_outside(entries: [Entry], before: [Entry], start: Int, end: Int) -> Bool {
  entries.size == before.size
    and every at in 0..entries.size { start <= at < end or entries[at] == before[at] }
}

// The left run's entries and records come before the right one's, and all are their own leaders.
spec fn are_apart(entries: [Entry], left: (Int, Int), right: (Int, Int), leaders: [Int]) -> Bool {
  0 <= left.0 <= left.1 <= right.0 <= right.1 <= entries.size
    and (every at in left.0..right.1 {
      left.1 <= at < right.0 or leaders.get(entries[at].position) == entries[at].position
    })
    and every at in left.0..left.1 {
      every later in right.0..right.1 { entries[at].position < entries[later].position }
    }
}

// Up to `end`, the target has those entries of two runs that still lead, and no other record's
// leader has changed.
spec fn has_leaders_of(
  target: [Entry],
  end: Int,
  source: [Entry],
  left: (Int, Int),
  right: (Int, Int),
  leaders: [Int],
  old_leaders: [Int],
) -> Bool {
  leaders.size == old_leaders.size and every at, leader in leaders {
    was_entry = has_entry(source, left.0, left.1, at) or has_entry(source, right.0, right.1, at)
    has_entry(target, left.0, end, at) == (was_entry and leader == at)
      and (was_entry or leader == old_leaders[at])
  }
}

// The source's entries from `from` to `end` have been copied to `done`.
proof fn entries_are_added(
  entries: [Entry],
  before: [Entry],
  start: Int,
  done: Int,
  source: [Entry],
  from: Int,
  end: Int,
  count: Int,
) {
  spec last = done + end - from

  require 0 <= start <= done <= last <= entries.size, 0 <= from <= end <= source.size
  require is_same_outside(entries, before, done, last), entries[done..last] == source[from..end]

  claim every position in 0..count {
    has_entry(entries, start, last, position)
      == (has_entry(before, start, done, position) or has_entry(source, from, end, position))
  }
}
