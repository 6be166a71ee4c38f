// Carries out a plan, one group at a time.
//
// The old codes cut a group into runs, which are merged. Of the records that tie on the merge keys,
// only the first, their leader, comes out of the merge. The others are then placed after it in
// their old order, which is what makes the sort stable.

import ./code { Code, compare, leading_code }
import ./explanation { Explanation, Work }
import ./merge { Entry, merge_runs }
import ./order { SortKey }
import ./plan { Plan }
import ./record { Record }
import ./trail { Trail }

pub data Reordering<F: Key + Copy> {
  // The record that comes i-th in the new order was at positions[i] in the old one.
  positions: List<Int>,

  // The fresh codes, in the new order.
  codes: List<Code>,

  explanation: Explanation<F>,
}

// The records have to be in the plan's old order, and `codes` have to be theirs.
pub fn run<R: Record>(
  records: [R],
  codes: [Code],
  take plan: Plan<R.Field>,
) -> Reordering<R.Field> {
  require codes.size == records.size
  tested claim result.positions.size == records.size and result.codes.size == records.size
  tested claim if (old plan).merge_keys().is_empty() { is_unmoved(result.positions) }

  if plan.merge_keys().is_empty() { return shorten(codes, plan) }

  var positions = List.filled(records.size, 0)
  var new_codes = List.filled(records.size, Code.duplicate())
  var group = Group {}, work = Work {}, start = 0
  while start < records.size {
    end = start + group.find_runs(records[start..], codes[start..], plan, edit work)
    group.merge(records[start..end], plan, edit work)
    group.place(
      codes[start..end],
      plan,
      start,
      edit positions[start..end],
      edit new_codes[start..end],
    )
    start = end
  }

  Reordering { positions, codes: new_codes, explanation: Explanation { plan, work } }
}

pub spec fn is_unmoved(positions: [Int]) -> Bool {
  every at, position in positions { position == at }
}

// For a prefix of the old order, all that changes is that some records become duplicates.
fn shorten<F: Key + Copy>(codes: [Code], take plan: Plan<F>) -> Reordering<F> {
  key_count = plan.new_order.keys.size
  new_codes = codes.map(code => if code.key() < key_count { code } else { Code.duplicate() })
  groups = if codes.is_empty() { 0 } else { 1 + codes[1..].count(code => code.key() < key_count) }
  Reordering {
    positions: List.filled_by(codes.size, position => position),
    codes: new_codes,
    explanation: Explanation { plan, work: Work { groups, runs: groups } },
  }
}

// The group that's being worked on. Positions in here count from its first record, and its lists
// are reused for the next group.
type Group {
  entries: List<Entry> = [],
  run_bounds: List<Int> = [],
  spare: List<Entry> = [],

  // For each record, an earlier one that it ties with on the merge keys, or else itself.
  leaders: List<Int> = [],

  // For each leader, first how many records it leads, and then where the next of them goes.
  slots: List<Int> = [],

  trail: Trail = Trail.new(),
}

// The keys that an entry's code is about.
fn deciding_keys<F: Key + Copy>(plan: Plan<F>) -> [SortKey<F>] {
  plan.new_order.keys[..plan.merge_end]
}

// Reads the group that `records` start with, and returns its size.
fn Group.find_runs<R: Record>(
  edit self,
  records: [R],
  codes: [Code],
  plan: Plan<R.Field>,
  edit work: Work,
) -> Int {
  keys = deciding_keys(plan)
  @entries.clear()
  @run_bounds.clear()
  @leaders.clear()
  @start_run(leading_code(records[0], keys, plan.merge_start))

  for position in 1..codes.size {
    match plan.step(codes[position]) {
      :new_group => break
      :tie => @follow_previous()
      :in_order(key) => @extend_run(codes[position].with_key(key))
      :unknown(key) => {
        found = compare(records[position - 1], records[position], keys, key)
        work.field_comparisons += found.fields_compared
        if not found.is_in_order {
          @start_run(leading_code(records[position], keys, plan.merge_start))
        } else if found.code == Code.duplicate() {
          @follow_previous()
        } else {
          @extend_run(found.code)
        }
      }
    }
  }

  work.groups += 1
  work.runs += @run_bounds.size
  @run_bounds.push(@entries.size)
  @leaders.size
}

inline fn Group.start_run(edit self, code: Code) {
  @run_bounds.push(@entries.size)
  @extend_run(code)
}

inline fn Group.extend_run(edit self, code: Code) {
  position = @leaders.size
  @entries.push(Entry { code, position })
  @leaders.push(position)
}

inline fn Group.follow_previous(edit self) { @leaders.push(@leaders.size - 1) }

fn Group.merge<R: Record>(edit self, records: [R], plan: Plan<R.Field>, edit work: Work) {
  keys = deciding_keys(plan)
  merge_runs(edit @entries, edit @spare, @run_bounds, records, keys, edit @leaders, edit work)
}

// Writes the group's part of the output, as a counting sort would. It's only given that part, so it
// can't put a record outside its group.
fn Group.place<F: Key + Copy>(
  edit self,
  codes: [Code],
  plan: Plan<F>,
  start: Int,
  edit positions: [Int],
  edit new_codes: [Code],
) {
  // A leader that lost its place to an earlier one passes its followers on.
  @slots.clear()
  @slots.grow_to(codes.size, 0)
  for position in 0..codes.size {
    leader = @leaders[@leaders[position]]
    @leaders[position] = leader
    @slots[leader] += 1
  }

  var next_slot = 0
  for entry in @entries {
    new_codes[next_slot] = entry.code
    next_slot += replace(edit @slots[entry.position], next_slot)
  }

  // All of a group's records differ from the group before in the same way.
  if plan.merge_start > 0 { new_codes[0] = codes[0] }

  // Followers were coded as duplicates from the start, which is right if no keys are kept.
  has_kept_keys = plan.has_kept_keys()
  @trail.clear()
  for position, leader in @leaders {
    slot = @slots[leader]
    @slots[leader] = slot + 1
    positions[slot] = start + position
    if has_kept_keys {
      @trail.push(codes[position], start + position)
      if leader != position {
        new_codes[slot] = plan.kept_code(@trail.code_since(positions[slot - 1]))
      }
    }
  }
}
