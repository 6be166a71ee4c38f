// Re-sorts one group.
//
// The old codes cut a group into runs, which are merged. Of the records that tie on the merge keys,
// only the first, their leader, comes out of the merge. The others are then placed after it in
// their old order, which is what makes the sort stable.

part proofs/group

import ./code { Code, code_between, combined, compare, first_code, is_blank, leading_code }
import ./counting { first_slot, item_at, next_slot, tally }
import ./explanation { Work }
import ./merge { Entry, are_leaders, are_runs, has_entry, is_run, merge_runs }
import ./order { SortKey, max_keys }
import ./plan as plans { Plan, is_new_group, is_old_group }
import ./record { Record }
import ./rules { first_difference, rises, sorts_before }
import ./trail { Trail }

// The group that's being worked on. Positions in here count from its first record, and its lists
// are reused for the next group.
internal type Group {
  entries: List<Entry> = [],
  run_bounds: List<Int> = [],
  spare: List<Entry> = [],

  // For each record, an earlier one that it ties with on the merge keys, or else itself.
  leaders: List<Int> = [],

  // For each leader, first how many records it leads, and then where the next of them goes.
  slots: List<Int> = [],

  trail: Trail = Trail.new(),
}

internal fn Group.new() -> Group { Group {} }

// Writes the new order of one group, which begins at position `start`. `new_codes` have to start as
// duplicates.
internal fn Group.sort<R: Record>(
  edit self,
  records: [R],
  codes: [Code],
  plan: Plan<R.Field>,
  start: Int,
  edit positions: [Int],
  edit new_codes: [Code],
  edit work: Work,
) {
  proved require is_old_group(records, codes, plan)

  @find_runs(records, codes, plan, edit work)
  @merge(records, plan, edit work)
  @place(codes, plan, start, edit positions, edit new_codes)
}

// The keys that an entry's code is about.
fn deciding_keys<F: Key + Copy>(plan: Plan<F>) -> [SortKey<F>] {
  plan.new_order.keys[..plan.merge_end]
}

fn Group.find_runs<R: Record>(
  edit self,
  records: [R],
  codes: [Code],
  plan: Plan<R.Field>,
  edit work: Work,
) {
  proved require is_old_group(records, codes, plan)
  claim @has_runs(records, plan)

  keys = deciding_keys(plan)
  @entries.clear()
  @run_bounds.clear()
  @leaders.clear()
  @start_run(leading_code(records[0], keys, plan.merge_start))

  proof rules.ties_with_itself(records[0], keys)
  prove has_entry(@entries, 0, 1, @entries[0].position)
  for position in 1..codes.size {
    invariant @leaders.size == position
      and is_finding(@entries, @run_bounds, @leaders, records, keys, plan.merge_start)

    spec before = self
    proof neighbors_follow_the_plan(records, codes, plan, position)
    match plan.step(codes[position]) {
      :new_group => panic("a group was cut in the wrong place")
      :tie => @follow_previous()
      :in_order(key) => @extend_run(codes[position].with_key(key))
      :unknown(key) => {
        found = compare(records[position - 1], records[position], keys, key)
        work.field_comparisons += found.fields_compared
        if not found.is_in_order {
          @start_run(leading_code(records[position], keys, plan.merge_start))
        } else if found.code == Code.duplicate() {
          @follow_previous()
        } else {
          @extend_run(found.code)
        }
      }
    }

    proof record_is_taken(before, self, records, keys, plan.merge_start)
  }

  work.runs += @run_bounds.size
  @run_bounds.push(@entries.size)
}

inline fn Group.start_run(edit self, code: Code) {
  @run_bounds.push(@entries.size)
  @extend_run(code)
}

inline fn Group.extend_run(edit self, code: Code) {
  position = @leaders.size
  @entries.push(Entry { code, position })
  @leaders.push(position)
}

inline fn Group.follow_previous(edit self) { @leaders.push(@leaders.size - 1) }

fn Group.merge<R: Record>(edit self, records: [R], plan: Plan<R.Field>, edit work: Work) {
  proved require plan.merge_start < plan.merge_end,
    rules.is_group(records, plan.new_order.keys, plan.merge_start),
    @has_runs(records, plan)
  claim is_merged(@entries, @leaders, records, deciding_keys(plan), plan.merge_start)

  proof group_has_deciding_keys(records, plan)
  keys = deciding_keys(plan)
  merge_runs(
    edit @entries,
    edit @spare,
    @run_bounds,
    records,
    keys,
    proof_only(plan.merge_start),
    edit @leaders,
    edit work,
  )
}

// Writes the group's part of the output, as a counting sort would. It's only given that part, so it
// can't put a record outside its group.
fn Group.place<F: Key + Copy>(
  edit self,
  codes: [Code],
  plan: Plan<F>,
  start: Int,
  edit positions: [Int],
  edit new_codes: [Code],
) {
  // A leader that lost its place to an earlier one passes its followers on.
  @slots.clear()
  @slots.grow_to(codes.size, 0)
  for position in 0..codes.size {
    leader = @leaders[@leaders[position]]
    @leaders[position] = leader
    @slots[leader] += 1
  }

  var next_slot = 0
  for entry in @entries {
    new_codes[next_slot] = entry.code
    next_slot += replace(edit @slots[entry.position], next_slot)
  }

  // Followers were coded as duplicates from the start, which is right if no keys are kept.
  has_kept_keys = plan.has_kept_keys()
  @trail.clear()
  for position, leader in @leaders {
    slot = @slots[leader]
    @slots[leader] = slot + 1
    positions[slot] = start + position
    if has_kept_keys {
      @trail.push(codes[position], position)
      if leader != position {
        new_codes[slot] = plan.kept_code(@trail.code_since(positions[slot - 1] - start))
      }
    }
  }
}
