// Re-sorts a group by merging its records.
//
// The old codes cut a group into runs, which are merged. Of the records that tie on the merge keys,
// only the first, their leader, comes out of the merge. The others are then placed after it in
// their old order, which is what makes the sort stable.

part proofs/merger

import ./code { Code, code_between, combined, compare, is_blank, leading_code }
import ./explanation { Work }
import ./group { Group }
import ./merge { Entry, are_leaders, are_runs, has_entry, is_run, merge_runs }
import ./order { SortKey, max_keys }
import ./plan as plans { Plan, is_new_group, is_old_group }
import ./proofs/counting { first_slot, item_at, next_slot, tally }
import ./record { Record }
import ./rules { first_difference, rises, sorts_before }
import ./trail { Trail }

// The state of one group's merge. Positions in here count from the group's first record, and the
// lists are reused for the next group.
internal type Merger {
  entries: List<Entry> = [],
  run_bounds: List<Int> = [],
  spare: List<Entry> = [],

  // For each record, an earlier one that it ties with on the merge keys, or else itself.
  leaders: List<Int> = [],

  // For each leader, first how many records it leads, and then where the next of them goes.
  slots: List<Int> = [],

  trail: Trail = Trail.new(),
}

internal fn Merger.new() -> Merger { Merger {} }

// Sorts a group as src/group.stet describes.
internal fn Merger.sort<R: Record>(
  edit self,
  group: Group<R>,
  edit positions: [Int],
  edit new_codes: [Code],
  edit work: Work,
) -> Int {
  proved require group.can_be_sorted(), group.fits(positions, new_codes)
  claim group.is_sorted_as(positions, new_codes)

  Group { records, codes, first, plan, .. } = group
  @find_runs(records, codes, plan, edit work)
  @merge(records, plan, edit work)
  spec (entries, leaders) = (@entries, @leaders)
  proof merge_gives_ranks(entries, leaders, records, deciding_keys(plan), plan.merge_start)
  @count_slots(proof_only(ranks_of(entries, leaders)))
  @place(codes, plan, first, proof_only(ranks_of(entries, leaders)), edit positions, edit new_codes)
  proof slots_are_in_order(
    records,
    codes,
    plan,
    entries,
    ranks_of(entries, leaders),
    first,
    positions,
    new_codes,
  )
  @run_bounds.size - 1
}

// The keys that an entry's code is about.
fn deciding_keys<F: Key + Copy>(plan: Plan<F>) -> [SortKey<F>] {
  plan.new_order.keys[..plan.merge_end]
}

fn Merger.find_runs<R: Record>(
  edit self,
  records: [R],
  codes: [Code],
  plan: Plan<R.Field>,
  edit work: Work,
) {
  proved require is_old_group(records, codes, plan)
  claim @has_runs(records, plan)

  keys = deciding_keys(plan)
  @entries.clear()
  @run_bounds.clear()
  @leaders.clear()
  @start_run(leading_code(records[0], keys, plan.merge_start))

  for position in 1..codes.size {
    invariant @leaders.size == position
      and is_finding(@entries, @run_bounds, @leaders, records, keys, plan.merge_start)

    spec before = self
    proof neighbors_follow_the_plan(records, codes, plan, position)
    match plan.step(codes[position]) {
      :new_group => panic("a group was cut in the wrong place")
      :tie => @follow_previous()
      :in_order(key) => @extend_run(codes[position].with_key(key))
      :unknown(key) => {
        found = compare(records[position - 1], records[position], keys, key)
        work.field_comparisons += found.fields_compared
        if not found.is_in_order {
          @start_run(leading_code(records[position], keys, plan.merge_start))
        } else if found.code == Code.duplicate() {
          @follow_previous()
        } else {
          @extend_run(found.code)
        }
      }
    }

    proof record_is_taken(before, self, records, keys, plan.merge_start)
  }

  @run_bounds.push(@entries.size)
}

inline fn Merger.start_run(edit self, code: Code) {
  @run_bounds.push(@entries.size)
  @extend_run(code)
}

inline fn Merger.extend_run(edit self, code: Code) {
  position = @leaders.size
  @entries.push(Entry { code, position })
  @leaders.push(position)
}

inline fn Merger.follow_previous(edit self) { @leaders.push(@leaders.size - 1) }

fn Merger.merge<R: Record>(edit self, records: [R], plan: Plan<R.Field>, edit work: Work) {
  proved require plan.merge_start < plan.merge_end,
    rules.is_group(records, plan.new_order.keys, plan.merge_start),
    @has_runs(records, plan)
  claim is_merged(@entries, @leaders, records, deciding_keys(plan), plan.merge_start)

  keys = deciding_keys(plan)
  merge_runs(
    edit @entries,
    edit @spare,
    @run_bounds,
    records,
    keys,
    proof_only(plan.merge_start),
    edit @leaders,
    edit work,
  )
}

// Finds where each leader's records start, as a counting sort would. A record's rank is the number
// of the entry that it ties with.
inline fn Merger.count_slots(edit self, ranks: ProofOnly<List<Int>>) {
  proved require are_ranks(ranks, @entries), leads_to_ranks(@leaders, ranks, @entries)
  claim @entries == old @entries and @leaders == ranks.map(rank => @entries[rank].position)
  claim @slots.size == ranks.size
    and every rank, entry in @entries { @slots[entry.position] == first_slot(ranks, rank) }

  // A leader that lost its place to an earlier one passes its followers on.
  @slots.clear()
  @slots.grow_to(@leaders.size, 0)
  for position in 0..@leaders.size {
    invariant every at, rank in ranks {
      @leaders[at] == if at < position { @entries[rank].position } else { (old @leaders)[at] }
    }

    invariant every rank, entry in @entries {
      @slots[entry.position] == tally(ranks, rank, position)
    }

    leader = @leaders[@leaders[position]]
    @leaders[position] = leader
    @slots[leader] += 1
  }

  var slot = 0
  for done, entry in @entries {
    invariant slot == first_slot(ranks, done)
    invariant every rank, other in @entries {
      @slots[other.position]
        == if rank < done { first_slot(ranks, rank) } else { tally(ranks, rank, ranks.size) }
    }

    slot += replace(edit @slots[entry.position], slot)
  }
}

// Writes the group's part of the output. It's only given that part, so it can't put a record
// outside its group.
fn Merger.place<F: Key + Copy>(
  edit self,
  codes: [Code],
  plan: Plan<F>,
  first: Int,
  ranks: ProofOnly<List<Int>>,
  edit positions: [Int],
  edit new_codes: [Code],
) {
  proved require are_ranks(ranks, @entries), @leaders == ranks.map(rank => @entries[rank].position)
  proved require @slots.size == ranks.size,
    every rank, entry in @entries { @slots[entry.position] == first_slot(ranks, rank) }
  proved require codes.size == ranks.size,
    positions.size == ranks.size,
    new_codes.size == ranks.size,
    is_blank(new_codes)
  claim every slot in 0..ranks.size {
    positions[slot] == first + item_at(ranks, slot)
      and new_codes[slot] == slot_code(codes, plan, old @entries, ranks, slot)
  }

  proof leaders_come_first(ranks, @entries)
  for done, entry in @entries {
    invariant every slot, new_code in new_codes {
      rank = ranks[item_at(ranks, slot)]
      new_code
        == if rank < done and slot == first_slot(ranks, rank) {
          @entries[rank].code
        } else {
          Code.duplicate()
        }
    }

    new_codes[@slots[entry.position]] = entry.code
  }

  // Followers were coded as duplicates from the start, which is right if no keys are kept.
  has_kept_keys = plan.has_kept_keys()
  @trail.clear()
  for position, leader in @leaders {
    invariant every rank, entry in @entries {
      @slots[entry.position] == next_slot(ranks, rank, position)
    }

    invariant if has_kept_keys { @trail.codes == codes[..position] }
    invariant every at in 0..ranks.size {
      if item_at(ranks, at) < position { positions[at] == first + item_at(ranks, at) }
    }

    invariant every at, new_code in new_codes {
      is_written =
        item_at(ranks, at) < position or at == first_slot(ranks, ranks[item_at(ranks, at)])
      new_code
        == if is_written { slot_code(codes, plan, @entries, ranks, at) } else { Code.duplicate() }
    }

    proof counting.item_has_slot(ranks, position)
    slot = @slots[leader]
    @slots[leader] = slot + 1
    positions[slot] = first + position
    if has_kept_keys {
      @trail.push(codes[position], position)
      if leader != position {
        proof counting.follower_has_a_tie(ranks, slot)
        new_codes[slot] = plan.kept_code(@trail.code_since(positions[slot - 1] - first))
      }
    }
  }
}
