// Re-sorts by moving the records and replacing their codes. It works out the new order of a few
// groups at a time, so it only needs room for those.

part proofs/in_place

import ./code { Code, is_coded }
import ./cuts { are_jobs, cuts_no_group, job_bounds, next_group }
import ./explanation { Explanation, Work }
import ./jobs { Cores, Grain }
import ./permute { permute }
import ./plan { Detour, Plan }
import ./prefix { shorten }
import ./record { Record }
import ./resort {
  are_in_one_group, can_merge, is_resorted, prefix_is_resorted, sort_groups, sorted_parts_join,
  whole_is_right,
}
import ./route { Route }
import ./rules { is_stable_order, keeps_groups, picked }

internal inline fn run<R: Record>(
  edit records: [R],
  edit codes: [Code],
  take plan: Plan<R.Field>,
  grain: Grain = Grain {},
) -> Explanation<R.Field> {
  require codes.size == records.size
  proved require is_coded(records, codes, plan.old_order.keys)
  claim is_permutation(records, old records)
  claim if (old plan).merge_keys().is_empty() { identical(records, old records) }
  claim any positions: List<Int> {
    is_stable_order(positions, old records, (old plan).new_order.keys)
      and identical(records, picked(old records, positions))
  }

  claim keeps_groups(records, old records, (old plan).group_keys())
  claim is_coded(records, codes, (old plan).new_order.keys)
  claim result.plan == old plan
  claim if (old plan).is_reversal { result.work.has_no_comparisons() }

  moved = if plan.merge_keys().is_empty() {
    work = shorten(edit codes, none, plan.merge_start, grain)
    proof prefix_is_resorted(records, old codes, plan, range_list(0, records.size), codes)
    Moved { work, positions: proof_only(range_list(0, records.size)) }
  } else if Route.of(plan) is :twin_has_smaller_groups(detour) {
    move_twice(edit records, edit codes, proof_only(plan), detour, grain)
  } else {
    move_all(edit records, edit codes, plan, grain)
  }

  proof whole_is_right(old records, old codes, plan, moved.positions, codes)
  prove identical(records, picked(old records, moved.positions))
  Explanation { plan, work: moved.work }
}

// The proofs need to know where each record came from, which the code has no room to keep.
data Moved { work: Work, positions: ProofOnly<List<Int>> }

// Moves the records into the twin's order, and then reverses them. Where the twin has smaller
// groups, that's much quicker than moving each record straight to its place in a large one.
inline fn move_twice<R: Record>(
  edit records: [R],
  edit codes: [Code],
  plan: ProofOnly<Plan<R.Field>>,
  detour: Detour<R.Field>,
  grain: Grain,
) -> Moved {
  proved require can_merge(records, codes, plan), detour.is_for(plan)
  claim is_permutation(records, old records)
  claim is_moved(old records, old codes, plan, result.positions, records, codes)

  sorted = move_all(edit records, edit codes, detour.twin, grain)
  spec (between, twin_codes) = (records, codes)
  reversed = move_all(edit records, edit codes, detour.reversal, grain)
  proof steps_compose(
    old records,
    old codes,
    plan,
    detour,
    sorted.positions,
    between,
    twin_codes,
    reversed.positions,
    codes,
  )
  Moved {
    work: Work { ..sorted.work, groups: reversed.work.groups },
    positions: proof_only(composed(sorted.positions, reversed.positions)),
  }
}

inline fn move_all<R: Record>(
  edit records: [R],
  edit codes: [Code],
  plan: Plan<R.Field>,
  grain: Grain,
) -> Moved {
  proved require can_merge(records, codes, plan)
  claim is_permutation(records, old records)
  claim is_moved(old records, old codes, plan, result.positions, records, codes)
  claim if plan.is_reversal { result.work.has_no_comparisons() }

  bounds = job_bounds(codes, plan.merge_start, grain)
  move_jobs(edit records, edit codes, bounds, plan, grain)
}

// The records begin at bounds[0].
fn move_jobs<R: Record>(
  edit records: [R],
  edit codes: [Code],
  bounds: [Int],
  plan: Plan<R.Field>,
  grain: Grain,
) -> Moved {
  require bounds.size >= 2
  proved require can_merge(records, codes, plan), are_jobs(bounds, codes, plan.merge_start)
  claim is_permutation(records, old records)
  claim is_moved(old records, old codes, plan, result.positions, records, codes)
  claim if plan.is_reversal { result.work.has_no_comparisons() }

  if bounds.size == 2 { return move_groups(edit records, edit codes, plan, grain) }

  (left, right) = Cores<R>.in_halves(
    edit records,
    edit codes,
    bounds,
    (job, end, edit half_records, edit half_codes) => {
      // allow(may-not-terminate): Each level halves the jobs.
      move_jobs(edit half_records, edit half_codes, bounds[job..=end], plan, grain)
    },
  )

  proof moved_parts_join(
    old records,
    old codes,
    plan,
    left.positions,
    right.positions,
    records,
    codes,
  )
  proof shuffled_parts_join(old records, records, bounds[bounds.size / 2] - bounds[0])
  Moved {
    work: left.work.plus(right.work),
    positions: proof_only(joined(left.positions, right.positions)),
  }
}

inline fn move_groups<R: Record>(
  edit records: [R],
  edit codes: [Code],
  plan: Plan<R.Field>,
  grain: Grain,
) -> Moved {
  proved require can_merge(records, codes, plan)
  claim is_permutation(records, old records)
  claim is_moved(old records, old codes, plan, result.positions, records, codes)
  claim if plan.is_reversal { result.work.has_no_comparisons() }

  var work = Work {}, start = 0, old_codes = List<Code>(), positions = List<Int>()
  spec var so_far: List<Int> = []
  while start < records.size {
    invariant 0 <= start <= records.size and cuts_no_group(old codes, plan.merge_start, start)
    invariant identical(records[start..], (old records)[start..])
      and codes[start..] == (old codes)[start..]
    invariant is_moved(
      (old records)[..start],
      (old codes)[..start],
      plan,
      so_far,
      records[..start],
      codes[..start],
    )

    end = next_group(codes, start + grain.move, plan.merge_start)
    done = move_together(
      edit records[start..end],
      edit codes[start..end],
      plan,
      grain,
      edit old_codes,
      edit positions,
    )
    proof moved_parts_join(
      (old records)[..end],
      (old codes)[..end],
      plan,
      so_far,
      done.positions,
      records[..end],
      codes[..end],
    )
    spec so_far = joined(so_far, done.positions)
    work = work.plus(done.work)
    start = end
  }

  Moved { work, positions: proof_only(so_far) }
}

// Moves a large group, or a few small ones. `old_codes` and `positions` are scratch space.
inline fn move_together<R: Record>(
  edit records: [R],
  edit codes: [Code],
  plan: Plan<R.Field>,
  grain: Grain,
  edit old_codes: List<Code>,
  edit positions: List<Int>,
) -> Moved {
  proved require can_merge(records, codes, plan)
  claim is_permutation(records, old records)
  claim is_moved(old records, old codes, plan, result.positions, records, codes)
  claim if plan.is_reversal { result.work.has_no_comparisons() }

  old_codes.clear()
  old_codes.extend(codes)
  codes.fill(Code.duplicate())
  positions.grow_to(records.size, 0)

  edit order = positions[..records.size]
  work = sort_groups(records, old_codes, plan, grain, 0, edit order, edit codes)
  moved = Moved { work, positions: proof_only(order) }
  proof rules.stable_order_is_complete(order, records, plan.new_order.keys, 0)
  permute(edit records, edit order)
  moved
}
