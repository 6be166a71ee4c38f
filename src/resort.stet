// Works out a re-sort's positions and codes, and moves no record. The groups are shared among
// cores, and each is handled separately.

part proofs/resort

import parallel
import ./code { Code, is_blank, is_coded }
import ./cuts { are_jobs, cuts_no_group, job_bounds, next_group }
import ./explanation { Explanation, Work }
import ./group { Group }
import ./jobs { Cores, Grain }
import ./merger { Merger }
import ./plan { Plan }
import ./prefix { shorten, shortened }
import ./record { Record }
import ./route { Route, sort_group }
import ./rules { is_stable_order, keeps_groups, picked }

pub data Reordering<F: Key + Copy> {
  // The record that comes i-th in the new order was at positions[i] in the old one.
  positions: List<Int>,

  // The fresh codes, in the new order.
  codes: List<Code>,

  explanation: Explanation<F>,
}

internal inline fn preview<R: Record>(
  records: [R],
  codes: [Code],
  take plan: Plan<R.Field>,
  grain: Grain = Grain {},
) -> Reordering<R.Field> {
  require codes.size == records.size
  proved require is_coded(records, codes, plan.old_order.keys)
  claim is_right(records, old plan, result.positions, result.codes)
  claim result.positions.size == records.size and result.codes.size == records.size
  claim if (old plan).merge_keys().is_empty() { is_unmoved(result.positions) }
  claim result.explanation.plan == old plan
  claim if (old plan).is_reversal { result.explanation.work.has_no_comparisons() }

  var new_codes = List.filled(records.size, Code.duplicate())
  if plan.merge_keys().is_empty() {
    work = shorten(edit new_codes, codes, plan.merge_start, grain)
    unmoved = parallel.filled_by(codes.size, position => position)
    proof prefix_is_resorted(records, codes, plan, unmoved, new_codes)
    proof whole_is_right(records, codes, plan, unmoved, new_codes)
    return Reordering {
      positions: unmoved,
      codes: new_codes,
      explanation: Explanation { plan, work },
    }
  }

  var positions = List.filled(records.size, 0)
  bounds = job_bounds(codes, plan.merge_start, grain)
  work = sort_jobs(records, codes, bounds, plan, grain, edit positions, edit new_codes)
  Reordering { positions, codes: new_codes, explanation: Explanation { plan, work } }
}

internal spec fn is_right<R: Record>(
  records: [R],
  plan: Plan<R.Field>,
  positions: [Int],
  new_codes: [Code],
) -> Bool {
  is_stable_order(positions, records, plan.new_order.keys)
    and keeps_groups(picked(records, positions), records, plan.group_keys())
    and is_coded(picked(records, positions), new_codes, plan.new_order.keys)
}

pub spec fn is_unmoved(positions: [Int]) -> Bool {
  every at, position in positions { position == at }
}

// Writes the new order of some jobs. All four lists begin at bounds[0].
internal fn sort_jobs<R: Record>(
  records: [R],
  codes: [Code],
  bounds: [Int],
  plan: Plan<R.Field>,
  grain: Grain,
  edit positions: [Int],
  edit new_codes: [Code],
) -> Work {
  require bounds.size >= 2
  proved require can_merge(records, codes, plan), are_jobs(bounds, codes, plan.merge_start)
  proved require positions.size == records.size, new_codes.size == records.size, is_blank(new_codes)
  claim is_resorted(records, codes, plan, bounds[0], positions, new_codes)
  claim if plan.is_reversal { result.has_no_comparisons() }

  first = bounds[0]
  if bounds.size == 2 {
    return sort_groups(records, codes, plan, grain, first, edit positions, edit new_codes)
  }

  (left, right) = Cores<R>.in_halves(
    edit positions,
    edit new_codes,
    bounds,
    (job, end_job, edit half_positions, edit half_codes) => {
      (start, end) = (bounds[job] - first, bounds[end_job] - first)

      // allow(may-not-terminate): Each level halves the jobs.
      sort_jobs(
        records[start..end],
        codes[start..end],
        bounds[job..=end_job],
        plan,
        grain,
        edit half_positions,
        edit half_codes,
      )
    },
  )

  proof sorted_parts_join(
    records,
    codes,
    plan,
    first,
    positions,
    new_codes,
    bounds[bounds.size / 2] - first,
  )
  left.plus(right)
}

// Writes the new order of some whole groups, which begin at position `first`. `new_codes` have to
// start as duplicates.
internal inline fn sort_groups<R: Record>(
  records: [R],
  codes: [Code],
  plan: Plan<R.Field>,
  grain: Grain,
  first: Int,
  edit positions: [Int],
  edit new_codes: [Code],
) -> Work {
  proved require can_merge(records, codes, plan)
  proved require positions.size == records.size, new_codes.size == records.size, is_blank(new_codes)
  claim is_resorted(records, codes, plan, first, positions, new_codes)
  claim if plan.is_reversal { result.has_no_comparisons() }

  route = Route.of(plan)
  var merger = Merger.new(), work = Work {}, start = 0
  while start < records.size {
    invariant 0 <= start <= records.size
      and cuts_no_group(codes, plan.merge_start, start)
      and is_blank(new_codes[start..])
    invariant is_resorted(
      records[..start],
      codes[..start],
      plan,
      first,
      positions[..start],
      new_codes[..start],
    )

    end = next_group(codes, start + 1, plan.merge_start)
    group = Group {
      records: records[start..end],
      codes: codes[start..end],
      first: first + start,
      plan,
      grain,
    }

    proof codes_show_one_group(group.records, group.codes, plan)
    edit group_positions = positions[start..end]
    edit group_codes = new_codes[start..end]
    runs = sort_group(group, route, edit merger, edit group_positions, edit group_codes, edit work)

    // All of a group's records differ from the group before in the same way.
    if plan.merge_start > 0 { new_codes[start] = codes[start] }
    proof sorted_parts_join(
      records[..end],
      codes[..end],
      plan,
      first,
      positions[..end],
      new_codes[..end],
      start,
    )
    work.groups += 1
    work.runs += runs
    start = end
  }

  work
}
