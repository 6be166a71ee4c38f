// Carries out a backward plan. Its twin can use the old order's groups and runs, and the new order
// is a reversal of the twin's, which compares nothing.

part of resort

// Does what `Merger.sort` does.
inline fn sort_backward<R: Record>(
  records: [R],
  codes: [Code],
  plan: Plan<R.Field>,
  detour: Detour<R.Field>,
  grain: Grain,
  first: Int,
  edit merger: Merger,
  edit positions: [Int],
  edit new_codes: [Code],
  edit work: Work,
) {
  proved require is_old_group(records, codes, plan), detour.is_for(plan), is_blank(new_codes)
  proved require positions.size == records.size, new_codes.size == records.size
  claim is_new_group(records, plan, first, positions, new_codes)

  twin = detour.twin
  proof rules.directions_keep_groups(
    records, plan.new_order.keys, twin.new_order.keys, plan.merge_start,
  )

  // Ranking only has to reverse the distinct values, unless the twin merges by fewer keys.
  is_alike = twin.merge_keys().size == plan.merge_keys().size
  is_ranked = is_alike
    and is_worth_ranking(codes, twin, grain)
    and sort_by_ranks(records, codes, plan, grain, first, edit positions, edit new_codes, edit work)
  if is_ranked { return }

  var lineup = List.filled(records.size, 0)
  var twin_codes = List.filled(records.size, Code.duplicate())
  if detour.splits_groups() {
    bounds = job_bounds(codes, twin.merge_start, grain)

    // allow(may-not-terminate): A twin isn't backward, so it doesn't come back here.
    done = sort_jobs(records, codes, bounds, twin, grain, edit lineup, edit twin_codes)
    work = work.plus(Work { ..done, groups: 0 })
  } else if is_alike {
    merger.sort(records, codes, twin, 0, edit lineup, edit twin_codes, edit work)
  } else {
    rank_or_merge(
      records,
      codes,
      twin,
      grain,
      0,
      edit merger,
      edit lineup,
      edit twin_codes,
      edit work,
    )
  }

  _ = reverse_group(
    records,
    lineup,
    twin_codes,
    detour.reversal,
    grain,
    first,
    edit positions,
    edit new_codes,
  )
}
