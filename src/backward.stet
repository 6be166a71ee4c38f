// Carries out a backward plan. Its twin can use the old order's groups and runs, and the new order
// is a reversal of the twin's, which compares nothing.

part of resort

inline fn sort_backward<R: Record>(
  group: Group<R>,
  detour: Detour<R.Field>,
  edit merger: Merger,
  edit positions: [Int],
  edit new_codes: [Code],
  edit work: Work,
) -> Int {
  proved require group.can_be_sorted(), group.fits(positions, new_codes)
  claim group.is_sorted_as(positions, new_codes)

  Group { records, codes, plan, grain, .. } = group
  twin = Group { ..group, first: 0, plan: detour.twin }
  proof rules.directions_keep_groups(
    records, plan.new_order.keys, twin.plan.new_order.keys, plan.merge_start,
  )

  // Ranking only has to reverse the distinct values, unless the twin merges by fewer keys.
  is_alike = twin.plan.merge_keys().size == plan.merge_keys().size
  if is_alike
      and is_worth_ranking(codes, twin.plan, grain)
      and sort_by_ranks(group, edit positions, edit new_codes, edit work) is some(runs) {
    return runs
  }

  var lineup = List.filled(records.size, 0)
  var twin_codes = List.filled(records.size, Code.duplicate())
  runs = if detour.splits_groups() {
    bounds = job_bounds(codes, twin.plan.merge_start, grain)

    // allow(may-not-terminate): A twin isn't backward, so it doesn't come back here.
    done = sort_jobs(records, codes, bounds, twin.plan, grain, edit lineup, edit twin_codes)
    work = work.plus(Work { ..done, groups: 0, runs: 0 })
    done.runs
  } else if is_alike {
    merger.sort(twin, edit lineup, edit twin_codes, edit work)
  } else {
    rank_or_merge(twin, edit merger, edit lineup, edit twin_codes, edit work)
  }

  sorted = Group { ..group, codes: twin_codes, plan: detour.reversal }
  _ = reverse_group(sorted, lineup, edit positions, edit new_codes)
  runs
}
