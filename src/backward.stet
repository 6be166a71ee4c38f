// Sorts a group by way of its plan's twin. The twin can use the old order's runs, and the new order
// is a reversal of the twin's, which compares nothing. src/route.stet says when that's done.

import ./code { Code }
import ./explanation { Work }
import ./group { Group }
import ./merger { Merger }
import ./plan { Detour }
import ./record { Record }
import ./reversal { reverse_group }
import ./rules

// Sorts a group as src/group.stet describes, and counts the twin's runs. `sort_twin` has to do the
// same for the group that it's given. The claims depend on that, so they're on the callers.
internal inline fn via_twin<R: Record>(
  group: Group<R>,
  detour: Detour<R.Field>,
  edit positions: [Int],
  edit new_codes: [Code],
  sort_twin: fn(Group<R>, edit [Int], edit [Code]) -> Int,
) -> Int {
  size = group.records.size
  var lineup = List.filled(size, 0), codes = List.filled(size, Code.duplicate())
  runs = sort_twin(twin_of(group, detour), edit lineup, edit codes)
  sorted = Group { ..group, codes, plan: detour.reversal }
  _ = reverse_group(sorted, lineup, edit positions, edit new_codes)
  runs
}

// The same, by merging. A ranked group's distinct values come this way too.
internal inline fn merge_backward<R: Record>(
  group: Group<R>,
  detour: Detour<R.Field>,
  edit merger: Merger,
  edit positions: [Int],
  edit new_codes: [Code],
  edit work: Work,
) -> Int {
  proved require group.can_be_sorted(), group.fits(positions, new_codes)
  proved require detour.is_for(group.plan), detour.twin.merge_start == group.plan.merge_start
  claim group.is_sorted_as(positions, new_codes)

  via_twin(group, detour, edit positions, edit new_codes, (twin, edit lineup, edit codes) => {
    merger.sort(twin, edit lineup, edit codes, edit work)
  })
}

// The same records with the twin's plan. Their positions count from 0, as a lineup's do.
inline fn twin_of<R: Record>(group: Group<R>, detour: Detour<R.Field>) -> Group<R> {
  proved require group.can_be_sorted(), detour.is_for(group.plan)
  claim if detour.twin.merge_start == group.plan.merge_start { result.can_be_sorted() }

  proof rules.directions_keep_groups(
    group.records, group.plan.new_order.keys, detour.twin.new_order.keys, group.plan.merge_start,
  )
  Group { ..group, first: 0, plan: detour.twin }
}
