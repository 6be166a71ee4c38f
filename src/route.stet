// Chooses how a plan's groups are sorted. A prefix of the old order needs no route, since it sorts
// nothing.

import ./backward { merge_backward, via_twin }
import ./code { Code, is_blank }
import ./cuts { job_bounds }
import ./explanation { Work }
import ./group { Group }
import ./merger { Merger }
import ./plan { Detour, Plan }
import ./ranked { is_worth_ranking, sort_by_ranks }
import ./record { Record }
import ./resort { sort_jobs }
import ./reversal { reverse_group }

// The last three are for a backward plan. It has to make just the comparisons that its twin would,
// so its route depends on how much more of the old order the twin can reuse. Their examples are all
// from (session, chamber, time).
internal type Route<F: Key + Copy> =
  // The runs just trade places, so nothing is compared.
  | reversal

  // The group is ranked if its values repeat enough, and otherwise merged.
  | forward

  // The twin merges by the same fields, as for (time descending), so it would rank the same values.
  // Only those go by way of the twin, which is much quicker than reversing the records, and ranking
  // counts the runs backward. A group that isn't ranked is merged as the twin's, and then reversed.
  | twin_is_alike(Detour<F>)

  // The twin gets its last merge keys from the old order, as for (time descending, session
  // descending). Ranking by those too would compare more than it does. So the group is ranked or
  // merged as the twin's, and then reversed.
  | twin_has_fewer_keys(Detour<F>)

  // The twin groups by its first merge keys, as for (session descending, time descending). So each
  // of its groups is sorted separately, and then the whole group is reversed. A re-sort in place
  // moves the records after each of those steps (src/in_place.stet).
  | twin_has_smaller_groups(Detour<F>)

internal fn Route.of(plan: Plan<F>) -> Route<F> {
  claim result.is_for(plan)

  if plan.is_reversal { return :reversal }

  detour = plan.detour() else return :forward
  if detour.twin.merge_start > plan.merge_start {
    :twin_has_smaller_groups(detour)
  } else if detour.twin.merge_end < plan.merge_end {
    :twin_has_fewer_keys(detour)
  } else {
    :twin_is_alike(detour)
  }
}

internal spec fn Route.is_for(self, plan: Plan<F>) -> Bool {
  match self {
    :reversal => plan.is_reversal
    :forward => not plan.is_reversal
    :twin_is_alike(detour) | :twin_has_fewer_keys(detour) =>
      detour.is_for(plan) and detour.twin.merge_start == plan.merge_start
    :twin_has_smaller_groups(detour) => detour.is_for(plan)
  }
}

// Sorts a group as src/group.stet describes.
internal inline fn sort_group<R: Record>(
  group: Group<R>,
  route: Route<R.Field>,
  edit merger: Merger,
  edit positions: [Int],
  edit new_codes: [Code],
  edit work: Work,
) -> Int {
  proved require group.can_be_sorted(), group.fits(positions, new_codes), route.is_for(group.plan)
  claim group.is_sorted_as(positions, new_codes)
  claim if group.plan.is_reversal { work == old work }

  match route {
    :reversal => reverse_group(group, none, edit positions, edit new_codes)
    :forward => rank_or_merge(group, edit merger, edit positions, edit new_codes, edit work)
    :twin_is_alike(detour) => {
      try_ranking(group, detour.twin, edit positions, edit new_codes, edit work)
        else merge_backward(group, detour, edit merger, edit positions, edit new_codes, edit work)
    }
    :twin_has_fewer_keys(detour) => {
      via_twin(group, detour, edit positions, edit new_codes, (twin, edit lineup, edit codes) => {
        rank_or_merge(twin, edit merger, edit lineup, edit codes, edit work)
      })
    }
    :twin_has_smaller_groups(detour) => {
      via_twin(group, detour, edit positions, edit new_codes, (twin, edit lineup, edit codes) => {
        sort_smaller_groups(twin, edit lineup, edit codes, edit work)
      })
    }
  }
}

inline fn rank_or_merge<R: Record>(
  group: Group<R>,
  edit merger: Merger,
  edit positions: [Int],
  edit new_codes: [Code],
  edit work: Work,
) -> Int {
  proved require group.can_be_sorted(), group.fits(positions, new_codes)
  claim group.is_sorted_as(positions, new_codes)

  try_ranking(group, group.plan, edit positions, edit new_codes, edit work)
    else merger.sort(group, edit positions, edit new_codes, edit work)
}

// Ranks the group if that looks better than merging it by `merge_plan`, and if it can.
inline fn try_ranking<R: Record>(
  group: Group<R>,
  merge_plan: Plan<R.Field>,
  edit positions: [Int],
  edit new_codes: [Code],
  edit work: Work,
) -> Int? {
  proved require group.can_be_sorted(), group.fits(positions, new_codes)
  claim if result is none { is_blank(new_codes) } else { group.is_sorted_as(positions, new_codes) }

  if not is_worth_ranking(group.codes, merge_plan, group.grain) { return none }
  sort_by_ranks(group, edit positions, edit new_codes, edit work)
}

// The explanation counts their runs and comparisons, but only the group that they make together.
inline fn sort_smaller_groups<R: Record>(
  twin: Group<R>,
  edit positions: [Int],
  edit new_codes: [Code],
  edit work: Work,
) -> Int {
  proved require resort.can_merge(twin.records, twin.codes, twin.plan)
  proved require twin.fits(positions, new_codes)
  claim code.is_placed(twin.records, twin.plan.new_order.keys, 0, positions, new_codes)

  Group { records, codes, plan, grain, .. } = twin
  bounds = job_bounds(codes, plan.merge_start, grain)

  // allow(may-not-terminate): A twin isn't backward, so it doesn't come back here.
  done = sort_jobs(records, codes, bounds, plan, grain, edit positions, edit new_codes)
  work = work.plus(Work { ..done, groups: 0, runs: 0 })
  done.runs
}
