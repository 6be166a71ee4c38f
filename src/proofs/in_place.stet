// Why records that are moved in parts, or in two steps, end in the stable order of the whole.

part of in_place

// `positions` is the new order of some whole groups, and `after` has their records in that order.
spec fn is_moved<R: Record>(
  before: [R],
  codes: [Code],
  plan: Plan<R.Field>,
  positions: [Int],
  after: [R],
  new_codes: [Code],
) -> Bool {
  is_resorted(before, codes, plan, 0, positions, new_codes)
    and after.size == before.size
    and every at, position in positions { identical(after[at], before[position]) }
}

// Each part's positions count from its own start.
spec fn joined(left: [Int], right: [Int]) -> [Int] {
  left + right.map(position => left.size + position)
}

proof fn moved_parts_join<R: Record>(
  before: [R],
  codes: [Code],
  plan: Plan<R.Field>,
  left: [Int],
  right: [Int],
  after: [R],
  new_codes: [Code],
) {
  spec cut = left.size

  require can_merge(before, codes, plan),
    cut <= before.size,
    cuts_no_group(codes, plan.merge_start, cut)
  require after.size == before.size, new_codes.size == before.size
  require is_moved(before[..cut], codes[..cut], plan, left, after[..cut], new_codes[..cut])
  require is_moved(before[cut..], codes[cut..], plan, right, after[cut..], new_codes[cut..])

  claim is_moved(before, codes, plan, joined(left, right), after, new_codes)

  sorted_parts_join(before, codes, plan, 0, joined(left, right), new_codes, left.size)
}

proof fn shuffled_parts_join<R: Record>(before: [R], after: [R], cut: Int) {
  require 0 <= cut <= min(before.size, after.size)
  require is_permutation(after[..cut], before[..cut]), is_permutation(after[cut..], before[cut..])
  claim is_permutation(after, before)
}

// Where each record was before two moves.
spec fn composed(earlier: [Int], later: [Int]) -> [Int] {
  require every position in later { 0 <= position < earlier.size }

  later.map(position => earlier[position])
}

// Moving the records into the twin's order and then reversing them carries out the plan.
proof fn steps_compose<R: Record>(
  before: [R],
  codes: [Code],
  plan: Plan<R.Field>,
  detour: Detour<R.Field>,
  lineup: [Int],
  between: [R],
  twin_codes: [Code],
  slots: [Int],
  new_codes: [Code],
) {
  require detour.is_for(plan), is_moved(before, codes, detour.twin, lineup, between, twin_codes)
  require is_resorted(between, twin_codes, detour.reversal, 0, slots, new_codes)
  claim is_resorted(before, codes, plan, 0, composed(lineup, slots), new_codes)

  (keys, twin_keys) = (plan.new_order.keys, detour.twin.new_order.keys)
  positions = composed(lineup, slots)
  prove every at in 1..before.size {
    code.is_next(before, positions[at - 1], positions[at], new_codes[at], keys)
  } by {
    rules.ties_survive_a_detour(before, lineup, slots[at - 1], slots[at], keys, twin_keys)
  }

  prove every at, position in positions {
    are_in_one_group(before[position], before[at], plan)
  } by {
    rules.directions_keep_differences(between[at], before[at], keys, twin_keys)
    rules.agreement_is_transitive(before[position], between[at], before[at], keys)
  }
}
