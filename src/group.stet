// What every way of sorting a group has in common.
//
// Each takes a Group, writes its new `positions` and `new_codes`, and returns how many runs it had.
// If it compares anything, it counts that in a Work.

import ./code { Code, is_blank }
import ./jobs { Grain }
import ./plan { Plan, is_new_group, is_old_group }
import ./record { Record }

// Records that agree on the plan's group keys, with their old codes.
internal data Group<R: Record> {
  records: [R],
  codes: [Code],

  // The position of records[0], from which the new positions count.
  first: Int,

  plan: read Plan<R.Field>,
  grain: Grain,
}

// The new codes have to start as duplicates, so that those of ties needn't be written.
internal spec fn Group.fits(self, positions: [Int], new_codes: [Code]) -> Bool {
  positions.size == @records.size and new_codes.size == @records.size and is_blank(new_codes)
}

internal spec fn Group.can_be_sorted(self) -> Bool { is_old_group(@records, @codes, @plan) }

internal spec fn Group.is_sorted_as(self, positions: [Int], new_codes: [Code]) -> Bool {
  is_new_group(@records, @plan, @first, positions, new_codes)
}
