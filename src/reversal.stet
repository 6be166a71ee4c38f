// Re-sorts a group whose merge keys are old keys that have changed direction.
//
// Its runs are the records that tie on those keys, and the old codes say where each one starts. The
// runs just trade places, last for first, so nothing has to be compared.

import ./code { Code, leading_code, turned_code }
import ./cuts { next_group }
import ./plan { Plan }
import ./record { Record }

// Does what `Group.sort` does, for a reversal, and returns how many runs there were.
internal inline fn reverse_group<R: Record>(
  records: [R],
  codes: [Code],
  plan: Plan<R.Field>,
  first: Int,
  edit positions: [Int],
  edit new_codes: [Code],
) -> Int {
  keys = plan.new_order.keys
  has_kept_keys = plan.has_kept_keys()
  var runs = 0, start = 0
  while start < records.size {
    end = next_group(codes, start + 1, plan.merge_end)
    slot = records.size - end
    for at in 0..end - start { positions[slot + at] = first + start + at }

    // Within a run, each record has the same base as it had in the old order.
    if has_kept_keys {
      for at in 1..end - start { new_codes[slot + at] = plan.kept_code(codes[start + at]) }
    }

    new_codes[slot] = if end < records.size {
      turned_code(records[start], codes[start], codes[end], keys)
    } else {
      leading_code(records[start], keys, plan.merge_start)
    }

    runs += 1
    start = end
  }

  runs
}
