import random
import ./code { encode }
import ./model { number_rows, numbers }
import ./order { Order }
import ./resort

// The counts can't show a comparison that was left uncounted. So this keeps the old codes and takes
// the cells away, and a record that's read panics.
test "a reversal reads only the words that no old code holds" (seed: u32) {
  var rng = random.new(seed)
  cells = List.filled_by(1 + rng.below(200), _ => [rng.below(20), rng.below(4)].list()).sorted()
  rows = number_rows(cells)
  old_order = Order.by([0, 1])
  plan = Plan(old_order, Order.of(old_order.keys[..each(1, 2)].map(model.turned)))
  codes = encode(rows, old_order.keys)

  expected = resort.preview(rows, codes, plan)
  emptied = List.filled_by(rows.size, at => {
    leads = at == expected.positions[0]
    lacks_second_key = plan.merge_keys().size == 2 and codes[at].offset() == 0
    has_first_value = cells[at][0] == cells[0][0]
    if leads or lacks_second_key or has_first_value { rows[at] } else { numbers([]) }
  })

  expect resort.preview(emptied, codes, plan) == expected
}
