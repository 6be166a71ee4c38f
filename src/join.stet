// Joins a batch to the records that are held, once it's known how the batch sorts.

import ./code { Code }
import ./explanation { JoinExplanation }
import ./interleave { interleave }
import ./order { SortKey }
import ./record { Record }
import ./resort { Reordering }
import ./slots { Slots, find_slots }

pub data Joining<F: Key + Copy> {
  // Where each record of the joined order comes from. The archive's records are numbered from 0,
  // and the batch's after them.
  positions: List<Int>,

  // The fresh codes, in the joined order.
  codes: List<Code>,

  explanation: JoinExplanation<F>,
}

// `sorted` is the batch's reordering by `keys`.
internal fn preview<R: Record>(
  held: [R],
  held_codes: [Code],
  batch: [R],
  take sorted: Reordering<R.Field>,
  keys: [SortKey<R.Field>],
) -> Joining<R.Field> {
  var codes = copy held_codes, positions = List.filled_by(held.size, position => position)
  var batch_codes = take sorted.codes
  Slots { slots, work } =
    find_slots(held, edit codes, batch, sorted.positions, edit batch_codes, keys)
  interleave(edit codes, batch_codes, slots)
  interleave(edit positions, sorted.positions.map(position => held.size + position), slots)
  Joining { positions, codes, explanation: JoinExplanation { batch: sorted.explanation, work } }
}
