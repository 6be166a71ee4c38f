// Joins a batch to the records that are held, once it's known how the batch sorts.

import parallel
import ./code { Code }
import ./explanation { JoinExplanation }
import ./interleave { interleave }
import ./order { SortKey }
import ./permute { permute }
import ./record { Record }
import ./resort { Reordering }
import ./slots { Slots, find_slots }

pub data Joining<F: Key + Copy> {
  // Where each record of the joined order comes from. The archive's records are numbered from 0,
  // and the batch's after them.
  positions: List<Int>,

  // The fresh codes, in the joined order.
  codes: List<Code>,

  explanation: JoinExplanation<F>,
}

pub data Joined<F: Key + Copy> {
  // Each newcomer's position in the archive, listed as the batch stood.
  landings: List<Int>,

  explanation: JoinExplanation<F>,
}

// `sorted` is the batch's reordering by `keys`.
internal fn preview<R: Record>(
  held: [R],
  held_codes: [Code],
  batch: [R],
  take sorted: Reordering<R.Field>,
  keys: [SortKey<R.Field>],
) -> Joining<R.Field> {
  var codes = copy held_codes, positions = List.filled_by(held.size, position => position)
  var batch_codes = take sorted.codes
  Slots { slots, work } =
    find_slots(held, edit codes, batch, sorted.positions, edit batch_codes, keys)
  batch_positions = sorted.positions.map(position => held.size + position)
  interleave_both(edit positions, batch_positions, edit codes, batch_codes, slots)
  Joining { positions, codes, explanation: JoinExplanation { batch: sorted.explanation, work } }
}

// Like `preview`, but moves the batch in among the held records, and their codes too. It only needs
// room in step with the batch.
internal fn run<R: Record>(
  edit held: List<R>,
  edit codes: List<Code>,
  take batch: List<R>,
  take sorted: Reordering<R.Field>,
  keys: [SortKey<R.Field>],
) -> Joined<R.Field> {
  var ranking = take sorted.positions, batch_codes = take sorted.codes
  Slots { slots, work } = find_slots(held, edit codes, batch, ranking, edit batch_codes, keys)

  var landings = List.filled(batch.size, 0)
  for rank, position in ranking { landings[position] = slots[rank] }

  permute(edit batch, edit ranking)
  interleave_both(edit held, batch, edit codes, batch_codes, slots)
  Joined { landings, explanation: JoinExplanation { batch: sorted.explanation, work } }
}

// The items stay on this core, so they needn't be shareable, and the codes may go to another.
inline fn interleave_both<T>(
  edit items: List<T>,
  take newcomers: List<T>,
  edit codes: List<Code>,
  take new_codes: List<Code>,
  slots: [Int],
) {
  _ = parallel.both_complete(
    () => interleave(edit items, newcomers.take(), slots),
    () => interleave(edit codes, new_codes.take(), slots),
  )
}
