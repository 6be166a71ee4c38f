// Joins a batch to the records that are held, once it's known how the batch sorts.

part proofs/join

import parallel
import ./code { Code, is_coded }
import ./explanation { JoinExplanation, JoinWork }
import ./interleave { are_slots, interleave, is_interleaved, newcomer_is_in_its_slot, source }
import ./order { SortKey, max_keys }
import ./permute { permute }
import ./record { Record }
import ./resort { Reordering }
import ./rules { is_stable_order, picked }
import ./slots as slot_search { Slots, find_slots }

pub data Joining<F: Key + Copy> {
  // Where each record of the joined order comes from. The archive's records are numbered from 0,
  // and the batch's after them.
  positions: List<Int>,

  // The fresh codes, in the joined order.
  codes: List<Code>,

  explanation: JoinExplanation<F>,
}

pub data Joined<F: Key + Copy> {
  // Each newcomer's position in the archive, listed as the batch stood.
  landings: List<Int>,

  explanation: JoinExplanation<F>,
}

// `sorted` is the batch's reordering by `keys`.
internal fn preview<R: Record>(
  held: [R],
  held_codes: [Code],
  batch: [R],
  take sorted: Reordering<R.Field>,
  keys: [SortKey<R.Field>],
) -> Joining<R.Field> {
  proved require can_join(held, held_codes, batch, sorted, keys)
  claim is_right(held, batch, keys, result.positions, result.codes)
  claim result.explanation.batch == (old sorted).explanation
  claim is_counted(result.explanation.work, held, batch, keys)

  var codes = copy held_codes, positions = List.filled_by(held.size, position => position)
  lineup = take sorted.positions
  var batch_codes = take sorted.codes
  Slots { slots, work } = find_slots(held, edit codes, batch, lineup, edit batch_codes, keys)
  proof merge_is_right(held, held_codes, codes, batch, lineup, batch_codes, slots, keys)
  proof ties_are_counted(held, batch, lineup, keys)
  batch_positions = lineup.map(position => held.size + position)
  interleave_both(edit positions, batch_positions, edit codes, batch_codes, slots)
  prove positions == joined_positions(held.size, lineup, slots)
  Joining { positions, codes, explanation: JoinExplanation { batch: sorted.explanation, work } }
}

// Like `preview`, but moves the batch in among the held records, and their codes too. It only needs
// room in step with the batch.
internal fn run<R: Record>(
  edit held: List<R>,
  edit codes: List<Code>,
  take batch: List<R>,
  take sorted: Reordering<R.Field>,
  keys: [SortKey<R.Field>],
) -> Joined<R.Field> {
  proved require can_join(held, codes, batch, sorted, keys)
  claim any positions: List<Int> {
    is_right(old held, old batch, keys, positions, codes)
      and identical(held, picked(old held + old batch, positions))
      and rules.are_landings(result.landings, positions, (old held).size)
  }

  claim is_permutation(held, old held + old batch)
  claim result.explanation.batch == (old sorted).explanation
  claim is_counted(result.explanation.work, old held, old batch, keys)

  var lineup = take sorted.positions, batch_codes = take sorted.codes
  Slots { slots, work } = find_slots(held, edit codes, batch, lineup, edit batch_codes, keys)

  proof rules.stable_order_is_complete(lineup, batch, keys, 0)
  var landings = List.filled(batch.size, 0)
  for index, position in lineup {
    invariant every done in 0..index { landings[lineup[done]] == slots[done] }

    landings[position] = slots[index]
  }

  proof merge_is_right(held, old codes, codes, batch, lineup, batch_codes, slots, keys)
  proof landings_are_right(held.size, lineup, slots, landings)
  spec joined = joined_positions(held.size, lineup, slots)
  spec merged_codes = picked_codes(codes, batch_codes, slots)

  permute(edit batch, edit lineup)
  interleave_both(edit held, batch, edit codes, batch_codes, slots)
  prove codes == merged_codes
  prove identical(held, picked(old held + old batch, joined))
  proof rules.stable_order_is_a_permutation(joined, old held + old batch, keys)
  Joined { landings, explanation: JoinExplanation { batch: sorted.explanation, work } }
}

// The items stay on this core, so they needn't be shareable, and the codes may go to another.
inline fn interleave_both<T>(
  edit items: List<T>,
  take newcomers: List<T>,
  edit codes: List<Code>,
  take new_codes: List<Code>,
  slots: [Int],
) {
  proved require are_slots(slots, items.size), codes.size == items.size
  claim is_interleaved(items, old items, old newcomers, slots)
  claim is_interleaved(codes, old codes, old new_codes, slots)

  _ = parallel.both_complete(
    () => interleave(edit items, newcomers.take(), slots),
    () => interleave(edit codes, new_codes.take(), slots),
  )
}
