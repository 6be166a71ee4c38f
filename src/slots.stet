// Finds where each newcomer of a join goes among the records that are held, and moves neither.
//
// The first newcomer's place is searched for, so nothing before it has to be visited. From there on
// it's a merge by codes. Records are only read when two codes are equal, and then the newcomer
// either has its place or is known to share one more word. So its field comparisons don't grow with
// the number of records that it passes.

import ./code { Code, compare, compare_past }
import ./explanation { JoinWork }
import ./order { SortKey }
import ./record { Record }

// `slots` has each newcomer's position in the joined order, and they rise.
internal data Slots { slots: List<Int>, work: JoinWork }

// `ranking` is the batch's stable order, and `batch_codes` are in that order. Each code of both
// sides is left with the base that it has in the joined order.
internal fn find_slots<R: Record>(
  held: [R],
  edit held_codes: [Code],
  batch: [R],
  ranking: [Int],
  edit batch_codes: [Code],
  keys: [SortKey<R.Field>],
) -> Slots {
  var slots = List<Int>(), work = JoinWork { held: held.size, added: batch.size }
  var passed = 0, is_tied = false
  slots.reserve_exact(ranking.size)
  for rank, position in ranking {
    start = passed
    edit code = batch_codes[rank]
    passed = if rank == 0 {
      search(held, edit held_codes, batch[position], edit code, keys, edit work)
    } else {
      scan(held, edit held_codes, start, batch[position], edit code, keys, edit work)
    }

    // Its base is a held record if it passed any, and otherwise the newcomer before it.
    is_tied = code == Code.duplicate() and (passed > start or is_tied)
    work.ties += Int(is_tied)
    slots.push(passed + rank)
  }

  Slots { slots, work }
}

// Returns how many held records go before the newcomer, and codes it and the record after it. It
// tries the last record first, so a batch that belongs at the end takes one comparison.
fn search<R: Record>(
  held: [R],
  edit held_codes: [Code],
  newcomer: R,
  edit code: Code,
  keys: [SortKey<R.Field>],
  edit work: JoinWork,
) -> Int {
  var low = 0, high = held.size, next_code = Code.duplicate()
  while low < high {
    at = if high == held.size { high - 1 } else { (low + high) / 2 }
    found = compare(held[at], newcomer, keys)
    work.count_comparison(found.fields_compared)
    if found.is_in_order {
      low = at + 1
      code = found.code
    } else {
      high = at
      next_code = found.code
    }
  }

  if high < held.size { held_codes[high] = next_code }
  high
}

// The same, for a newcomer that has the same base as the held record at `start`.
inline fn scan<R: Record>(
  held: [R],
  edit held_codes: [Code],
  start: Int,
  newcomer: R,
  edit code: Code,
  keys: [SortKey<R.Field>],
  edit work: JoinWork,
) -> Int {
  for at in start..held.size {
    // Two duplicates tie with each other, and then the held record goes first.
    if code == held_codes[at] and code != Code.duplicate() {
      found = compare_past(code, held[at], newcomer, keys)
      work.count_comparison(found.fields_compared)
      if not found.is_in_order {
        held_codes[at] = found.code
        return at
      }

      code = found.code
    } else {
      work.count_comparison(0)
      if code.is_before(held_codes[at]) { return at }
    }
  }

  held.size
}
