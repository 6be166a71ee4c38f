// Finds where each newcomer of a join goes among the records that are held, and moves neither.
//
// The first newcomer's place is searched for, so nothing before it has to be visited. From there on
// it's a merge by codes. Records are only read when two codes are equal, and then the newcomer
// either has its place or is known to share one more word. So its field comparisons don't grow with
// the number of records that it passes.

part proofs/slots

import ./code { Code, code_between, compare, compare_past, first_code, is_chain, is_coded, is_link }
import ./explanation { JoinWork }
import ./interleave { are_slots, source }
import ./order { SortKey, max_keys }
import ./record { Record }
import ./rules { first_difference, picked, sorts_before }

// `slots` has each newcomer's position in the joined order, and they rise.
internal data Slots { slots: List<Int>, work: JoinWork }

// `lineup` has the batch's positions in their stable order, and `batch_codes` are in that order.
// Each code of both sides is left with the base that it has in the joined order.
internal fn find_slots<R: Record>(
  held: [R],
  edit held_codes: [Code],
  batch: [R],
  lineup: [Int],
  edit batch_codes: [Code],
  keys: [SortKey<R.Field>],
) -> Slots {
  spec newcomers = picked(batch, lineup)

  proved require keys.size <= max_keys, every position in lineup { 0 <= position < batch.size }
  proved require is_coded(held, held_codes, keys), is_coded(newcomers, batch_codes, keys)
  claim result.slots.size == lineup.size
  claim is_merged(held, held_codes, newcomers, batch_codes, result.slots, keys)
  claim result.work.held == held.size and result.work.added == batch.size
  claim result.work.ties == rules.count_ties(held, newcomers, keys)
  claim if held.is_empty() or lineup.is_empty() { result.work.has_no_comparisons() }

  var slots = List<Int>(), work = JoinWork { held: held.size, added: batch.size }
  var passed = 0, is_tied = false
  slots.reserve_exact(lineup.size)
  for index, position in lineup {
    // The held records and the newcomers so far are already a finished join.
    invariant is_merged(held, held_codes, newcomers, batch_codes, slots, keys)
    invariant slots.size == index and passed == passed_by(slots)
    invariant is_tied == (index > 0 and ties_before(held, passed, newcomers[index - 1], keys))
    invariant work.ties == rules.count_ties(held, newcomers[..index], keys)

    spec (held_before, batch_before) = (held_codes, batch_codes)
    proof if index > 0 and passed < held.size {
      heads_have_one_base(held, held_codes, newcomers, batch_codes, slots, keys)
    }

    start = passed
    edit code = batch_codes[index]
    passed = if index == 0 {
      search(held, edit held_codes, batch[position], edit code, keys, edit work)
    } else {
      scan(held, edit held_codes, start, batch[position], edit code, keys, edit work)
    }

    // Its base is a held record if it passed any, and otherwise the newcomer before it.
    is_tied = code == Code.duplicate() and (passed > start or is_tied)
    proof newcomer_is_merged(
      held, held_before, held_codes, newcomers, batch_before, batch_codes, slots, passed, keys,
    )
    proof if index > 0 and passed == start and start > 0 {
      rules.order_is_transitive(held[start - 1], newcomers[index - 1], newcomers[index], keys)
    }

    proof tie_is_next_to_it(held, old held_codes, passed, newcomers[index], keys)
    work.ties += Int(is_tied)
    slots.push(passed + index)
  }

  Slots { slots, work }
}

// Returns how many held records go before the newcomer, and codes it and the record after it. It
// tries the last record first, so a batch that belongs at the end takes one comparison.
fn search<R: Record>(
  held: [R],
  edit held_codes: [Code],
  newcomer: R,
  edit code: Code,
  keys: [SortKey<R.Field>],
  edit work: JoinWork,
) -> Int {
  proved require keys.size <= max_keys, held_codes.size == held.size
  claim is_placed(held, old held_codes, held_codes, 0, result, newcomer, old code, code, keys)
  claim has_same_totals(work, old work) and if held.is_empty() { work == old work }

  var low = 0, high = held.size, next_code = Code.duplicate()
  while low < high {
    invariant high == held.size
      or (sorts_before(newcomer, held[high], keys)
        and next_code == code_between(newcomer, held[high], keys))

    at = if high == held.size { high - 1 } else { (low + high) / 2 }
    found = compare(held[at], newcomer, keys)
    work.count_comparison(found.fields_compared)
    if found.is_in_order {
      low = at + 1
      code = found.code
    } else {
      high = at
      next_code = found.code
    }
  }

  if high < held.size { held_codes[high] = next_code }
  high
}

// The same, for a newcomer that has the same base as the held record at `start`.
inline fn scan<R: Record>(
  held: [R],
  edit held_codes: [Code],
  start: Int,
  newcomer: R,
  edit code: Code,
  keys: [SortKey<R.Field>],
  edit work: JoinWork,
) -> Int {
  proved require keys.size <= max_keys, held_codes.size == held.size, 0 <= start <= held.size
  proved require is_chain(held[start..], held_codes[start..], keys)
  proved require start == held.size
    or are_heads(held[start], held_codes[start], newcomer, code, keys)
  claim is_placed(held, old held_codes, held_codes, start, result, newcomer, old code, code, keys)
  claim has_same_totals(work, old work) and if held.is_empty() { work == old work }

  for at in start..held.size {
    invariant if at == start {
      code == old code and work == old work
    } else {
      is_link(held[at - 1], newcomer, code, keys)
    }

    proof if at > start { one_base_makes_heads(held[at - 1], held[at], newcomer, keys) }
    proof rules.order_is_total(held[at], newcomer, keys)

    // Two duplicates tie with each other, and then the held record goes first.
    if code == held_codes[at] and code != Code.duplicate() {
      found = compare_past(code, held[at], newcomer, keys)
      work.count_comparison(found.fields_compared)
      if not found.is_in_order {
        held_codes[at] = found.code
        return at
      }

      code = found.code
    } else {
      work.count_comparison(0)
      if code.is_before(held_codes[at]) { return at }
    }
  }

  held.size
}
