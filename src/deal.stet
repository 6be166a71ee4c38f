// Deals a group's stretches out to one pile for each value. This is the short way for a group that
// has one merge key and fits in one chunk, where there's no need to pack and unpack them.

part proofs/deal

import ./code { Code, combined, is_blank }
import ./ladder { Ladder }
import ./neighbors { write_positions }
import ./packing { Ranking }
import ./proofs/counting { first_slot, item_at, next_slot, tally }
import ./proofs/sketch as sketches { Sketch }
import ./slopes { Slopes }
import ./survey { Survey, marks_are_counted }

// The slots that are left for a value's records, and how many marks came up to its latest stretch.
data Pile { next: Int = 0, end: Int = 0, marks: Int = 0 }

// Writes the new order of a group that begins at position `first`. `new_codes` have to start as
// duplicates, and all but the first of each stretch are left so.
internal fn deal(
  survey: Survey,
  ranking: Ranking,
  first: Int,
  sketch: ProofOnly<Sketch>,
  edit positions: [Int],
  edit new_codes: [Code],
) -> Slopes {
  proved require suits_dealing(sketch), sketch.rankings == [ranking], sketch.has_blank_followers()
  proved require survey.is_chunk(sketch, 0, sketch.size()),
    survey.has_ranks(sketch, 0, 0, ranking.ranks[0])
  proved require positions.size == sketch.size(),
    new_codes.size == sketch.size(),
    is_blank(new_codes)
  claim sketch.is_laid_out(positions, new_codes, first)

  spec keys = sketch.ranks[0]
  proof piles_are_in_order(sketch, ranking.ranks[0])
  (bounds, numbers, ranks) = (survey.bounds[..], survey.numbers[0][..], ranking.ranks[0][..])
  var starts = List.filled(ranks.size + 1, 0)
  var slopes = Slopes {}, previous = u64(ranks[numbers[0]])
  for stretch, number in numbers {
    invariant every at, count in starts {
      count == if at == 0 { 0 } else { tally(keys, at - 1, bounds[stretch]) }
    }

    proof stretch_is_tallied(sketch, ranks, bounds[stretch], bounds[stretch + 1])
    rank = ranks[number]
    slopes.count(previous, u64(rank))
    previous = u64(rank)
    starts[rank + 1] += bounds[stretch + 1] - bounds[stretch]
  }

  for rank in 0..ranks.size {
    invariant every at, slot in starts {
      slot == if at <= rank { first_slot(keys, at) } else { tally(keys, at - 1, keys.size) }
    }

    proof counting.piles_meet(keys, rank)
    starts[rank + 1] += starts[rank]
  }

  var piles = ranks.map(rank => Pile { next: starts[rank], end: starts[rank + 1] })

  var ladder = Ladder.new(), start = 0
  for marks in 0..survey.marks.size + 1 {
    invariant start
      == if marks == 0 { 0 } else { survey.marks.get(marks - 1)?.stretch else numbers.size }
    invariant ladder.codes == [Code.duplicate()] + sketch.marks()[..min(marks, survey.marks.size)]
    invariant are_piles(piles, sketch, ranks, bounds[start])

    end = survey.marks.get(marks)?.stretch else numbers.size
    proof marks_are_counted(survey.marks, numbers.size, marks)
    prove every stretch in start..end {
      ladder.codes == [Code.duplicate()] + sketch.marks_before(bounds[stretch] + 1)
    } by {
      sketch.marks_grow(bounds[stretch] + 1, sketch.size())
    }

    deal_between_marks(
      bounds[start..end + 1],
      numbers[start..end],
      ladder,
      first,
      sketch,
      proof_only(ranks),
      edit piles,
      edit positions,
      edit new_codes,
    )
    if survey.marks.get(marks) is some(mark) { ladder.push(mark.code) }
    start = end
  }

  for rank, rank_code in ranking.codes {
    invariant every slot in 1..keys.size {
      key = sketch.rank(0, item_at(keys, slot))
      (key >= rank and slot == first_slot(keys, key))
        or new_codes[slot] == slot_code(sketch, keys, slot)
    }

    proof pile_starts_with_its_code(sketch, ranks, rank)
    new_codes[starts[rank]] = rank_code
  }

  slopes
}

// The ladder has the marks so far.
fn deal_between_marks(
  bounds: [u32],
  numbers: [u16],
  ladder: Ladder,
  first: Size,
  sketch: ProofOnly<Sketch>,
  table: ProofOnly<List<Int>>,
  edit piles: [Pile],
  edit positions: [Int],
  edit new_codes: [Code],
) {
  require bounds.size == numbers.size + 1, positions.size == new_codes.size
  proved require can_deal(sketch, table), sketch.has_blank_followers()
  proved require every stretch, number in numbers {
    sketch.is_stretch(bounds[stretch], bounds[stretch + 1])
      and ladder.codes == [Code.duplicate()] + sketch.marks_before(bounds[stretch] + 1)
      and (number >= table.size or table[number] == sketch.rank(0, bounds[stretch]))
  }

  proved require are_piles(piles, sketch, table, bounds[0]),
    are_dealt(positions, new_codes, sketch, first, bounds[0])
  claim are_piles(piles, sketch, table, bounds[numbers.size])
  claim are_dealt(positions, new_codes, sketch, first, bounds[numbers.size])

  top = ladder.top()
  for stretch, number in numbers {
    invariant are_piles(piles, sketch, table, bounds[stretch])

    // Any extra positions that were written are in slots that later stretches will take.
    invariant are_dealt(positions, new_codes, sketch, first, bounds[stretch])

    spec (start, end, before) = (Int(bounds[stretch]), Int(bounds[stretch + 1]), piles)
    edit pile = piles[number]
    proof stretch_takes_next_slots(sketch, table, start, end)
    proof stretch_has_codes(sketch, table, pile, ladder.codes, start, end)
    slot = pile.next
    size = Int(bounds[stretch + 1]) - bounds[stretch]
    new_codes[slot] = ladder.code_of_top(top, pile.marks)
    write_positions(edit positions[slot..pile.end], first + bounds[stretch], size)
    pile.next = slot + size
    pile.marks = ladder.size() - 1
    proof piles_move_on(sketch, table, before, piles, number, start, end)
  }
}
