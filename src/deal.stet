// Deals a group's stretches out to one pile for each value. This is the short way for a group that
// has one merge key and fits in one chunk, where there's no need to pack and unpack them.

import ./code { Code }
import ./ladder { Ladder }
import ./packing { Ranking, write_positions }
import ./survey { Survey }

// The slots that are left for a value's records, and how many marks came up to its latest stretch.
data Pile { next: Int = 0, end: Int = 0, marks: Int = 0 }

// Writes the new order of a group that begins at position `first`, and returns how many runs it
// had. `new_codes` have to start as duplicates, and all but the first of each stretch are left so.
internal fn deal(
  survey: Survey,
  ranking: Ranking,
  first: Int,
  edit positions: [Int],
  edit new_codes: [Code],
) -> Int {
  (bounds, numbers, ranks) = (survey.bounds[..], survey.numbers[0][..], ranking.ranks[0][..])
  var starts = List.filled(ranks.size + 1, 0), runs = 1, previous = 0
  for stretch, number in numbers {
    rank = ranks[number]
    starts[rank + 1] += bounds[stretch + 1] - bounds[stretch]
    runs += Int(rank < previous)
    previous = rank
  }

  for rank in 0..ranks.size { starts[rank + 1] += starts[rank] }
  var piles = ranks.map(rank => Pile { next: starts[rank], end: starts[rank + 1] })

  var ladder = Ladder.new(), start = 0
  for marks in 0..=survey.marks.size {
    end = survey.marks.get(marks)?.stretch else numbers.size
    deal_between_marks(
      bounds[start..end + 1],
      numbers[start..end],
      ladder,
      first,
      edit piles,
      edit positions,
      edit new_codes,
    )
    if survey.marks.get(marks) is some(mark) { ladder.push(mark.code) }
    start = end
  }

  for rank, code in ranking.codes { new_codes[starts[rank]] = code }
  runs
}

// The ladder has the marks so far.
fn deal_between_marks(
  bounds: [u32],
  numbers: [u16],
  ladder: Ladder,
  first: Size,
  edit piles: [Pile],
  edit positions: [Int],
  edit new_codes: [Code],
) {
  require bounds.size == numbers.size + 1, positions.size == new_codes.size

  top = ladder.top()
  for stretch, number in numbers {
    edit pile = piles[number]
    slot = pile.next
    size = Int(bounds[stretch + 1]) - bounds[stretch]
    new_codes[slot] = ladder.code_of_top(top, pile.marks)
    write_positions(edit positions[slot..pile.end], first + bounds[stretch], size)
    pile.next = slot + size
    pile.marks = ladder.size() - 1
  }
}
