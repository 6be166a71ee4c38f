// Takes listed records out from among those that are held, and mends the codes after them.

part proofs/withdrawal

import ./code { Code, is_coded }
import ./extract { are_gaps, extract, is_shuffle, remaining, stretch_remains }
import ./order { SortKey, max_keys }
import ./record { Record }
import ./rules { can_withdraw }

// The first position in a list that can't be withdrawn.
pub type BadPosition = out_of_range(Int) | repeated(Int)

BadPosition is Shown {
  fn text(self) -> Text {
    match self {
      :out_of_range(position) => "position {position} is out of range"
      :repeated(position) => "position {position} is repeated"
    }
  }
}

// It's in the list, for the reason that it gives, and all that's before it could be withdrawn.
pub spec fn BadPosition.is_first_in(self, positions: [Int], count: Int) -> Bool {
  any at in 0..positions.size { @is_first_at(at, positions, count) }
}

pub spec fn BadPosition.is_first_at(self, at: Int, positions: [Int], count: Int) -> Bool {
  0 <= at < positions.size and can_withdraw(positions[..at], count) and match self {
    :out_of_range(position) => position == positions[at] and (position < 0 or position >= count)
    :repeated(position) => position == positions[at] and positions[..at].has(position)
  }
}

// Returns the records at these positions, as they're listed. It doesn't know that they're Records,
// so it can't read their fields.
internal fn run<T>(edit records: List<T>, edit codes: List<Code>, positions: [Int]) -> List<T>
    fails BadPosition {
  spec count = (old records).size

  proved require codes.size == records.size
  claim succeeds == can_withdraw(positions, count)
  claim if fails BadPosition(bad) { bad.is_first_in(positions, count) }
  claim if fails or positions.is_empty() { identical(records, old records) and codes == old codes }
  claim if succeeds {
    result.size == positions.size
      and every at, position in positions { identical(result[at], (old records)[position]) }
  }

  claim if succeeds { identical(records, remaining(old records, positions, count)) }
  claim if succeeds {
    codes == remaining(mended(old codes, positions), positions, count)
  }

  claim if succeeds { is_permutation(records + result, old records) }

  lineup = lineup_of(positions)
  if first_bad(positions, lineup, records.size) is some(bad) { fail bad }

  gaps = lineup.map(at => positions[at])
  proof only_members_matter(codes, positions, gaps)
  close_codes(edit codes, gaps)
  extract(edit records, gaps, lineup)
}

// The list's indexes, from that of its smallest position to that of its largest.
fn lineup_of(positions: [Int]) -> List<Int> {
  claim is_lined_up(result, positions)

  var lineup = List.filled_by(positions.size, at => at)
  lineup.sort_by_int(at => positions[at])
  lineup
}

fn first_bad(positions: [Int], lineup: [Int], count: Int) -> BadPosition? {
  proved require is_lined_up(lineup, positions)
  claim (result is none) == can_withdraw(positions, count)
  claim if result is some(bad) { bad.is_first_in(positions, count) }

  // The lineup is stable, so a repeat comes straight after an earlier appearance.
  var first_repeat = positions.size
  for index in 1..lineup.size {
    at = lineup[index]
    if positions[at] == positions[lineup[index - 1]] { first_repeat = min(first_repeat, at) }
  }

  proof repeats_are_neighbors(positions, lineup, first_repeat)
  for position in positions[..first_repeat] {
    if not (0 <= position < count) { return :out_of_range(position) }
  }

  :repeated(try positions.get(first_repeat))
}

// Drops the gaps' codes. The record after a gap first differs from its new base where it did from
// the record that left, unless that one differed sooner.
fn close_codes(edit codes: List<Code>, gaps: [Int]) {
  spec all = mended(old codes, gaps)

  proved require are_gaps(gaps, codes.size)
  claim codes == remaining(all, gaps, all.size)
  claim if gaps.is_empty() { codes == old codes }

  proof stretch_remains(all, gaps, 0)
  for index, gap in gaps {
    invariant codes.size == all.size
    invariant is_closed_before(codes, old codes, gaps, index)

    proof stretch_remains(all, gaps, index + 1)
    next = gap + 1
    if next < codes.size and codes[gap].differs_sooner(codes[next]) { codes[next] = codes[gap] }
    end = gaps.get(index + 1) else codes.size
    codes.copy_items(next, gap - index, end - next)
  }

  codes.truncate(codes.size - gaps.size)
}
