// Takes listed records out from among those that are held, and mends the codes after them.

import ./code { Code }
import ./extract { extract }

// The first position in a list that can't be withdrawn.
pub type BadPosition = out_of_range(Int) | repeated(Int)

BadPosition is Shown {
  fn text(self) -> Text {
    match self {
      :out_of_range(position) => "position {position} is out of range"
      :repeated(position) => "position {position} is repeated"
    }
  }
}

// Returns the records at these positions, as they're listed. It doesn't know that they're Records,
// so it can't read their fields.
internal fn run<T>(edit records: List<T>, edit codes: List<Code>, positions: [Int]) -> List<T>
    fails BadPosition {
  ranking = ranking_of(positions)
  if first_bad(positions, ranking, records.size) is some(bad) { fail bad }

  gaps = ranking.map(at => positions[at])
  close_codes(edit codes, gaps)
  extract(edit records, gaps, ranking)
}

// The list's indexes, from that of its smallest position to that of its largest.
fn ranking_of(positions: [Int]) -> List<Int> {
  var ranking = List.filled_by(positions.size, at => at)
  ranking.sort_by_int(at => positions[at])
  ranking
}

fn first_bad(positions: [Int], ranking: [Int], count: Int) -> BadPosition? {
  // The ranking is stable, so a repeat comes straight after an earlier appearance.
  var first_repeat = positions.size
  for rank in 1..ranking.size {
    at = ranking[rank]
    if positions[at] == positions[ranking[rank - 1]] { first_repeat = min(first_repeat, at) }
  }

  for position in positions[..first_repeat] {
    if not (0 <= position < count) { return :out_of_range(position) }
  }

  :repeated(try positions.get(first_repeat))
}

// Drops the gaps' codes. The record after a gap first differs from its new base where it did from
// the record that left, unless that one differed sooner.
fn close_codes(edit codes: List<Code>, gaps: [Int]) {
  for rank, gap in gaps {
    next = gap + 1
    if next < codes.size and codes[gap].differs_sooner(codes[next]) { codes[next] = codes[gap] }
    end = gaps.get(rank + 1) else codes.size
    codes.copy_items(next, gap - rank, end - next)
  }

  codes.truncate(codes.size - gaps.size)
}
