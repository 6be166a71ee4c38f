// Takes listed records out from among those that are held, and mends the codes after them.

import parallel
import ./code { Code }
import ./extract { extract }
import ./permute { permute }

// The first position in a list that can't be withdrawn.
pub type BadPosition = out_of_range(Int) | repeated(Int)

BadPosition is Shown {
  fn text(self) -> Text {
    match self {
      :out_of_range(position) => "position {position} is out of range"
      :repeated(position) => "position {position} is repeated"
    }
  }
}

// Returns the records at these positions, as they're listed. It doesn't know that they're Records,
// so it can't read their fields.
internal fn run<T>(edit records: List<T>, edit codes: List<Code>, positions: [Int]) -> List<T>
    fails BadPosition {
  ranking = ranking_of(positions)
  if first_bad(positions, ranking, records.size) is some(bad) { fail bad }

  gaps = ranking.map(at => positions[at])
  pass_codes_on(edit codes, gaps)

  // The records stay on this core, so they needn't be shareable, and the codes may go to another.
  var withdrawn = List<T>()
  _ = parallel.both_complete(
    () => { withdrawn = extract(edit records, gaps) },
    () => extract(edit codes, gaps),
  )

  var ranks = List.filled(ranking.size, 0)
  for rank, at in ranking { ranks[at] = rank }
  permute(edit withdrawn, edit ranks)
  withdrawn
}

// The list's indexes, from that of its smallest position to that of its largest.
fn ranking_of(positions: [Int]) -> List<Int> {
  var ranking = List.filled_by(positions.size, at => at)
  ranking.sort_by_int(at => positions[at])
  ranking
}

fn first_bad(positions: [Int], ranking: [Int], count: Int) -> BadPosition? {
  // The ranking is stable, so a repeat comes straight after an earlier appearance.
  var first_repeat = positions.size
  for rank in 1..ranking.size {
    at = ranking[rank]
    if positions[at] == positions[ranking[rank - 1]] { first_repeat = min(first_repeat, at) }
  }

  for position in positions[..first_repeat] {
    if not (0 <= position < count) { return :out_of_range(position) }
  }

  :repeated(try positions.get(first_repeat))
}

// Gives the record after each gap the base of the record that leaves it.
fn pass_codes_on(edit codes: [Code], gaps: [Int]) {
  for gap in gaps {
    if gap + 1 < codes.size and codes[gap].differs_sooner(codes[gap + 1]) {
      codes[gap + 1] = codes[gap]
    }
  }
}
