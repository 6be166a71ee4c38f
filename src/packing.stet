// Packs each stretch of a group into one number that sorts as the stretch does, and turns sorted
// numbers back into positions and codes.
//
// From the top, a number has the rank of the stretch's value for each merge key, how many marks the
// group has up to the stretch, where the stretch starts, and how many records follow its first.

import ./code { Code }
import ./ladder { Ladder }
import ./plan { Plan }
import ./radix { Bits }
import ./record { Value }
import ./sketch { Sketch }
import ./survey { Survey, unchanged }

// A merge key's distinct values in a whole group.
internal data Ranking {
  // For each chunk, the rank of each value that it numbered.
  ranks: List<List<Int>>,

  // Each rank's code, with the rank before as its base.
  codes: List<Code>,

  values: ProofOnly<List<Value>>,
}

// A rank or a count of marks, and the rung of the ladder that its 0 stands for.
data Column { bits: Bits, first_rung: Int }

internal type Packing {
  followers: Bits,
  start: Bits,
  marks: Bits,
  ranks: List<Bits>,
  ladder: Ladder,

  // The column in which two numbers first differ, by the width of their difference.
  columns: [Column; 65],
}

// It's none if a stretch doesn't fit in a number.
internal fn Packing.new(size: Int, surveys: [Survey], rankings: [Ranking]) -> Packing? {
  followers = try Bits.holding((try surveys.map(survey => survey.longest_stretch).max()) - 1, 0)
  start = try Bits.holding(size - 1, followers.end())
  marks = try Bits.holding(surveys.sum(survey => survey.marks.size), start.end())
  tie = Column { bits: Bits.between(0, 0), first_rung: 0 }
  var packing = Packing {
    followers,
    start,
    marks,
    ranks: [],
    ladder: Ladder.new(),
    columns: [tie; 65],
  }

  packing.add_column(marks, 0)
  for survey in surveys {
    for mark in survey.marks { packing.ladder.push(mark.code) }
  }

  for ranking in reverse rankings {
    bits = try Bits.holding(ranking.codes.size - 1, packing.key_bits().end())
    packing.ranks.insert(0, bits)
    packing.add_column(bits, packing.ladder.size())
    for code in ranking.codes { packing.ladder.push(code) }
  }

  packing
}

fn Packing.add_column(edit self, bits: Bits, first_rung: Int) {
  @columns[bits.shift + 1..bits.end() + 1].fill(Column { bits, first_rung })
}

// The bits to sort by. Stretches are packed in their old order, so the lower ones already rise.
internal fn Packing.key_bits(self) -> Bits {
  Bits.between(@marks.end(), (@ranks.first() else @marks).end())
}

internal fn Packing.record_count(self, stretches: [u64]) -> Int {
  stretches.size + stretches.sum(stretch => @followers.of(stretch))
}

// Packs a chunk that has `records_before` and `marks_before` ahead of it in the group.
internal fn Packing.pack(
  self,
  survey: Survey,
  rankings: [Ranking],
  chunk: Int,
  records_before: Int,
  marks_before: Int,
) -> List<u64> {
  bounds = survey.bounds
  var stretches = List.filled(bounds.size - 1, u64(0)), done = 0
  for marks in 0..=survey.marks.size {
    end = survey.marks.get(marks)?.stretch else stretches.size
    common = @marks.with_value(marks_before + marks) + @start.with_value(records_before)
    for at in done..end {
      stretches[at] = common + @start.with_value(bounds[at]) + u64(bounds[at + 1] - bounds[at] - 1)
    }

    done = end
  }

  for key, bits in @ranks {
    ranks = rankings[key].ranks[chunk].map(rank => bits.with_value(rank))
    var latest: u16 = 0
    for at, number in survey.numbers[key] {
      if number != unchanged { latest = number }
      stretches[at] |= ranks[latest]
    }
  }

  stretches
}

// Writes out the records of some sorted stretches, from a group that begins at position `first`.
// `new_codes` have to start as duplicates. The first is left so, since its base isn't known here.
internal fn Packing.unpack<F: Key + Copy>(
  self,
  stretches: [u64],
  codes: [Code],
  plan: Plan<F>,
  first: Int,
  edit positions: [Int],
  edit new_codes: [Code],
) {
  require positions.size == new_codes.size

  var slot = 0, previous = stretches[0]
  for stretch in stretches {
    Column { bits, first_rung } = @columns[(stretch ^ previous).bit_width()]
    new_codes[slot] =
      @ladder.code_between(first_rung + bits.of(previous), first_rung + bits.of(stretch))
    previous = stretch

    size = @followers.of(stretch) + 1
    write_positions(edit positions[slot..], first + @start.of(stretch), size)
    slot += size
  }

  if plan.has_kept_keys_within_ties() { @code_followers(stretches, codes, plan, edit new_codes) }
}

// A short stretch's size is hard to predict, so this may write too many positions. The next stretch
// has to write over the extra ones.
internal inline fn write_positions(edit room: [Int], start: Size, size: Int) {
  if size <= 4 and room.size >= 4 {
    for at in 0..4 { room[at] = start + at }
  } else {
    for at in 0..size { room[at] = start + at }
  }
}

// Within a stretch, each record has the same base as it had in the old order.
fn Packing.code_followers<F: Key + Copy>(
  self,
  stretches: [u64],
  codes: [Code],
  plan: Plan<F>,
  edit new_codes: [Code],
) {
  var slot = 0
  for stretch in stretches {
    start = @start.of(stretch)
    size = @followers.of(stretch) + 1
    for at in 1..size { new_codes[slot + at] = plan.kept_code(codes[start + at]) }
    slot += size
  }
}
