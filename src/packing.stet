// Packs each stretch of a group into one number that sorts as the stretch does, and turns sorted
// numbers back into positions and codes.
//
// From the top, a number has the rank of the stretch's value for each merge key, how many marks the
// group has up to the stretch, where the stretch starts, and how many records follow its first.

part proofs/packing

import ./code { Code, combined, is_blank }
import ./ladder { Ladder }
import ./neighbors { keep_codes, write_positions }
import ./plan { Plan }
import ./proofs/sketch as sketches { Sketch }
import ./radix { Bits }
import ./record { Value }
import ./slopes { Slopes }
import ./survey { Survey, marks_are_counted, unchanged }

// A merge key's distinct values in a whole group.
internal data Ranking {
  // For each chunk, the rank of each value that it numbered.
  ranks: List<List<Int>>,

  // Each rank's code, with the rank before as its base.
  codes: List<Code>,

  values: ProofOnly<List<Value>>,
}

// A rank or a count of marks, and the rung of the ladder that its 0 stands for.
data Column { bits: Bits, first_rung: Int }

internal type Packing {
  followers: Bits,
  start: Bits,
  marks: Bits,
  ranks: List<Bits>,
  ladder: Ladder,

  // The column in which two numbers first differ, by the width of their difference.
  columns: [Column; 65],

  internal readonly sketch: ProofOnly<Sketch>,
}

// It's none if a stretch doesn't fit in a number.
internal fn Packing.new(
  size: Int,
  surveys: [Survey],
  rankings: [Ranking],
  sketch: ProofOnly<Sketch>,
) -> Packing? {
  proved require sketch.is_ranked(), sketch.size() == size, sketch.rankings == rankings
  proved require sketch.marks() == all_marks(surveys, surveys.size)
  claim if result is some(made) {
    made.sketch == sketch
      and made.is_ready()
      and every survey in surveys { made.has_room_for(survey) }
  }

  followers = try Bits.holding((try surveys.map(survey => survey.longest_stretch).max()) - 1, 0)
  start = try Bits.holding(size - 1, followers.end())
  marks = try Bits.holding(surveys.sum(survey => survey.marks.size), start.end())
  tie = Column { bits: Bits.between(0, 0), first_rung: 0 }
  var packing = Packing {
    followers,
    start,
    marks,
    ranks: [],
    ladder: Ladder.new(),
    columns: [tie; 65],
    sketch,
  }

  packing.add_column(marks, 0)
  for done, survey in surveys {
    invariant packing.ladder.codes == [Code.duplicate()] + all_marks(surveys, done)

    for at, mark in survey.marks {
      invariant packing.ladder.codes
        == [Code.duplicate()] + all_marks(surveys, done) + survey.marks[..at].map(each => each.code)

      packing.ladder.push(mark.code)
    }
  }

  for key, ranking in reverse rankings {
    bits = try Bits.holding(ranking.codes.size - 1, packing.key_bits().end())
    packing.add_rank_field(bits, ranking.codes, proof_only(key))
  }

  packing
}

fn Packing.add_rank_field(edit self, bits: Bits, codes: [Code], key: ProofOnly<Int>) {
  proved require key >= 0,
    @has_low_fields(),
    @has_rank_fields(key + 1),
    codes == @sketch.rankings[key].codes
  proved require bits.shift == @width(), codes.size - 1 <= bits.mask
  claim @has_low_fields() and @has_rank_fields(key)

  @ranks.insert(0, bits)
  @add_column(bits, @ladder.size())
  for code in codes { @ladder.push(code) }

  prove has_column(@columns, @ladder.codes, bits, codes)
  prove every at, lower in old @ranks {
    lower.end() <= bits.shift
      and has_column(@columns, @ladder.codes, lower, @sketch.rankings[key + 1 + at].codes)
  }
}

fn Packing.add_column(edit self, bits: Bits, first_rung: Int) {
  @columns[bits.shift + 1..bits.end() + 1].fill(Column { bits, first_rung })
}

// The bits to sort by. Stretches are packed in their old order, so the lower ones already rise.
internal fn Packing.key_bits(self) -> Bits {
  claim result.shift == @low_width() and result.end() == @width()

  Bits.between(@marks.end(), (@ranks.first() else @marks).end())
}

// All of a stretch's ranks, as one number.
internal inline fn Packing.ranks_of(self, stretch: u64) -> u64 { stretch >> @marks.end() }

// The stretches have to be in their old order.
internal fn Packing.slopes(self, stretches: [u64]) -> Slopes {
  var slopes = Slopes {}
  for at in 1..stretches.size {
    slopes.count(@ranks_of(stretches[at - 1]), @ranks_of(stretches[at]))
  }

  slopes
}

internal fn Packing.record_count(self, stretches: [u64]) -> Int {
  stretches.size + stretches.sum(stretch => @followers.of(stretch))
}

// Packs a chunk that has `records_before` and `marks_before` ahead of it in the group.
internal fn Packing.pack(
  self,
  survey: Survey,
  rankings: [Ranking],
  chunk: Int,
  records_before: Int,
  marks_before: Int,
) -> List<u64> {
  spec chunk_end = records_before + (survey.bounds.last() else 0)

  proved require @is_ready(), rankings == @sketch.rankings, @has_room_for(survey)
  proved require survey.is_chunk(@sketch, records_before, chunk_end),
    survey.has_all_ranks(@sketch, records_before, chunk)
  proved require marks_before == @sketch.marks_before(records_before).size
  claim result.size > 0 and radix.rises_below(result, @low_width())
  claim every stretch in result {
    @is_packed(stretch) and records_before <= @start_of(stretch) < chunk_end
  }

  bounds = survey.bounds
  var stretches = List.filled(bounds.size - 1, u64(0)), done = 0
  for marks in 0..survey.marks.size + 1 {
    invariant done
      == if marks == 0 { 0 } else { survey.marks.get(marks - 1)?.stretch else stretches.size }

    end = survey.marks.get(marks)?.stretch else stretches.size
    proof marks_are_counted(survey.marks, stretches.size, marks)
    for at in done..end {
      invariant @are_packed(stretches, bounds, records_before, 0, at, 0)

      (start, followers) = (records_before + bounds[at], Int(bounds[at + 1] - bounds[at] - 1))
      stretches[at] = @low_fields(marks_before + marks, start, followers)
      proof @low_fields_are_written(marks_before + marks, start, followers)
    }

    done = end
  }

  for key, bits in @ranks {
    invariant @are_packed(stretches, bounds, records_before, 0, stretches.size, key)

    table = rankings[key].ranks[chunk]
    ranks = table.map(rank => bits.with_value(rank))
    var latest: u16 = 0
    for at, number in survey.numbers[key] {
      invariant @are_packed(stretches, bounds, records_before, 0, at, key + 1)
      invariant at == 0 or table.get(latest) == @sketch.rank(key, records_before + bounds[at - 1])

      if number != unchanged { latest = number }
      proof @rank_is_written(stretches[at], key)
      stretches[at] |= ranks[latest]
    }
  }

  proof @chunk_rises(stretches, bounds, records_before)
  stretches
}

inline fn Packing.low_fields(self, marks: Int, start: Int, followers: Int) -> u64 {
  u64(followers) | @start.with_value(start) | @marks.with_value(marks)
}

// Writes out the records of some sorted stretches, from a group that begins at position `first`.
// `new_codes` have to start as duplicates. The first is left so, since its base isn't known here.
internal fn Packing.unpack<F: Key + Copy>(
  self,
  stretches: [u64],
  codes: [Code],
  plan: Plan<F>,
  first: Int,
  edit positions: [Int],
  edit new_codes: [Code],
) {
  require positions.size == new_codes.size
  proved require @is_ready(), @sketch.follows_codes(codes, plan), is_blank(new_codes)
  proved require radix.rises_below(stretches, @width()),
    every stretch in stretches { @is_packed(stretch) }
  claim @sketch.is_laid_out(positions, new_codes, first)
  claim stretches.first() is some(stretch)
    and positions.size > 0
    and positions[0] == first + @start_of(stretch)
  claim stretches.last() is some(stretch)
    and positions.size > 0
    and positions[positions.size - 1] == first + @last_of(stretch)

  has_follower_codes = plan.has_kept_keys_within_ties()
  var slot = 0, previous = stretches[0]
  for done, stretch in stretches {
    invariant previous == stretches[max(done - 1, 0)] and 0 <= slot <= positions.size
    invariant if done == 0 {
      slot == 0
    } else {
      slot > 0 and positions[slot - 1] == first + @last_of(previous)
    }

    invariant done == 0 or positions[0] == first + @start_of(stretches[0])
    invariant @sketch.is_laid_out(positions[..slot], new_codes[..slot], first)
    invariant every at in slot..new_codes.size { new_codes[at] == Code.duplicate() }

    new_codes[slot] = @code_between(previous, stretch)
    previous = stretch

    (start, size) = (@start.of(stretch), @followers.of(stretch) + 1)
    prove @sketch.is_stretch(start, start + size)
    write_positions(edit positions[slot..], first + start, size)

    // Within a stretch, each record has the same base as it had in the old order.
    if has_follower_codes {
      keep_codes(codes[start + 1..start + size], plan, edit new_codes[slot + 1..slot + size])
    }

    proof stretch_is_laid_out(
      @sketch,
      positions[..slot + size],
      new_codes[..slot + size],
      first,
      slot,
      start,
    )
    slot += size
  }

  // The proofs show that no record is written twice, and this that none is left out.
  if slot != positions.size { panic("a bucket's records were miscounted") }
}

// The code of a stretch's first record, if it comes just after the previous one's last.
inline fn Packing.code_between(self, previous: u64, stretch: u64) -> Code {
  proved require @is_ready(), @is_packed(previous), @is_packed(stretch)
  proved require previous == stretch
    or radix.low_bits(previous, @width()) < radix.low_bits(stretch, @width())
  claim if previous != stretch {
    (base, start) = (@last_of(previous), @start_of(stretch))
    @sketch.may_follow(base, start) and result == @sketch.code_after(base, start)
  }

  proof if previous != stretch {
    @number_fits(previous)
    @number_fits(stretch)
    @larger_number_may_follow(previous, stretch)
  } else {
    @same_number_is_a_tie(stretch)
  }

  Column { bits, first_rung } = @columns[(stretch ^ previous).bit_width()]
  @ladder.code_between(first_rung + bits.of(previous), first_rung + bits.of(stretch))
}
