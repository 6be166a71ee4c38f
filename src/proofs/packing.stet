// What a packed number holds, and why sorted numbers are sorted stretches.

part of packing

spec fn holds_at(rungs: [Code], first: Int, codes: [Code]) -> Bool {
  0 <= first <= rungs.size - codes.size and rungs[first..first + codes.size] == codes
}

// The fields that are below the ranks.
spec fn Packing.has_low_fields(self) -> Bool {
  @followers.shift == 0
    and @start.shift == @followers.end()
    and @marks.shift == @start.end()
    and @sketch.size() - 1 <= @start.mask
    and @sketch.marks().size <= @marks.mask
    and holds_at(@ladder.codes, 1, @sketch.marks())
    and every width in 0..@marks.end() + 1 {
      Column { bits, first_rung } = @columns[width]
      first_rung == 0 and if width <= @marks.shift { bits.mask == 0 } else { bits == @marks }
    }
}

// The fields of the merge keys from `first_key` on.
spec fn Packing.has_rank_fields(self, first_key: Int) -> Bool {
  first_key >= 0
    and first_key + @ranks.size == @sketch.rankings.size
    and (every at, bits in @ranks {
      bits.shift == (@ranks.get(at + 1) else @marks).end()
        and bits.shift >= @marks.end()
        and every lower in at + 1..@ranks.size { @ranks[lower].end() <= bits.shift }
    })
    and every at, bits in @ranks {
      has_column(@columns, @ladder.codes, bits, @sketch.rankings[first_key + at].codes)
    }
}

spec fn has_column(columns: [Column; 65], rungs: [Code], bits: Bits, codes: [Code]) -> Bool {
  codes.size - 1 <= bits.mask and every width in bits.shift + 1..bits.end() + 1 {
    columns[width].bits == bits and holds_at(rungs, columns[width].first_rung, codes)
  }
}

internal spec fn Packing.is_ready(self) -> Bool {
  @sketch.is_ranked() and @has_low_fields() and @has_rank_fields(0)
}

internal spec fn Packing.has_room_for(self, survey: Survey) -> Bool {
  survey.longest_stretch - 1 <= @followers.mask
}

internal spec fn Packing.start_of(self, stretch: u64) -> Int { @start.of(stretch) }

internal spec fn Packing.last_of(self, stretch: u64) -> Int {
  @start.of(stretch) + @followers.of(stretch)
}

// The number is one of the sketch's stretches, with the ranks of the first `keys` merge keys.
spec fn Packing.is_packed_up_to(self, stretch: u64, keys: Int) -> Bool {
  opaque

  start = @start_of(stretch)
  @sketch.is_stretch(start, @last_of(stretch) + 1)
    and @marks.of(stretch) == @sketch.marks_before(start + 1).size
    and stretch.bit_width() <= @width()
    and every key, bits in @ranks {
      bits.of(stretch) == if key < keys { @sketch.rank(key, start) } else { 0 }
    }
}

internal spec fn Packing.is_packed(self, stretch: u64) -> Bool {
  @is_packed_up_to(stretch, @ranks.size)
}

internal spec fn Packing.low_width(self) -> Int { @marks.end() }

internal spec fn Packing.width(self) -> Int { (@ranks.first() else @marks).end() }

proof fn Packing.low_fields_are_written(self, marks: Int, start: Int, followers: Int) {
  spec stretch = @low_fields(marks, start, followers)

  require @is_ready(),
    @sketch.is_stretch(start, start + followers + 1),
    followers <= @followers.mask
  require marks == @sketch.marks_before(start + 1).size

  claim @is_packed_up_to(stretch, 0) and @start_of(stretch) == start

  @sketch.marks_grow(start + 1, @sketch.size())
  three_fields_are_written(@followers, @start, @marks, followers, start, marks)
  number = @low_fields(marks, start, followers)
  prove every bits in @ranks { bits.of(number) == 0 } by { radix.short_number_misses(bits, number) }
}

proof fn three_fields_are_written(low: Bits, middle: Bits, high: Bits, a: Int, b: Int, c: Int) {
  spec number = u64(a) | middle.with_value(b) | high.with_value(c)

  require low.shift == 0, middle.shift == low.end(), high.shift == middle.end()
  require 0 <= a <= low.mask, 0 <= b <= middle.mask, 0 <= c <= high.mask

  claim low.of(number) == a and middle.of(number) == b and high.of(number) == c
  claim number.bit_width() <= high.end()

  two = u64(a) | middle.with_value(b)
  radix.value_is_written(low, 0, a)
  radix.short_number_misses(middle, u64(a))
  radix.value_is_written(middle, u64(a), b)
  radix.other_bits_are_kept(middle, u64(a), b, low)
  radix.short_number_misses(high, two)
  radix.value_is_written(high, two, c)
  radix.other_bits_are_kept(high, two, c, middle)
}

proof fn Packing.rank_is_written(self, stretch: u64, key: Int) {
  spec written = stretch | @ranks[key].with_value(@sketch.rank(key, @start_of(stretch)))

  require @is_ready(), 0 <= key < @ranks.size, @is_packed_up_to(stretch, key)

  claim @is_packed_up_to(written, key + 1) and @start_of(written) == @start_of(stretch)

  unfold @is_packed_up_to(stretch, key)
  (bits, rank) = (@ranks[key], @sketch.rank(key, @start_of(stretch)))
  radix.value_is_written(bits, stretch, rank)
  radix.other_bits_are_kept(bits, stretch, rank, @followers)
  radix.other_bits_are_kept(bits, stretch, rank, @start)
  prove every at, other in @ranks {
    if at != key {
      other.of(stretch | bits.with_value(rank)) == other.of(stretch)
    }
  }
}

// Below their ranks, numbers are in the old order of their stretches.
internal proof fn Packing.low_bits_rise(self, a: u64, b: u64) {
  require @is_ready(), @is_packed(a), @is_packed(b), @start_of(a) < @start_of(b)
  claim radix.low_bits(a, @low_width()) < radix.low_bits(b, @low_width())

  @sketch.marks_grow(@start_of(a) + 1, @start_of(b) + 1)
  radix.digit_decides(@start, a, b)
  radix.digit_decides(@marks, a, b)
}

internal proof fn Packing.number_fits(self, stretch: u64) {
  require @is_packed(stretch)
  claim radix.low_bits(stretch, @width()) == stretch

  radix.short_number_is_low(stretch, @width())
}

// The merge key whose field has the top bit of a number that's this wide.
spec fn Packing.key_at(self, width: Int, key: Int) -> Int {
  require @has_rank_fields(0), 0 <= key < @ranks.size, @marks.end() < width <= @ranks[key].end()
  decreases @ranks.size - key
  claim key <= result < @ranks.size and @ranks[result].shift < width <= @ranks[result].end()

  if width > @ranks[key].shift { key } else { @key_at(width, key + 1) }
}

// The rungs of the column in which two numbers differ give the code of the later one's first
// record.
spec fn Packing.finds_code(self, a: u64, b: u64) -> Bool {
  Column { bits, first_rung } = @columns[(b ^ a).bit_width()]
  (base, rung) = (first_rung + bits.of(a), first_rung + bits.of(b))
  rung < @ladder.codes.size
    and (0 <= base < rung or (base == 0 and rung == 0))
    and combined(@ladder.codes[base + 1..rung + 1]) == @sketch.code_after(@last_of(a), @start_of(b))
}

internal proof fn Packing.larger_number_may_follow(self, a: u64, b: u64) {
  require @is_ready(), @is_packed(a), @is_packed(b), a < b
  claim @sketch.may_follow(@last_of(a), @start_of(b)) and @finds_code(a, b)

  if (b ^ a).bit_width() > @marks.end() { @ranks_differ(a, b) } else { @ranks_tie(a, b) }
}

proof fn Packing.same_number_is_a_tie(self, stretch: u64) {
  require @has_low_fields()
  claim (stretch ^ stretch).bit_width() == 0
  claim @columns[0].first_rung == 0 and @columns[0].bits.of(stretch) == 0
}

proof fn Packing.ranks_differ(self, a: u64, b: u64) {
  require @is_ready(), @is_packed(a), @is_packed(b), a < b, (b ^ a).bit_width() > @marks.end()
  claim @sketch.may_follow(@last_of(a), @start_of(b)) and @finds_code(a, b)

  (base, at, width) = (@last_of(a), @start_of(b), (b ^ a).bit_width())
  @higher_ranks_agree(a, b)
  radix.difference_is_no_wider(a, b, @width())
  key = @key_at(width, 0)
  radix.top_difference_decides(@ranks[key], a, b)
  prove @sketch.deciding_key(base, at) == key
  part_is_held(
    @ladder.codes,
    @columns[width].first_rung,
    @sketch.rankings[key].codes,
    @sketch.rank(key, base) + 1,
    @sketch.rank(key, at) + 1,
  )
}

proof fn Packing.ranks_tie(self, a: u64, b: u64) {
  require @is_ready(), @is_packed(a), @is_packed(b), a < b, (b ^ a).bit_width() <= @marks.end()
  claim @sketch.may_follow(@last_of(a), @start_of(b)) and @finds_code(a, b)

  (base, at) = (@last_of(a), @start_of(b))
  @higher_ranks_agree(a, b)
  prove @sketch.deciding_key(base, at) is none
  radix.top_difference_decides(@marks, a, b)
  prove base < at by {
    radix.top_difference_decides(@start, a, b)
    radix.top_difference_decides(@followers, a, b)
    if at <= @start_of(a) { @sketch.marks_grow(at + 1, @start_of(a) + 1) }
  }

  @sketch.marks_grow(at + 1, @sketch.size())
  part_is_held(@ladder.codes, 1, @sketch.marks(), @marks.of(a), @marks.of(b))
  unfold @sketch.code_after(base, at)
}

proof fn Packing.higher_ranks_agree(self, a: u64, b: u64) {
  spec base = @last_of(a)
  spec at = @start_of(b)

  require @is_ready(), @is_packed(a), @is_packed(b)

  claim @sketch.is_stretch(@start_of(a), base + 1) and @sketch.is_stretch(at, @last_of(b) + 1)
  claim @marks.of(a) == @sketch.marks_before(base + 1).size
    and @marks.of(b) == @sketch.marks_before(at + 1).size
  claim every key, bits in @ranks {
    bits.of(a) == @sketch.rank(key, base) and bits.of(b) == @sketch.rank(key, at)
  }

  claim every key, bits in @ranks {
    if (b ^ a).bit_width() <= bits.shift { @sketch.rank(key, base) == @sketch.rank(key, at) }
  } by {
    radix.top_difference_decides(bits, a, b)
  }

  unfold @is_packed_up_to(a, @ranks.size)
  unfold @is_packed_up_to(b, @ranks.size)
  @sketch.stretch_is_even(@start_of(a), @last_of(a) + 1, @last_of(a))
}

proof fn part_is_held(rungs: [Code], first: Int, codes: [Code], start: Int, end: Int) {
  require holds_at(rungs, first, codes), 0 <= start <= end <= codes.size
  claim combined(rungs[first + start..first + end]) == combined(codes[start..end])
}

// The records from `start` on have been written from `slot` to the end of the positions.
proof fn stretch_is_laid_out(
  sketch: Sketch,
  positions: [Int],
  codes: [Code],
  first: Int,
  slot: Int,
  start: Int,
) {
  require sketch.is_ranked(),
    slot >= 0,
    sketch.is_stretch(start, start + positions.size - slot),
    codes.size == positions.size
  require sketch.is_laid_out(positions[..slot], codes[..slot], first)
  require every at in slot..positions.size { positions[at] == first + start + at - slot }
  require every at in slot + 1..codes.size { codes[at] == sketch.kept_code(start + at - slot) }
  require slot == 0
    or (sketch.may_follow(positions[slot - 1] - first, start)
      and codes[slot] == sketch.code_after(positions[slot - 1] - first, start))
  claim sketch.is_laid_out(positions, codes, first)
}

internal spec fn all_marks(surveys: [Survey], count: Int) -> [Code] {
  require 0 <= count <= surveys.size
  decreases count
  claim result.size == surveys[..count].sum(survey => survey.marks.size)

  if count == 0 {
    []
  } else {
    all_marks(surveys, count - 1) + surveys[count - 1].marks.map(mark => mark.code)
  }
}

// A chunk's numbers from `from` to `end` are its stretches, with the ranks of the first `keys`
// keys.
spec fn Packing.are_packed(
  self,
  stretches: [u64],
  bounds: [u32],
  first: Int,
  from: Int,
  end: Int,
  keys: Int,
) -> Bool {
  0 <= from
    and end <= stretches.size
    and bounds.size == stretches.size + 1
    and every at in from..end {
      @is_packed_up_to(stretches[at], keys) and @start_of(stretches[at]) == first + bounds[at]
    }
}

proof fn Packing.chunk_rises(self, stretches: [u64], bounds: [u32], first: Int) {
  require @is_ready(), @are_packed(stretches, bounds, first, 0, stretches.size, @ranks.size)
  require every at in 0..stretches.size { bounds[at] < bounds[at + 1] }
  claim radix.rises_below(stretches, @low_width())

  prove every later in 0..stretches.size {
    every at in 0..later {
      radix.low_bits(stretches[at], @low_width()) < radix.low_bits(stretches[later], @low_width())
    }
  } by {
    @low_bits_rise(stretches[at], stretches[later])
  }
}
