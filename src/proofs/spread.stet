// Why each bucket is in order, and why the buckets join up.

part of spread

spec fn can_pack(packing: Packing, surveys: [Survey], rankings: [Ranking], cuts: [Int]) -> Bool {
  packing.is_ready()
    and rankings == packing.sketch.rankings
    and are_chunks(surveys, packing.sketch, cuts)
    and every found in surveys { packing.has_room_for(found) }
}

// The positions follow the sketch, and so do the codes that aren't at a seam between two buckets.
internal spec fn is_spread(
  sketch: Sketch,
  positions: [Int],
  codes: [Code],
  first: Int,
  bounds: [Int],
) -> Bool {
  sketch.is_order(positions, first)
    and codes.size == positions.size
    and bounds.size >= 2
    and every slot in 1..codes.size {
      is_seam(bounds, bounds[0] + slot)
        or codes[slot] == sketch.code_after(positions[slot - 1] - first, positions[slot] - first)
    }
}

spec fn is_seam(bounds: [Int], slot: Int) -> Bool {
  any at in 1..bounds.size - 1 { bounds[at] == slot }
}

spec fn is_packed(chunk: PackedChunk, packing: Packing, top: Bits, start: Int, end: Int) -> Bool {
  chunk.buckets.digit == top
    and rises_below(chunk.buckets.unsorted, packing.low_width())
    and every stretch in chunk.buckets.unsorted {
      packing.is_packed(stretch) and start <= packing.start_of(stretch) < end
    }
}

spec fn are_packed(chunks: [PackedChunk], packing: Packing, top: Bits) -> Bool {
  every later, chunk in chunks {
    is_packed(chunk, packing, top, 0, packing.sketch.size()) and every at in 0..later {
      start_sooner(packing, chunks[at].buckets.unsorted, chunk.buckets.unsorted)
    }
  }
}

spec fn start_sooner(packing: Packing, stretches: [u64], others: [u64]) -> Bool {
  every stretch in stretches {
    every other in others { packing.start_of(stretch) < packing.start_of(other) }
  }
}

spec fn PackedGroup.is_ready(self) -> Bool {
  @packing.is_ready()
    and @packing.sketch.follows_codes(@codes, @plan)
    and @top.end() == @packing.width()
    and are_packed(@chunks, @packing, @top)
}

spec fn PackedGroup.is_in_bucket(self, stretch: u64, digit: Int) -> Bool {
  @packing.is_packed(stretch) and @top.of(stretch) == digit
}

spec fn PackedGroup.is_bucket(self, stretches: [u64], digit: Int) -> Bool {
  every stretch in stretches { @is_in_bucket(stretch, digit) }
}

spec fn PackedGroup.starts_in(self, positions: [Int], digit: Int) -> Bool {
  positions.size > 0 and any stretch: u64 {
    @is_in_bucket(stretch, digit) and positions[0] == @first + @packing.start_of(stretch)
  }
}

spec fn PackedGroup.ends_in(self, positions: [Int], digit: Int) -> Bool {
  positions.size > 0 and any stretch: u64 {
    @is_in_bucket(stretch, digit)
      and positions[positions.size - 1] == @first + @packing.last_of(stretch)
  }
}

spec fn PackedGroup.has_placed(
  self,
  digits: [Int],
  bounds: [Int],
  positions: [Int],
  codes: [Code],
) -> Bool {
  digits.size > 0
    and is_spread(@packing.sketch, positions, codes, @first, bounds)
    and @starts_in(positions, digits[0])
    and @ends_in(positions, digits[digits.size - 1])
}

proof fn later_stretches_rise(packing: Packing, stretches: [u64], others: [u64]) {
  spec width = packing.low_width()

  require packing.is_ready(), start_sooner(packing, stretches, others)
  require rises_below(stretches, width), every stretch in stretches { packing.is_packed(stretch) }
  require rises_below(others, width), every other in others { packing.is_packed(other) }

  claim rises_below(stretches + others, width)

  prove every stretch in stretches {
    every other in others {
      low_bits(stretch, packing.low_width()) < low_bits(other, packing.low_width())
    }
  } by {
    packing.low_bits_rise(stretch, other)
  }
}

proof fn one_digit_keeps_the_order(stretches: [u64], top: Bits, digit: Int) {
  require rises_below(stretches, top.shift), every stretch in stretches { top.of(stretch) == digit }
  claim rises_below(stretches, top.end())

  prove every later in 0..stretches.size {
    every at in 0..later {
      low_bits(stretches[at], top.end()) < low_bits(stretches[later], top.end())
    }
  } by {
    radix.digit_decides(top, stretches[at], stretches[later])
  }
}

proof fn PackedGroup.halves_join(
  self,
  digits: [Int],
  bounds: [Int],
  positions: [Int],
  codes: [Code],
  half: Int,
) {
  spec cut = bounds[half] - bounds[0]

  require @is_ready(), rises(digits), 0 < half < digits.size, bounds.size == digits.size + 1
  require 0 <= cut <= positions.size, codes.size == positions.size
  require @has_placed(digits[..half], bounds[..=half], positions[..cut], codes[..cut])
  require @has_placed(digits[half..], bounds[half..], positions[cut..], codes[cut..])

  claim @has_placed(digits, bounds, positions, codes)

  prove every a: u64 {
    every b: u64 {
      if @is_in_bucket(a, digits[half - 1]) and @is_in_bucket(b, digits[half]) {
        @packing.sketch.may_follow(@packing.last_of(a), @packing.start_of(b))
      }
    }
  } by {
    radix.digit_decides(@top, a, b)
    @packing.number_fits(a)
    @packing.number_fits(b)
    @packing.larger_number_may_follow(a, b)
  }
}
