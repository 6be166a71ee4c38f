// Places a ranked group that has several chunks. Its stretches are cut into buckets by their top
// bits, so that each bucket can be sorted and unpacked on any core.

part proofs/spread

import parallel
import ./code { Code, is_blank }
import ./group { Group }
import ./jobs { Cores }
import ./packing { Packing, Ranking }
import ./plan { Plan }
import ./proofs/sketch { Sketch }
import ./radix { Bits, Buckets, low_bits, rises_below, sort_by_bits }
import ./record { Record }
import ./rules { rises }
import ./slopes { Slopes }
import ./survey { Survey, are_chunks }

// A group is cut into buckets by this many of its keys' top bits.
const bucket_bits = 8

// Writes the group's new order. It returns the buckets' bounds, and leaves the codes there for its
// caller to find by comparing records.
internal inline fn spread<R: Record>(
  group: Group<R>,
  take surveys: List<Survey>,
  rankings: [Ranking],
  cuts: [Int],
  packing: Packing,
  edit positions: [Int],
  edit new_codes: [Code],
) -> (List<Int>, Slopes) {
  proved require can_pack(packing, surveys, rankings, cuts),
    packing.sketch.follows_codes(group.codes, group.plan)
  proved require new_codes.size == positions.size, is_blank(new_codes)
  claim is_spread(packing.sketch, positions, new_codes, group.first, result.0)
    and result.0.first() == 0
    and rises(result.0)

  Group { codes, first, plan, .. } = group
  key_bits = packing.key_bits()
  top = Bits.between(max(key_bits.shift, key_bits.end() - bucket_bits), key_bits.end())
  chunks = pack_chunks(surveys, rankings, cuts, packing, top)
  (digits, bounds) = bucket_bounds(chunks, top)
  packed = PackedGroup { chunks, packing, top, codes, plan, first }
  place_buckets<R>(packed, digits, bounds, edit positions, edit new_codes)
  (bounds, joined_slopes(chunks))
}

data PackedChunk {
  buckets: Buckets,
  record_counts: List<Int>,

  // These are about the chunk's stretches in their old order.
  first_ranks: u64,
  last_ranks: u64,
  slopes: Slopes,
}

fn pack_chunks(
  take surveys: List<Survey>,
  rankings: [Ranking],
  cuts: [Int],
  packing: Packing,
  top: Bits,
) -> List<PackedChunk> {
  proved require can_pack(packing, surveys, rankings, cuts)
  claim are_packed(result, packing, top)

  var marks_before: List<Int> = [0], waiting = surveys
  for chunk, found in waiting {
    invariant marks_before.size == chunk + 1
      and every at, count in marks_before { count == packing.sketch.marks_before(cuts[at]).size }

    marks_before.push(marks_before[chunk] + found.marks.size)
  }

  // Each survey is freed once it's packed, so that the next chunk can have its memory.
  chunks = parallel.map_parts(
    edit waiting,
    List.filled_by(waiting.size + 1, chunk => chunk),
    (chunk, edit part) => {
      invariant every later in chunk..waiting.size { waiting[later] == (old surveys)[later] }

      found = replace(edit part[0], Survey { bounds: [] })
      stretches = packing.pack(found, rankings, chunk, cuts[chunk], marks_before[chunk])
      PackedChunk(stretches, packing, top)
    },
  )

  prove every at, chunk in chunks { is_packed(chunk, packing, top, cuts[at], cuts[at + 1]) }
  chunks
}

fn PackedChunk.new(stretches: [u64], packing: Packing, top: Bits) -> PackedChunk {
  claim result.buckets.unsorted == stretches and result.buckets.digit == top

  buckets = Buckets(stretches, top)
  PackedChunk {
    record_counts: List.filled_by(
      Int(top.mask) + 1,
      digit => packing.record_count(buckets.get(digit)),
    ),
    buckets,
    first_ranks: packing.ranks_of(stretches[0]),
    last_ranks: packing.ranks_of(stretches[stretches.size - 1]),
    slopes: packing.slopes(stretches),
  }
}

fn joined_slopes(chunks: [PackedChunk]) -> Slopes {
  var slopes = chunks[0].slopes
  for at in 1..chunks.size {
    slopes.count(chunks[at - 1].last_ranks, chunks[at].first_ranks)
    slopes = slopes.plus(chunks[at].slopes)
  }

  slopes
}

// The digits whose buckets aren't empty, and where their records start and end in the new order.
fn bucket_bounds(chunks: [PackedChunk], top: Bits) -> (List<Int>, List<Int>) {
  claim rises(result.0)
    and rises(result.1)
    and result.1.size == result.0.size + 1
    and result.1[0] == 0

  var digits = List<Int>(), bounds: List<Int> = [0]
  for digit in 0..=Int(top.mask) {
    count = chunks.sum(chunk => chunk.record_counts[digit])
    if count > 0 {
      bounds.push(bounds[digits.size] + count)
      digits.push(digit)
    }
  }

  (digits, bounds)
}

// All that it takes to write any of a group's buckets.
data PackedGroup<F: Key + Copy> {
  chunks: [PackedChunk],
  packing: read Packing,
  top: Bits,
  codes: [Code],
  plan: read Plan<F>,
  first: Int,
}

// The two lists begin at bounds[0].
fn place_buckets<R: Record>(
  group: PackedGroup<R.Field>,
  digits: [Int],
  bounds: [Int],
  edit positions: [Int],
  edit new_codes: [Code],
) {
  require digits.size > 0, bounds.size == digits.size + 1
  proved require group.is_ready(),
    rises(digits),
    new_codes.size == positions.size,
    is_blank(new_codes)
  claim group.has_placed(digits, bounds, positions, new_codes)

  if digits is [digit] {
    return group.place_bucket(digit, edit positions, edit new_codes)
  }

  _ = Cores<R>.in_halves(
    edit positions,
    edit new_codes,
    bounds,
    (start, end, edit half_positions, edit half_codes) => {
      // allow(may-not-terminate): Each level halves the buckets.
      place_buckets<R>(
        group,
        digits[start..end],
        bounds[start..=end],
        edit half_positions,
        edit half_codes,
      )
    },
  )

  proof group.halves_join(digits, bounds, positions, new_codes, bounds.size / 2)
}

fn PackedGroup.place_bucket(self, digit: Int, edit positions: [Int], edit new_codes: [Code]) {
  proved require @is_ready(), is_blank(new_codes)
  claim @packing.sketch.is_laid_out(positions, new_codes, @first)
  claim @starts_in(positions, digit) and @ends_in(positions, digit)

  var stretches = List<u64>()
  stretches.reserve_exact(@chunks.sum(chunk => chunk.buckets.get(digit).size))
  for done, chunk in @chunks {
    invariant @is_bucket(stretches, digit) and rises_below(stretches, @packing.low_width())
    invariant every later in done..@chunks.size {
      start_sooner(@packing, stretches, @chunks[later].buckets.unsorted)
    }

    bucket = chunk.buckets.get(digit)
    proof later_stretches_rise(@packing, stretches, bucket)
    stretches.extend(bucket)
  }

  sort_by_bits(edit stretches, Bits.between(@packing.key_bits().shift, @top.shift))
  proof one_digit_keeps_the_order(stretches, @top, digit)
  @packing.unpack(stretches, @codes, @plan, @first, edit positions, edit new_codes)
}
