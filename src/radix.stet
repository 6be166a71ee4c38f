// Stable sorting of numbers by some of their bits.

part proofs/radix

import ./proofs/counting { first_slot, item_at, next_slot, tally }

// The counts of a digit this wide still fit in the nearest cache.
const max_digit_bits = 11

// Some neighboring bits of a number.
internal type Bits { internal readonly shift: Int where 0 <= it < 64, internal readonly mask: u64 }
  claim (@mask & (@mask +% 1)) == 0 and @shift + @mask.bit_width() < 64 and @mask < 1 << 63

// The bits from `shift` up that are needed to hold any number up to `largest`, if there's room.
internal fn Bits.holding(largest: Int, shift: Int) -> Bits? {
  claim if result is some(bits) { bits.shift == shift and largest <= bits.mask }

  width = u64(largest).bit_width()
  if shift + width < 64 { Bits.between(shift, shift + width) } else { none }
}

internal fn Bits.between(start: Int, end: Int) -> Bits {
  require 0 <= start <= end < 64
  claim result.shift == start and result.end() == end

  Bits { shift: start, mask: (u64(1) << (end - start)) - 1 }
}

internal fn Bits.end(self) -> Int { @shift + @mask.bit_width() }

internal inline fn Bits.of(self, number: u64) -> Int { Int((number >> @shift) & @mask) }

// A number that has `value` in these bits, and nothing in the others. Its callers prove that it
// fits.
internal inline fn Bits.with_value(self, value: Int) -> u64 { u64(value) <<% @shift }

internal fn sort_by_bits(edit numbers: List<u64>, bits: Bits) {
  claim every number in numbers { (old numbers).has(number) }
  claim if rises_below(old numbers, bits.shift) { rises_below(numbers, bits.end()) }

  width = bits.mask.bit_width()
  passes = width.ceil_div(max_digit_bits)
  var start: Int = bits.shift
  for pass in 0..passes {
    invariant pass < passes or start == bits.end()
    invariant every number in numbers { (old numbers).has(number) }

    // Each pass puts one more digit in order.
    invariant if rises_below(old numbers, bits.shift) { rises_below(numbers, start) }

    end = bits.shift + width * (pass + 1) / passes
    buckets = Buckets(numbers, Bits.between(start, end))
    proof if rises_below(numbers, start) { buckets.sort_one_more_digit() }
    numbers = take buckets.numbers
    start = end
  }
}

// Numbers in order of one digit. Those with the same digit keep the order that they had.
internal type Buckets {
  numbers: List<u64>,
  ends: List<Int>,
  internal readonly unsorted: ProofOnly<List<u64>>,
  internal readonly digit: ProofOnly<Bits>,
}
  claim @numbers.size == @unsorted.size and every slot, number in @numbers {
    number == @unsorted[item_at(digits_of(@unsorted, @digit), slot)]
  }
  claim every digit, end in @ends { end == first_slot(digits_of(@unsorted, @digit), digit + 1) }

internal fn Buckets.new(unsorted: [u64], digit: Bits) -> Buckets {
  claim result.unsorted == unsorted and result.digit == digit

  spec digits = digits_of(unsorted, digit)
  var ends = List.filled(Int(digit.mask) + 1, 0), total = 0
  for done, number in unsorted {
    invariant every at, count in ends { count == tally(digits, at, done) }

    ends[digit.of(number)] += 1
  }

  proof counting.piles_meet(digits, 0)
  prove every at in 0..ends.size {
    first_slot(digits, at + 1) == next_slot(digits, at, digits.size)
  } by {
    counting.piles_meet(digits, at)
  }

  for done in 0..ends.size {
    invariant total == first_slot(digits, done)
    invariant every at, end in ends {
      end == if at < done { first_slot(digits, at) } else { tally(digits, at, digits.size) }
    }

    total += replace(edit ends[done], total)
  }

  var numbers = List.filled(unsorted.size, u64(0))
  for done, number in unsorted {
    invariant every at, next in ends { next == next_slot(digits, at, done) }
    invariant every slot, placed in numbers {
      if item_at(digits, slot) < done { placed == unsorted[item_at(digits, slot)] }
    }

    proof counting.item_has_slot(digits, done)
    edit end = ends[digit.of(number)]
    numbers[end] = number
    end += 1
  }

  Buckets { numbers, ends, unsorted: proof_only(unsorted), digit: proof_only(digit) }
}

internal fn Buckets.get(self, digit: Int) -> [u64] {
  claim every number in result { @unsorted.has(number) and @digit.of(number) == digit }
  claim every count in 0..64 {
    if rises_below(@unsorted, count) { rises_below(result, count) }
  }

  start = if digit == 0 { 0 } else { @ends[digit - 1] }
  bucket = @numbers[start..@ends[digit]]
  proof @bucket_is_in_order(digit, start, @ends[digit])
  bucket
}
