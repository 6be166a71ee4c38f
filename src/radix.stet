// Stable sorting of numbers by some of their bits.

// The counts of a digit this wide still fit in the nearest cache.
const max_digit_bits = 11

// Some neighboring bits of a number.
internal data Bits { shift: Int where 0 <= it < 64, mask: u64 }

// The bits from `shift` up that are needed to hold any number up to `largest`, if there's room.
internal fn Bits.holding(largest: Int, shift: Int) -> Bits? {
  width = u64(largest).bit_width()
  if shift + width < 64 { Bits.between(shift, shift + width) } else { none }
}

internal fn Bits.between(start: Int, end: Int) -> Bits {
  require 0 <= start <= end < 64

  Bits { shift: start, mask: (u64(1) << (end - start)) - 1 }
}

internal fn Bits.end(self) -> Int { @shift + @mask.bit_width() }

internal inline fn Bits.of(self, number: u64) -> Int { Int((number >> @shift) & @mask) }

// A number that has `value` in these bits, and nothing in the others.
internal inline fn Bits.with_value(self, value: Int) -> u64 { u64(value) << @shift }

internal fn sort_by_bits(edit numbers: List<u64>, bits: Bits) {
  width = bits.mask.bit_width()
  passes = width.ceil_div(max_digit_bits)
  for pass in 0..passes {
    digit =
      Bits.between(bits.shift + width * pass / passes, bits.shift + width * (pass + 1) / passes)
    numbers = Buckets(numbers, digit).numbers
  }
}

// Numbers in order of one digit. Those with the same digit keep the order that they had.
internal type Buckets { numbers: List<u64>, ends: List<Int> }

internal fn Buckets.new(unsorted: [u64], digit: Bits) -> Buckets {
  var ends = List.filled(Int(digit.mask) + 1, 0), total = 0
  for number in unsorted { ends[digit.of(number)] += 1 }
  for edit end in ends { total += replace(edit end, total) }

  var numbers = List.filled(unsorted.size, u64(0))
  for number in unsorted {
    edit end = ends[digit.of(number)]
    numbers[end] = number
    end += 1
  }

  Buckets { numbers, ends }
}

internal fn Buckets.get(self, digit: Int) -> [u64] {
  @numbers[(if digit == 0 { 0 } else { @ends[digit - 1] })..@ends[digit]]
}
