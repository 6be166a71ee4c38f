// How a number's fields of bits are written and compared, and why sorting by digits works.

part of radix

internal spec fn low_bits(number: u64, count: Int) -> u64 {
  opaque

  if 0 <= count < 64 { number & ((u64(1) <<% count) -% 1) } else { number }
}

// The numbers' lowest `count` bits rise.
internal spec fn rises_below(numbers: [u64], count: Int) -> Bool {
  every later in 0..numbers.size {
    every at in 0..later {
      low_bits(numbers[at], count) < low_bits(numbers[later], count)
    }
  }
}

spec fn digits_of(numbers: [u64], digit: Bits) -> [Int] { numbers.map(number => digit.of(number)) }

internal proof fn digit_decides(bits: Bits, a: u64, b: u64) {
  claim (low_bits(a, bits.end()) < low_bits(b, bits.end()))
    == (bits.of(a) < bits.of(b)
      or (bits.of(a) == bits.of(b) and low_bits(a, bits.shift) < low_bits(b, bits.shift)))

  digit_is_on_top(bits, a)
}

proof fn mask_is_ones(bits: Bits) {
  claim bits.mask == (u64(1) <<% (bits.end() - bits.shift)) -% 1
}

proof fn digit_is_on_top(bits: Bits, number: u64) {
  claim low_bits(number, bits.end()) >> bits.shift == bits.of(number)
  claim low_bits(low_bits(number, bits.end()), bits.shift) == low_bits(number, bits.shift)

  mask_is_ones(bits)
}

proof fn masks_nest(number: u64, start: Int, end: Int) {
  require 0 <= start <= end < 64
  claim low_bits(number, end) >> start == low_bits(number >> start, end - start)
  claim low_bits(low_bits(number, end), start) == low_bits(number, start)
}

proof fn top_decides(a: u64, b: u64, count: Int) {
  require 0 <= count < 64
  claim (a < b)
    == (a >> count < b >> count
      or (a >> count == b >> count and low_bits(a, count) < low_bits(b, count)))

  claim ((b ^ a).bit_width() <= count) == (a >> count == b >> count)
}

internal proof fn short_number_is_low(number: u64, count: Int) {
  require number.bit_width() <= count < 64
  claim low_bits(number, count) == number
}

internal proof fn short_number_misses(bits: Bits, number: u64) {
  claim if number.bit_width() <= bits.shift { bits.of(number) == 0 }
}

// Two numbers agree above their top difference, and the field that has it decides.
internal proof fn top_difference_decides(bits: Bits, a: u64, b: u64) {
  spec width = (b ^ a).bit_width()

  claim a == b or width > 0
  claim if width <= bits.shift { bits.of(a) == bits.of(b) }
  claim if a < b and bits.shift < width <= bits.end() { bits.of(a) < bits.of(b) }

  mask_is_ones(bits)
  top_decides(a, b, bits.shift)
  top_decides(a, b, bits.end())
  top_decides(a >> bits.shift, b >> bits.shift, bits.end() - bits.shift)
  shifts_add_up(a, bits.shift, bits.end())
  shifts_add_up(b, bits.shift, bits.end())
}

proof fn shifts_add_up(number: u64, start: Int, end: Int) {
  require 0 <= start <= end < 64
  claim (number >> start) >> (end - start) == number >> end
}

internal proof fn value_is_written(bits: Bits, number: u64, value: Int) {
  spec written = number | bits.with_value(value)

  require 0 <= value <= bits.mask

  claim if bits.of(number) == 0 { bits.of(written) == value }
  claim written.bit_width() <= max(number.bit_width(), bits.end())

  value_stays_inside(bits, u64(value))
  union_is_no_wider(number, bits.with_value(value), max(number.bit_width(), bits.end()))
}

proof fn value_stays_inside(bits: Bits, value: u64) {
  spec shifted = value <<% bits.shift

  require value <= bits.mask

  claim bits.of(shifted) == value and low_bits(shifted, bits.shift) == 0
  claim shifted.bit_width() <= bits.end()
}

internal proof fn difference_is_no_wider(a: u64, b: u64, width: Int) {
  require a.bit_width() <= width <= 64, b.bit_width() <= width
  claim (b ^ a).bit_width() <= width
}

proof fn union_is_no_wider(a: u64, b: u64, width: Int) {
  require a.bit_width() <= width <= 64, b.bit_width() <= width
  claim (a | b).bit_width() <= width
}

internal proof fn other_bits_are_kept(bits: Bits, number: u64, value: Int, other: Bits) {
  require 0 <= value <= bits.mask, other.end() <= bits.shift or bits.end() <= other.shift
  claim other.of(number | bits.with_value(value)) == other.of(number)

  shifted = bits.with_value(value)
  value_stays_inside(bits, u64(value))
  prove other.of(shifted) == 0 by {
    short_number_misses(other, shifted)
    digit_is_on_top(other, shifted)
    if other.end() <= bits.shift { masks_nest(shifted, other.end(), bits.shift) }
  }

  zeros_change_nothing(other, number, shifted)
}

proof fn zeros_change_nothing(bits: Bits, number: u64, other: u64) {
  require bits.of(other) == 0
  claim bits.of(number | other) == bits.of(number)
}

proof fn Buckets.are_in_order(self, at: Int, later: Int, count: Int) {
  spec a = @numbers[at]
  spec b = @numbers[later]

  require 0 <= at < later < @numbers.size, rises_below(@unsorted, count)

  claim @digit.of(a) < @digit.of(b)
    or (@digit.of(a) == @digit.of(b) and low_bits(a, count) < low_bits(b, count))

  counting.items_rise(digits_of(@unsorted, @digit), at, later)
}

proof fn Buckets.sort_one_more_digit(self) {
  require rises_below(@unsorted, @digit.shift)
  claim rises_below(@numbers, @digit.end())

  prove every later in 0..@numbers.size {
    every at in 0..later {
      low_bits(@numbers[at], @digit.end()) < low_bits(@numbers[later], @digit.end())
    }
  } by {
    @are_in_order(at, later, @digit.shift)
    digit_decides(@digit, @numbers[at], @numbers[later])
  }
}

proof fn Buckets.bucket_is_in_order(self, digit: Int, start: Int, end: Int) {
  require 0 <= digit < @ends.size,
    start <= end,
    end == @ends[digit],
    start == (@ends.get(digit - 1) else 0)
  claim every slot in start..end { @digit.of(@numbers[slot]) == digit }
  claim every count in 0..64 {
    if rises_below(@unsorted, count) { rises_below(@numbers[start..end], count) }
  }

  digits = digits_of(@unsorted, @digit)
  prove every slot in start..end { @digit.of(@numbers[slot]) == digit } by {
    counting.pile_has_key(digits, digit, slot)
    counting.pile_has_key(digits, digit + 1, slot)
  }

  prove every count in 0..64 {
    every later in start..end {
      every at in start..later {
        if rises_below(@unsorted, count) {
          low_bits(@numbers[at], count) < low_bits(@numbers[later], count)
        }
      }
    }
  } by {
    @are_in_order(at, later, count)
  }
}
