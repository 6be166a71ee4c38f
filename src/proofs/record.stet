// What a value's words are, in plain arithmetic, and why values sort as their words do.

part of record

internal spec fn Value.kind(self) -> Int {
  match self {
    :absent => 0
    :int(_) => 1
    :text(_) => 2
  }
}

// The bits of the word with this number.
internal spec fn Value.bits(self, number: Int) -> Int {
  claim 0 <= result < 1 << 64

  match self {
    :absent => 0
    :int(n) => n + (1 << 63)
    :text(bytes) => packed(bytes, 7 * number)
  }
}

internal spec fn Value.has_word(self, number: Int) -> Bool {
  number == 0 or (self is :text(bytes) and 0 < 7 * number < bytes.size)
}

// The number of the first word in which two values differ, or of their last if they're equal.
internal spec fn shared_words(a: Value, b: Value) -> Int {
  claim 0 <= result < (1 << 46) - 1 and a.has_word(result) and b.has_word(result)

  if (a, b) is (:text(x), :text(y)) { shared_text_words(x, y, 0) } else { 0 }
}

spec fn shared_text_words(a: [u8], b: [u8], number: Int) -> Int {
  require number >= 0
  decreases a.size - 7 * number
  claim result >= number and (result == number or 7 * result < min(a.size, b.size))

  at = 7 * number
  if at + 7 >= min(a.size, b.size) or packed(a, at) != packed(b, at) { return number }
  shared_text_words(a, b, number + 1)
}

spec fn packed(bytes: [u8], at: Int) -> Int {
  opaque

  claim 0 <= result < 1 << 64 and result % 256 == max(0, min(bytes.size - at, 8))

  seven_bytes(bytes, at) * 256 + max(0, min(bytes.size - at, 8))
}

spec fn seven_bytes(bytes: [u8], at: Int) -> Int {
  claim 0 <= result < 1 << 56

  (padded(bytes, at) << 48)
    + (padded(bytes, at + 1) << 40)
    + (padded(bytes, at + 2) << 32)
    + (padded(bytes, at + 3) << 24)
    + (padded(bytes, at + 4) << 16)
    + (padded(bytes, at + 5) << 8)
    + padded(bytes, at + 6)
}

spec fn padded(bytes: [u8], at: Int) -> Int {
  claim 0 <= result < 256

  if 0 <= at < bytes.size { bytes[at] } else { 0 }
}

internal proof fn values_sort_as_their_words(a: Value, b: Value) {
  spec number = shared_words(a, b)

  claim (a == b) == (a.kind() == b.kind() and a.bits(number) == b.bits(number))
  claim a.is_less(b)
    == (a.kind() < b.kind() or (a.kind() == b.kind() and a.bits(number) < b.bits(number)))
  claim shared_words(b, a) == number

  if (a, b) is (:text(x), :text(y)) { texts_sort_as_their_words(x, y, 0) }
}

internal proof fn word_is_shared(a: Value, b: Value, number: Int) {
  claim if 0 <= number < shared_words(a, b) {
    a.kind() == b.kind() and a.bits(number) == b.bits(number)
  }

  if (a, b) is (:text(x), :text(y)) { text_word_is_shared(x, y, 0, number) }
}

internal proof fn sharing_is_transitive(base: Value, a: Value, b: Value) {
  claim shared_words(a, b) >= min(shared_words(base, a), shared_words(base, b))

  if (base, a, b) is (:text(z), :text(x), :text(y)) {
    text_word_is_shared(z, x, 0, shared_words(a, b))
    text_word_is_shared(z, y, 0, shared_words(a, b))
  }
}

// If two values have the same word and it isn't their last, they share it.
internal proof fn next_word_is_reached(a: Value, b: Value, number: Int) {
  require 0 <= number <= shared_words(a, b), a.kind() == b.kind(), a.bits(number) == b.bits(number)
  claim if a.kind() == 2 and a.bits(number) % 256 == 8 {
    number < shared_words(a, b)
  } else {
    a == b
  }

  values_sort_as_their_words(a, b)
}

internal spec fn Word.is_all_of(self, value: Value) -> Bool {
  @kind == value.kind() and @bits == value.bits(0) and @is_last()
}

internal proof fn one_word_is_one_value(word: Word, a: Value, b: Value) {
  require word.is_all_of(a), word.is_all_of(b)
  claim a == b
}

proof fn text_word_is_shared(a: [u8], b: [u8], start: Int, number: Int) {
  require start >= 0
  decreases number - start
  claim if start <= number <= shared_text_words(a, b, start) {
    (number < shared_text_words(a, b, start))
      == (7 * number + 7 < min(a.size, b.size) and packed(a, 7 * number) == packed(b, 7 * number))
  }

  if start < number { text_word_is_shared(a, b, start + 1, number) }
}

proof fn texts_sort_as_their_words(a: [u8], b: [u8], start: Int) {
  require 0 <= 7 * start <= min(a.size, b.size), every i in 0..7 * start { a[i] == b[i] }
  decreases a.size - 7 * start

  spec at = 7 * shared_text_words(a, b, start)

  claim (a == b) == (packed(a, at) == packed(b, at)) and (a < b) == (packed(a, at) < packed(b, at))
  claim shared_text_words(b, a, start) == shared_text_words(a, b, start)

  word_decides(a, b, 7 * start, 0)
  if at != 7 * start { texts_sort_as_their_words(a, b, start + 1) }
}

// The texts agree before the word at `at`, and on its first `same` bytes.
proof fn word_decides(a: [u8], b: [u8], at: Int, same: Int) {
  require at >= 0, 0 <= same <= 7, at + same <= min(a.size, b.size)
  require every i in 0..at + same { a[i] == b[i] }
  decreases 7 - same
  claim if at + 7 < min(a.size, b.size) and packed(a, at) == packed(b, at) {
    every i in 0..at + 7 { a[i] == b[i] }
  } else {
    (a == b) == (packed(a, at) == packed(b, at)) and (a < b) == (packed(a, at) < packed(b, at))
  }

  next = at + same
  less_past(a, b, next)
  if next == min(a.size, b.size) or (same < 7 and a[next] != b[next]) {} else if same < 7 {
    word_decides(a, b, at, same + 1)
  }
}

proof fn loads_differ(a: [u8], b: [u8], at: Int) {
  require 0 <= at <= min(a.size, b.size) - 8
  claim ((a.load_be64(at) ^ b.load_be64(at)) >> 8 == 0) == (packed(a, at) == packed(b, at))
}

proof fn loads_pack(bytes: [u8], at: Int) {
  spec left = bytes.size - at

  require 0 <= at <= bytes.size

  claim if left >= 8 {
    ((bytes.load_be64(at) & ~0xff) | more_follows) == packed(bytes, at)
  }

  claim if 0 < left < 8 and bytes.size >= 8 {
    ((bytes.load_be64(bytes.size - 8) <<% (64 - 8 * left)) | u64(left)) == packed(bytes, at)
  } by {
    last_bytes_are_shifted_up(bytes.load_be64(bytes.size - 8), left)
    last_bytes_are_padded(bytes, at, bytes.load_be64(bytes.size - 8))
  }
}

// A number's last `count` bytes, moved to the top of eight.
spec fn last_bytes(number: Int, count: Int) -> Int {
  opaque

  if 0 < count < 8 { (number % (1 << (8 * count))) << (64 - 8 * count) } else { 0 }
}

proof fn last_bytes_are_shifted_up(loaded: u64, count: Int) {
  require 0 < count < 8
  claim ((loaded <<% (64 - 8 * count)) | u64(count)) == last_bytes(loaded, count) + count
}

proof fn last_bytes_are_padded(bytes: [u8], at: Int, loaded: Int) {
  spec count = bytes.size - at

  require bytes.size >= 8, 0 < count < 8
  require loaded == seven_bytes(bytes, bytes.size - 8) * 256 + bytes[bytes.size - 1]

  claim last_bytes(loaded, count) == seven_bytes(bytes, at) * 256 by { cases count }
}

proof fn byte_is_added(bytes: [u8], at: Int, done: Int, bits: u64) {
  spec left = bytes.size - at

  require at >= 0, 0 <= done < left < 8, bits == seven_bytes(bytes[..at + done], at) * 256 + left

  claim (bits | (u64(bytes[at + done]) << (56 - 8 * done)))
    == seven_bytes(bytes[..at + done + 1], at) * 256 + left
}

internal proof fn outline_is_whole(a: [u8], b: [u8]) {
  require 8 <= a.size <= max_outlined, 8 <= b.size <= Size.max_items()
  claim (Outline.of(a) == Outline.of(b)) == (a == b)

  if a.size == b.size {
    last = a.size - 8
    loads_same(a, min(8, last), b, min(8, last))
    loads_same(a, min(16, last), b, min(16, last))
  }
}

internal spec fn are_distinct(values: [Value]) -> Bool {
  every later, value in values {
    every at in 0..later { values[at] != value }
  }
}
