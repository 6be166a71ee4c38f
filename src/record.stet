// How the package reads a caller's records, and how it cuts their fields into words.

part proofs/record

// What a field holds. In an ascending field, `absent` comes first, then numbers, and then text.
// Text is compared byte by byte, and needn't be UTF-8.
pub type Value = absent | int(Int) | text([u8])

pub spec fn Value.is_less(self, other: Value) -> Bool {
  match (self, other) {
    (:int(x), :int(y)) => x < y
    (:text(x), :text(y)) => x < y
    (:absent, :int(_) | :text(_)) | (:int(_), :text(_)) => true
    else => false
  }
}

// A record only hands over its values. The comparing is all done here, so it can't disagree with
// the codes.
pub trait Record {
  type Field: Key + Copy + Owned + Shown

  // Whether several cores may read and move these records. It's off unless a type asks for it,
  // since a record that holds an open file or a connection wouldn't compile with it on.
  const is_shareable: Bool = false

  value(self, field: Self.Field) -> Value uses nothing
}

// A word of text has seven bytes, padded with zeros, and then a byte that says how many of them are
// real, or `more_follows`. So words sort as their texts do, even where a text has zeros in it.
const text_bytes_per_word = 7
const more_follows: u64 = 8

// A piece of a value. Two values sort as their first unequal words do, by kind and then by bits.
internal data Word { kind: u8, bits: u64 }

internal const number_kind: u8 = 1
internal const text_kind: u8 = 2

// Every value has a word 0, and only text can have more.
internal inline fn Value.word(self, number: Size) -> Word {
  claim result.kind == @kind() and result.bits == @bits(number)

  match self {
    :absent => Word { kind: 0, bits: 0 }
    :int(n) => Word { kind: number_kind, bits: u64.wrap(n) ^ (1 << 63) }
    :text(bytes) => Word { kind: text_kind, bits: pack(bytes, number * text_bytes_per_word) }
  }
}

// The number of the first word in which two values differ. They're known to agree before `start`.
internal inline fn first_unequal_word(a: Value, b: Value, start: Size) -> Size? {
  claim if start <= shared_words(a, b) {
    if result is some(number) { a != b and number == shared_words(a, b) } else { a == b }
  }

  match (a, b) {
    (:int(x), :int(y)) => if x == y { none } else { 0 }
    (:text(x), :text(y)) => first_unequal_text_word(x, y, start)
    (:absent, :absent) => none
    else => 0
  }
}

inline fn first_unequal_text_word(a: [u8], b: [u8], start: Size) -> Size? {
  spec shared = shared_text_words(a, b, 0)

  claim if start <= shared {
    if result is some(found) { a != b and found == shared } else { a == b }
  }

  proof texts_sort_as_their_words(a, b, 0)
  var number = start, at = start * text_bytes_per_word
  while at + 8 <= min(a.size, b.size) {
    invariant at == 7 * number
    invariant if start <= shared { number <= shared }

    proof loads_differ(a, b, at)
    if (a.load_be64(at) ^ b.load_be64(at)) >> 8 != 0 { return number }
    number += 1
    at += text_bytes_per_word
  }

  // This word is the last of at least one of them.
  if a.size == b.size and pack(a, at) == pack(b, at) { none } else { number }
}

// A text's size, its first 24 bytes and its last 8. That's all of a text of up to `max_outlined`
// bytes.
// The pieces aren't an array, which would be compared as a vector, and more slowly.
internal data Outline {
  size: Int = 0,
  first: u64 = 0,
  second: u64 = 0,
  third: u64 = 0,
  last: u64 = 0,
}

internal const max_outlined = 32

// The four loads may overlap, so that a name's exact size causes no branch.
internal inline fn Outline.of(bytes: [u8]) -> Outline {
  require bytes.size >= 8

  last = bytes.size - 8
  Outline {
    size: bytes.size,
    first: bytes.load_le64(0),
    second: bytes.load_le64(min(8, last)),
    third: bytes.load_le64(min(16, last)),
    last: bytes.load_le64(last),
  }
}

internal inline fn is_same_text(a: [u8], b: [u8]) -> Bool {
  claim result == (a == b)

  if a.size != b.size { return false }
  if 8 <= a.size <= max_outlined { Outline.of(a) == Outline.of(b) } else { a == b }
}

// How many reads ahead a text is fetched. Its record is fetched twice as early.
internal const prefetch_distance = 24

// Starts to fetch a text that will soon be read.
internal inline fn Value.prefetch(self) {
  if self is :text(bytes) { bytes.prefetch(0) }
}

inline fn pack(bytes: [u8], start: Int) -> u64 {
  require 0 <= start <= bytes.size
  claim result == packed(bytes, start)

  proof loads_pack(bytes, start)
  left = bytes.size - start
  if left >= 8 { return (bytes.load_be64(start) & ~0xff) | more_follows }

  if left > 0 and bytes.size >= 8 {
    return (bytes.load_be64(bytes.size - 8) <<% (64 - 8 * left)) | u64(left)
  }

  var bits = u64(left)
  for i in 0..left {
    proof byte_is_added(bytes, start, i, bits)
    bits |= u64(bytes[start + i]) << (56 - 8 * i)
  }

  bits
}

internal fn Word.is_last(self) -> Bool { @kind != text_kind or (@bits & 0xff) != more_follows }

// A word that sorts the opposite way. Doing this twice gives the word back.
internal fn Word.reversed(self) -> Word {
  require @kind <= text_kind

  Word { kind: text_kind - @kind, bits: ~@bits }
}
