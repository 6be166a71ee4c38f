// Gives each distinct value of a field a number, in the order that they're first seen.

import ./record { Outline, Value, Word, max_outlined }

// Most slots are kept empty, since a collision costs a mispredicted branch.
const slots_per_value = 8

// The hash isn't keyed, so values could be chosen to collide. A lookup gives up after this many.
const max_probes = 32

// A text of several words is filed under its hash, with a kind that no real word has.
const hash_kind: u8 = 3

const golden_ratio: u64 = 0x9e37_79b9_7f4a_7c15

internal type Dictionary {
  internal readonly values: List<Value> = [],
  words: List<Word> = [],

  // These lie side by side, so they're much quicker to compare with than the texts themselves.
  outlines: List<Outline> = [],

  // Each is a value's number plus one, or 0 if it's empty. There are a power of two of them.
  slots: List<u32> = List.filled(256, 0),
}
  claim @words.size == @values.size and @outlines.size == @values.size
  claim every number, value in @values {
    is_filed_under(value, @words[number]) and is_outlined(value, @outlines[number])
  }

spec fn is_filed_under(value: Value, word: Word) -> Bool {
  word.kind == hash_kind or word.is_all_of(value)
}

spec fn is_outlined(value: Value, outline: Outline) -> Bool {
  if value is :text(bytes) and bytes.size >= 8 {
    outline == Outline.of(bytes)
  } else {
    outline.size == 0
  }
}

internal fn Dictionary.new() -> Dictionary { Dictionary {} }

internal fn Dictionary.into_values(take self) -> List<Value> { @values }

// Returns the value's number, adding it if it's new. It's none if too many values collide.
internal inline fn Dictionary.number(edit self, take value: Value) -> Int? {
  claim (old @values).is_prefix_of(@values)
  claim if result is some(number) {
    @values.get(number) == old value and @values.size == max(old @values.size, number + 1)
  }

  if value is :text(bytes) and bytes.size >= 8 {
    outline = Outline.of(bytes)
    hash = text_hash(outline, bytes)
    found = @find(hash, number => {
      @outlines[number] == outline and (bytes.size <= max_outlined or @has_text(number, bytes))
    })

    proof if found is some(number)
        and @values[number] is :text(known)
        and known.size >= 8
        and bytes.size <= max_outlined {
      record.outline_is_whole(bytes, known)
    }

    return found else @add(Word { kind: hash_kind, bits: hash }, value)
  }

  word = value.word(0)
  found = @find_word(word)
  proof if found is some(number) { record.one_word_is_one_value(word, value, @values[number]) }
  found else @add(word, value)
}

// The number of a known value that has only this one word.
internal inline fn Dictionary.find_word(self, word: Word) -> Int? {
  claim if result is some(number) {
    0 <= number < @values.size and is_filed_under(@values[number], word)
  }

  @find(word.bits, number => @words[number] == word)
}

inline fn Dictionary.find(self, bits: u64, is_match: fn(Int) -> Bool) -> Int? {
  var slot = home_slot(bits, @slots.size)
  loop {
    number = Int(@slots[slot]) - 1
    if number < 0 { return none }
    if is_match(number) { return number }

    slot = (slot + 1) & (@slots.size - 1)
  }
}

fn Dictionary.has_text(self, number: Int, bytes: [u8]) -> Bool {
  @values[number] is :text(known) and known == bytes
}

fn Dictionary.add(edit self, word: Word, take value: Value) -> Int? {
  proved require is_filed_under(value, word)
  claim if result is some(number) {
    number == old @values.size and @values == old @values + [old value]
  } else {
    @values == old @values
  }

  number = @words.size
  if number * slots_per_value >= @slots.size {
    var slots = List.filled(4 * @slots.size, u32(0))
    for earlier, known in @words { slots[try empty_slot(slots, known)] = u32(earlier + 1) }
    @slots = slots
  }

  @slots[try empty_slot(@slots, word)] = try u32.of(number + 1)
  @words.push(word)
  @outlines.push(
    if value is :text(bytes) and bytes.size >= 8 { Outline.of(bytes) } else { Outline {} }
  )
  @values.push(value)
  number
}

fn empty_slot(slots: [u32], word: Word) -> Int? {
  for probe in 0..max_probes {
    slot = (home_slot(word.bits, slots.size) + probe) & (slots.size - 1)
    if slots[slot] == 0 { return slot }
  }

  none
}

inline fn home_slot(bits: u64, slots: Size) -> Int {
  Int((bits *% golden_ratio).mul_high(u64(slots)))
}

inline fn text_hash(outline: Outline, bytes: [u8]) -> u64 {
  var hash = u64(bytes.size)
  for piece in [outline.first, outline.second, outline.third, outline.last] {
    hash = mix(hash, piece)
  }

  for at in 24..bytes.size - 8 by 8 { hash = mix(hash, bytes.load_le64(at)) }
  hash
}

inline fn mix(hash: u64, bits: u64) -> u64 { (hash ^ (bits *% golden_ratio)).rotate_left(29) }
