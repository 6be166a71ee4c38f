// Gives each distinct value of a field a number, in the order that they're first seen.

part proofs/dictionary

import ./record { Outline, Value, Word, max_outlined }

// Most slots are kept empty, since a collision costs a mispredicted branch.
const slots_per_value = 8

// The hash isn't keyed, so values could be chosen to collide. Adding gives up after this many.
const max_probes = 32

// A text of several words is filed under its hash, with a kind that no real word has.
const hash_kind: u8 = 3

const golden_ratio: u64 = 0x9e37_79b9_7f4a_7c15

internal type Dictionary {
  internal readonly values: List<Value> = [],
  words: List<Word> = [],

  // These lie side by side, so they're much quicker to compare with than the texts themselves.
  outlines: List<Outline> = [],

  // Each is a value's number plus one, or 0 if it's empty. There are a power of two of them.
  slots: List<u32> = List.filled(256, 0),
}
  claim @words.size == @values.size and @outlines.size == @values.size
  claim every number, value in @values { is_filed_under(value, @words[number], @outlines[number]) }
  claim are_found(@slots, @words, @words.size)

  // No value has two numbers.
  claim record.are_distinct(@values)

internal fn Dictionary.new() -> Dictionary { Dictionary {} }

internal fn Dictionary.into_values(take self) -> List<Value> { @values }

// Returns the value's number, adding it if it's new. It's none if too many values collide.
internal inline fn Dictionary.number(edit self, take value: Value) -> Int? {
  claim (old @values).is_prefix_of(@values)
  claim if result is some(number) {
    @values.get(number) == old value and @values.size == max(old @values.size, number + 1)
  }

  if value is :text(bytes) and bytes.size >= 8 {
    outline = Outline.of(bytes)
    hash = text_hash(outline, bytes)
    found = @find(hash, number => {
      @outlines[number] == outline and (bytes.size <= max_outlined or @has_text(number, bytes))
    })

    proof if found is some(number)
        and @values[number] is :text(known)
        and known.size >= 8
        and bytes.size <= max_outlined {
      record.outline_is_whole(bytes, known)
    }

    return found else @add(Word { kind: hash_kind, bits: hash }, value)
  }

  word = value.word(0)
  found = @find_word(word)
  proof if found is some(number) { record.one_word_is_one_value(word, value, @values[number]) }
  found else @add(word, value)
}

// The number of a known value that has only this one word.
internal inline fn Dictionary.find_word(self, word: Word) -> Int? {
  claim if result is some(number) {
    0 <= number < @values.size and (word.kind == hash_kind or word.is_all_of(@values[number]))
  } else {
    not @words.has(word)
  }

  @find(word.bits, number => @words[number] == word)
}

inline fn Dictionary.find(self, bits: u64, is_match: fn(Int) -> Bool) -> Int? {
  var slot = home_slot(bits, @slots.size)
  loop {
    invariant every known, word in @words {
      if word.bits == bits and is_match(known) { is_found_from(@slots, slot, known) }
    }

    number = Int(@slots[slot]) - 1
    if number < 0 { return none }
    if is_match(number) { return number }

    proof mask_wraps_around(slot + 1, @slots.size)
    slot = (slot + 1) & (@slots.size - 1)
  }
}

fn Dictionary.has_text(self, number: Int, bytes: [u8]) -> Bool {
  @values[number] is :text(known) and known == bytes
}

fn Dictionary.add(edit self, word: Word, take value: Value) -> Int? {
  proved require is_filed_under(value, word, outline_of(value)), not @values.has(value)
  claim if result is some(number) {
    number == old @values.size and @values == old @values + [old value]
  } else {
    @values == old @values
  }

  number = @words.size
  if number * slots_per_value >= @slots.size {
    var slots = List.filled(4 * @slots.size, u32(0))
    for earlier, known in @words {
      invariant are_found(slots, @words, earlier)

      slot = try empty_slot(slots, known)
      entry = u32(earlier + 1)
      slots[slot] = entry
    }

    @slots = slots
  }

  slot = try empty_slot(@slots, word)
  entry = try u32.of(number + 1)
  proof next_word_is_found(@slots, @words + [word], number, slot)
  @slots[slot] = entry
  @words.push(word)
  @outlines.push(outline_of(value))
  @values.push(value)
  number
}

fn outline_of(value: Value) -> Outline {
  if value is :text(bytes) and bytes.size >= 8 { Outline.of(bytes) } else { Outline {} }
}

fn empty_slot(slots: [u32], word: Word) -> Int? {
  proved require is_table_size(slots.size)
  claim if result is some(slot) {
    slots.get(slot) == 0 and is_reached(slots, home_slot(word.bits, slots.size), slot)
  }

  home = home_slot(word.bits, slots.size)
  for probe in 0..max_probes {
    invariant every at, taken in slots {
      if home <= at < home + probe or at < home + probe - slots.size { taken != 0 }
    }

    proof mask_wraps_around(home + probe, slots.size)
    slot = (home + probe) & (slots.size - 1)
    if slots[slot] == 0 { return slot }
  }

  none
}

inline fn home_slot(bits: u64, slots: Size) -> Int {
  claim result >= 0 and (slots == 0 or result < slots)

  Int((bits *% golden_ratio).mul_high(u64(slots)))
}

inline fn text_hash(outline: Outline, bytes: [u8]) -> u64 {
  var hash = u64(bytes.size)
  for piece in [outline.first, outline.second, outline.third, outline.last] {
    hash = mix(hash, piece)
  }

  for at in 24..bytes.size - 8 by 8 { hash = mix(hash, bytes.load_le64(at)) }
  hash
}

inline fn mix(hash: u64, bits: u64) -> u64 { (hash ^ (bits *% golden_ratio)).rotate_left(29) }
