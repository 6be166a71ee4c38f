// Why a lookup finds every value that has been added.

part of dictionary

spec fn is_filed_under(value: Value, word: Word, outline: Outline) -> Bool {
  if value is :text(bytes) and bytes.size >= 8 {
    outline == Outline.of(bytes)
      and word == Word { kind: hash_kind, bits: text_hash(outline, bytes) }
  } else {
    outline.size == 0 and word.is_all_of(value)
  }
}

spec fn is_table_size(size: Int) -> Bool { 256 <= size <= 1 << 56 and (size & (size - 1)) == 0 }

// There's no empty slot on the way from `start` to `end`, which may wrap around.
spec fn is_reached(slots: [u32], start: Int, end: Int) -> Bool {
  every at, slot in slots {
    is_on_the_way = if start <= end { start <= at < end } else { at >= start or at < end }
    slot != 0 or not is_on_the_way
  }
}

spec fn is_found_from(slots: [u32], start: Int, number: Int) -> Bool {
  any at, slot in slots { slot == number + 1 and is_reached(slots, start, at) }
}

spec fn are_found(slots: [u32], words: [Word], count: Int) -> Bool {
  is_table_size(slots.size) and count <= words.size and every number in 0..count {
    is_found_from(slots, home_slot(words[number].bits, slots.size), number)
  }
}

proof fn mask_wraps_around(slot: Int, size: Int) {
  require is_table_size(size), 0 <= slot < 2 * size
  claim (slot & (size - 1)) == if slot < size { slot } else { slot - size }
}

proof fn next_word_is_found(slots: [u32], words: [Word], count: Int, slot: Int) {
  require are_found(slots, words, count),
    0 <= count < min(words.size, (1 << 32) - 1),
    slots.get(slot) == 0
  require is_reached(slots, home_slot(words[count].bits, slots.size), slot)
  claim are_found(slots.with_item_at(slot, u32(count + 1)), words, count + 1)
}
