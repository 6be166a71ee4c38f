// What it is to put newcomers among a list's items.

part of interleave

// The slots rise, and none has more than `size` old items before it.
internal spec fn are_slots(slots: [Int], size: Int) -> Bool {
  (every at, slot in slots { at <= slot <= size + at })
    and every at in 1..slots.size { slots[at - 1] < slots[at] }
}

// Which item goes to this position, if the old ones are numbered from 0 to `size` and the newcomers
// after them.
internal spec fn source(slots: [Int], size: Int, at: Int) -> Int {
  slot = slots.last() else return at
  if at > slot { return at - slots.size }
  if at == slot { size + slots.size - 1 } else { source(slots[..slots.size - 1], size, at) }
}

internal spec fn is_interleaved<T>(after: [T], items: [T], newcomers: [T], slots: [Int]) -> Bool {
  after.size == items.size + newcomers.size
    and is_filled(after, after.size, items, newcomers, slots)
}

// The places before `end` have their items.
spec fn is_filled<T>(after: [T], end: Int, items: [T], newcomers: [T], slots: [Int]) -> Bool {
  end <= after.size and every at in 0..end {
    from = source(slots, items.size, at)
    0 <= from < items.size + newcomers.size and identical(after[at], (items + newcomers)[from])
  }
}

// Up to the last slot, the old items are just those that it has before it.
internal proof fn source_is_in_range(slots: [Int], size: Int, at: Int) {
  spec from = source(slots, size, at)

  require are_slots(slots, size), 0 <= at < size + slots.size
  decreases slots.size

  claim 0 <= from < size + slots.size
  claim if slots.last() is some(slot) and at <= slot { from <= slot - slots.size or from >= size }

  if slots.last() is some(slot) and at < slot {
    source_is_in_range(slots[..slots.size - 1], size, at)
  }
}

internal proof fn newcomer_is_in_its_slot(slots: [Int], size: Int, index: Int) {
  require are_slots(slots, size), 0 <= index < slots.size
  decreases slots.size
  claim source(slots, size, slots[index]) == size + index and slots[index] <= slots[slots.size - 1]

  if index < slots.size - 1 {
    newcomer_is_in_its_slot(slots[..slots.size - 1], size, index)
  }
}
