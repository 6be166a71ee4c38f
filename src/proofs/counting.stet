// The reasoning that the package's three counting sorts share. It's only for proofs.
//
// Each item has a key, and goes after the items with smaller keys and the earlier ones with its
// own.

// Where the next item with this key goes, once the first `done` items are placed.
pub spec fn next_slot(keys: [Int], key: Int, done: Int) -> Int {
  first_slot(keys, key) + tally(keys, key, done)
}

// How many of the first `done` items have this key.
pub spec fn tally(keys: [Int], key: Int, done: Int) -> Int {
  decreases done
  claim result >= 0

  if 0 < done <= keys.size { tally(keys, key, done - 1) + Int(keys[done - 1] == key) } else { 0 }
}

pub spec fn first_slot(keys: [Int], key: Int) -> Int {
  opaque

  claim 0 <= result <= keys.size

  keys.count(other => other < key)
}

pub spec fn slot_of(keys: [Int], item: Int) -> Int { next_slot(keys, keys.get(item) else 0, item) }

pub spec fn item_at(keys: [Int], slot: Int) -> Int {
  opaque

  claim keys.size == 0 or 0 <= result < keys.size

  range_list(0, keys.size).find_where(item => slot_of(keys, item) == slot) else 0
}

pub spec fn goes_before(keys: [Int], a: Int, b: Int) -> Bool {
  0 <= a < keys.size
    and 0 <= b < keys.size
    and (keys[a] < keys[b] or (keys[a] == keys[b] and a < b))
}

pub proof fn piles_meet(keys: [Int], key: Int) {
  claim first_slot(keys, key + 1) == next_slot(keys, key, keys.size)
  claim if every other in keys { other >= key } { first_slot(keys, key) == 0 }
  claim if every other in keys { other < key } { first_slot(keys, key) == keys.size }
}

pub proof fn piles_rise(keys: [Int], key: Int, later: Int) {
  claim if key <= later { first_slot(keys, key) <= first_slot(keys, later) }
  decreases later - key

  if key < later { piles_rise(keys, key + 1, later) }
}

proof fn tally_rises(keys: [Int], key: Int, done: Int, later: Int) {
  require 0 <= done <= later <= keys.size
  claim tally(keys, key, done) <= tally(keys, key, later)
}

proof fn slot_is_in_pile(keys: [Int], item: Int) {
  require 0 <= item < keys.size
  claim first_slot(keys, keys[item]) <= slot_of(keys, item) < first_slot(keys, keys[item] + 1)

  tally_rises(keys, keys[item], item + 1, keys.size)
}

pub proof fn slots_rise(keys: [Int], a: Int, b: Int) {
  claim if goes_before(keys, a, b) { slot_of(keys, a) < slot_of(keys, b) } by {
    slot_is_in_pile(keys, a)
    piles_rise(keys, keys[a] + 1, keys[b])
  }
}

pub proof fn item_has_slot(keys: [Int], item: Int) {
  require 0 <= item < keys.size
  claim first_slot(keys, keys[item]) <= slot_of(keys, item) < first_slot(keys, keys[item] + 1)
  claim item_at(keys, slot_of(keys, item)) == item

  slot_is_in_pile(keys, item)
  slot_has_item(keys, slot_of(keys, item))
  slots_rise(keys, item, item_at(keys, slot_of(keys, item)))
  slots_rise(keys, item_at(keys, slot_of(keys, item)), item)
}

pub proof fn slot_has_item(keys: [Int], slot: Int) {
  require 0 <= slot < keys.size
  claim slot_of(keys, item_at(keys, slot)) == slot

  slots = range_list(0, keys.size).map(item => slot_of(keys, item))
  prove every item in 0..keys.size { 0 <= slots[item] < keys.size } by {
    slot_is_in_pile(keys, item)
  }

  prove every later in 0..keys.size {
    every item in 0..later { slots[item] != slots[later] }
  } by {
    slots_rise(keys, item, later)
    slots_rise(keys, later, item)
  }

  pigeonhole_in_range(slots, taken => taken, 0, keys.size)
}

pub proof fn slots_are_filled(keys: [Int]) {
  claim every slot in 0..keys.size { slot_of(keys, item_at(keys, slot)) == slot } by {
    slot_has_item(keys, slot)
  }
}

pub proof fn items_rise(keys: [Int], slot: Int, later: Int) {
  require 0 <= slot < later < keys.size
  claim goes_before(keys, item_at(keys, slot), item_at(keys, later))

  slot_has_item(keys, slot)
  slot_has_item(keys, later)
}

pub proof fn pile_has_key(keys: [Int], key: Int, slot: Int) {
  require 0 <= slot < keys.size
  claim (keys[item_at(keys, slot)] < key) == (slot < first_slot(keys, key))

  item = item_at(keys, slot)
  slot_has_item(keys, slot)
  slot_is_in_pile(keys, item)
}

pub proof fn follower_has_a_tie(keys: [Int], slot: Int) {
  spec at = item_at(keys, slot)

  require 0 <= slot < keys.size, slot != first_slot(keys, keys[at])

  claim slot > 0 and item_at(keys, slot - 1) < at and keys[item_at(keys, slot - 1)] == keys[at]

  key = keys[item_at(keys, slot)]
  pile_has_key(keys, key, slot)
  pile_has_key(keys, key, slot - 1)
  items_rise(keys, slot - 1, slot)
}

pub proof fn pile_is_filled(keys: [Int], key: Int) {
  spec start = first_slot(keys, key)
  spec end = first_slot(keys, key + 1)

  require keys.has(key)

  claim start < end and keys[item_at(keys, start)] == key and keys[item_at(keys, end - 1)] == key

  prove every slot in first_slot(keys, key)..first_slot(keys, key + 1) {
    keys[item_at(keys, slot)] == key
  } by {
    pile_has_key(keys, key, slot)
    pile_has_key(keys, key + 1, slot)
  }
}

pub proof fn equal_keys_are_tallied(keys: [Int], key: Int, start: Int, end: Int) {
  require 0 <= start <= end <= keys.size,
    start < keys.size,
    every item in start..end { keys[item] == keys[start] }
  decreases end
  claim tally(keys, key, end)
    == tally(keys, key, start) + if key == keys[start] { end - start } else { 0 }

  if start < end { equal_keys_are_tallied(keys, key, start, end - 1) }
}
