// Moves items into a new order, in place.

// Far enough ahead for an item to arrive from memory before its turn.
const prefetch_distance = 48

// Moves items[positions[i]] to items[i] for each i, without copying any. Each position has to
// appear once, and `positions` is used up as scratch space.
//
// It fills the places from left to right. Following each cycle would be simpler, but there every
// swap has to wait for the one before it.
pub fn permute<T>(edit items: [T], edit positions: [Int]) {
  require positions.size == items.size
  claim is_permutation(items, old items)

  var targets = List.filled(items.size, 0)
  for at, source in positions { targets[source] = at }

  for at in 0..items.size {
    if at + prefetch_distance < items.size {
      items.prefetch(at + prefetch_distance)
      items.prefetch(positions[at + prefetch_distance])
    }

    // The item that was in the way now waits where this one came from.
    source = positions[at]
    target = targets[at]
    items.swap(at, source)
    positions[target] = source
    targets[source] = target
  }
}
