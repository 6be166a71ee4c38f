// Moves items into a new order, in place.

// Far enough ahead for an item to arrive from memory before its turn.
const prefetch_distance = 48

// Moves items[positions[i]] to items[i] for each i, without copying any. Each position has to
// appear once, and `positions` is used up as scratch space.
//
// It fills the places from left to right. Following each cycle would be simpler, but there every
// swap has to wait for the one before it. It's `simd` so that items are swapped in wide pieces,
// even where it isn't inlined.
internal simd fn permute<T>(edit items: [T], edit positions: [Int]) {
  require positions.size == items.size
  proved require positions.all_distinct(source => source),
    every source in positions { 0 <= source < items.size }
  proved require every source in 0..items.size { positions.has(source) }
  claim is_permutation(items, old items)
  claim every at, source in old positions { identical(items[at], (old items)[source]) }

  if every at, source in positions { source == at } { return }

  var targets = List.filled(items.size, 0)
  for at, source in positions {
    invariant every done in 0..at { targets[positions[done]] == done }

    targets[source] = at
  }

  for at in 0..items.size {
    // The places so far are final, and the two lists undo each other on the rest.
    invariant every done in 0..at { identical(items[done], (old items)[(old positions)[done]]) }
    invariant every later in at..items.size {
      at <= positions[later] < items.size
        and targets[positions[later]] == later
        and identical(items[positions[later]], (old items)[(old positions)[later]])
    }

    invariant every later in at..items.size {
      at <= targets[later] < items.size and positions[targets[later]] == later
    }

    if at + prefetch_distance < items.size {
      items.prefetch(at + prefetch_distance)
      items.prefetch(positions[at + prefetch_distance])
    }

    // The item that was in the way now waits where this one came from.
    source = positions[at]
    target = targets[at]
    items.swap(at, source)
    positions[target] = source
    targets[source] = target
  }
}
