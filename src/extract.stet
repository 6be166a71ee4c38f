// Takes items out from among those of a list, in place.

// Returns the items at the gaps, which are rising positions, and copies no item. The others close
// up, and keep their order.
//
// It works from the end, which is the only place that a list can leave empty, and doesn't touch the
// items before the first gap. Each later one waits in a queue until its new place is reached, so
// the queue is never longer than the list of gaps.
internal fn extract<T>(edit items: List<T>, gaps: [Int]) -> List<T> {
  new_size = items.size - gaps.size
  var extracted = List<T>(), waiting = Deque<T>(), end = items.size
  extracted.reserve_exact(gaps.size)
  waiting.reserve(gaps.partition_point(gap => gap < new_size))
  for gap in reverse gaps {
    for at in reverse gap + 1..end {
      waiting.push_front(lift(edit items, edit waiting, at, new_size))
    }

    extracted.push(lift(edit items, edit waiting, gap, new_size))
    end = gap
  }

  extracted.reverse()
  extracted
}

// Takes out the item at this place. If the list keeps the place, it goes to the last item waiting.
inline fn lift<T>(edit items: List<T>, edit waiting: Deque<T>, at: Int, new_size: Int) -> T {
  if at >= new_size { return items.pop() else panic("the list ends at this place") }

  replace(edit items[at], waiting.pop_back() else panic("an item waits for each place that's kept"))
}
