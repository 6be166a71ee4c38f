// Puts new items among those of a list, in place.

// Moves each newcomer to its slot, which is its position in the result, and copies no item. The
// slots rise, and the other items keep their order.
//
// The items before the first slot aren't touched. Each later one waits in a queue from when its
// place is taken until its turn comes, so the queue is never longer than the list of newcomers.
internal fn interleave<T>(edit items: List<T>, take newcomers: List<T>, slots: [Int]) {
  require slots.size == newcomers.size

  var at = slots.first() else return
  var waiting = Deque<T>()
  waiting.reserve(longest_queue(items.size, slots))
  items.reserve(newcomers.size)
  for arrived, newcomer in take newcomers {
    resume(edit items, edit waiting, at, slots[arrived])
    put(edit items, edit waiting, slots[arrived], newcomer)
    at = slots[arrived] + 1
  }

  resume(edit items, edit waiting, at, max(at, items.size) + waiting.size)
}

// Fills the places from `start` to `end` with the items whose turn it is.
inline fn resume<T>(edit items: List<T>, edit waiting: Deque<T>, start: Int, end: Int) {
  for at in start..end {
    item = waiting.pop_front() else panic("the slots leave room for just the old items")
    put(edit items, edit waiting, at, item)
  }
}

inline fn put<T>(edit items: List<T>, edit waiting: Deque<T>, at: Int, take item: T) {
  if at < items.size { waiting.push_back(replace(edit items[at], item)) } else { items.push(item) }
}

// Each newcomer that takes an old item's place makes the queue one longer.
fn longest_queue(size: Int, slots: [Int]) -> Int { slots.partition_point(slot => slot < size) }
