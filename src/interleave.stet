// Puts new items among those of a list, in place.

part proofs/interleave

// Moves each newcomer to its slot, which is its position in the result, and copies no item. The
// slots rise, and the other items keep their order.
//
// The items before the first slot aren't touched. Each later one waits in a queue from when its
// place is taken until its turn comes, so the queue is never longer than the list of newcomers.
internal fn interleave<T>(edit items: List<T>, take newcomers: List<T>, slots: [Int]) {
  spec size = (old items).size

  require slots.size == newcomers.size
  proved require are_slots(slots, items.size)
  claim is_interleaved(items, old items, old newcomers, slots)

  var at = slots.first() else return
  end = items.size + newcomers.size
  var waiting = Deque<T>()
  waiting.reserve(longest_queue(items.size, slots))
  items.reserve(newcomers.size)
  for arrived, newcomer in take newcomers {
    invariant at == if arrived == 0 { slots[0] } else { slots[arrived - 1] + 1 }
    invariant items.size == max(at, size)
      and identical(waiting.items() + items[at..], (old items)[at - arrived..])
    invariant is_filled(items, at, old items, old newcomers, slots[..arrived])

    resume(edit items, edit waiting, at, slots[arrived])
    put(edit items, edit waiting, slots[arrived], newcomer)
    at = slots[arrived] + 1
  }

  resume(edit items, edit waiting, at, end)
}

// Fills the places from `start` to `end` with the items whose turn it is.
inline fn resume<T>(edit items: List<T>, edit waiting: Deque<T>, start: Int, end: Int) {
  spec rest = (old waiting).items() + (old items)[start..]

  proved require 0 <= start <= min(end, items.size),
    end - start <= waiting.size + items.size - start
  claim items.size == max(end, (old items).size)
  claim every at in 0..end {
    identical(items[at], if at < start { (old items)[at] } else { rest[at - start] })
  }

  claim identical(waiting.items() + items[end..], rest[end - start..])

  for at in start..end {
    invariant identical(waiting.items() + items[at..], rest[at - start..])

    item = waiting.pop_front() else panic("the slots leave room for just the old items")
    put(edit items, edit waiting, at, item)
  }
}

inline fn put<T>(edit items: List<T>, edit waiting: Deque<T>, at: Int, take item: T) {
  proved require 0 <= at <= items.size
  claim items.size == max(at + 1, (old items).size) and identical(items[at], old item)
  claim every done in 0..at { identical(items[done], (old items)[done]) }
  claim identical(waiting.items() + items[at + 1..], (old waiting).items() + (old items)[at..])

  if at < items.size { waiting.push_back(replace(edit items[at], item)) } else { items.push(item) }
}

// Each newcomer that takes an old item's place makes the queue one longer.
fn longest_queue(size: Int, slots: [Int]) -> Int { slots.partition_point(slot => slot < size) }
