// What it is to take items out of a list.

part of extract

internal spec fn are_gaps(gaps: [Int], size: Int) -> Bool {
  every index, gap in gaps {
    0 <= gap < size and every earlier in 0..index { gaps[earlier] < gap }
  }
}

// It has each number below `size` once.
internal spec fn is_shuffle(numbers: [Int], size: Int) -> Bool {
  numbers.size == size
    and numbers.all_distinct(number => number)
    and (every number in numbers { 0 <= number < size })
    and every number in 0..size { numbers.has(number) }
}

// The items before `end` that aren't at a gap.
internal spec fn remaining<T>(items: [T], gaps: [Int], end: Int) -> [T] {
  require end <= items.size

  unlisted(gaps, end).map(at => items[at])
}

// Before `end` are the items that stay, and then a block of the others, whose targets are in
// `block`.
spec fn is_swept<T>(
  after: [T],
  items: [T],
  gaps: [Int],
  targets: [Int],
  block: [Int],
  end: Int,
) -> Bool {
  start = end - block.size
  0 <= start
    and end <= items.size
    and after.size == items.size
    and targets.size == gaps.size
    and identical(after[..start], remaining(items, gaps, end))
    and (every at in end..items.size { identical(after[at], items[at]) })
    and every at, target in block {
      every index, gap in gaps {
        if targets[index] == target {
          0 <= gap < items.size and identical(after[start + at], items[gap])
        }
      }
    }
}

// The items between the gap at this index and the one before it all stay.
internal proof fn stretch_remains<T>(items: [T], gaps: [Int], index: Int) {
  spec start = gaps.get(index - 1) else -1
  spec end = gaps.get(index) else items.size

  require are_gaps(gaps, items.size), 0 <= index <= gaps.size

  claim identical(
    remaining(items, gaps, end),
    remaining(items, gaps, start) + items[start + 1..end],
  )

  unlisted_items_remain(items, gaps, start + 1, end)
}

proof fn unlisted_items_remain<T>(items: [T], gaps: [Int], start: Int, end: Int) {
  require 0 <= start <= end <= items.size, every gap in gaps { gap < start or gap >= end }
  decreases end
  claim identical(remaining(items, gaps, end), remaining(items, gaps, start) + items[start..end])

  if start < end { unlisted_items_remain(items, gaps, start, end - 1) }
}
