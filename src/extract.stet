// Takes items out from among those of a list, in place.

import ./permute { permute }

// Returns the items at the gaps, which are rising positions, and copies no item. The item from
// gaps[i] is at targets[i] in the result. The others close up, and keep their order.
internal fn extract<T>(edit items: List<T>, gaps: [Int], targets: [Int]) -> List<T> {
  swept = sweep_to_end(edit items, gaps, targets)
  var extracted = items.split_off(items.size - gaps.size), sources = List.filled(gaps.size, 0)
  for at, target in swept { sources[target] = at }
  permute(edit extracted, edit sources)
  extracted
}

// Gathers the gaps' items at the end, and returns their targets in the order that they arrive in.
// The items before the first gap aren't touched.
//
// Those that have been gathered travel as a block. An item passes it with one swap, which sends the
// block's first item to its back.
fn sweep_to_end<T>(edit items: [T], gaps: [Int], targets: [Int]) -> List<Int> {
  var block = Deque<Int>()
  block.reserve(gaps.size)
  for rank, gap in gaps {
    block.push_back(targets[rank])
    for at in gap + 1..(gaps.get(rank + 1) else items.size) {
      items.swap(at - rank - 1, at)
      block.push_back(block.pop_front() else panic("the block has this gap's item"))
    }
  }

  block.into_list()
}
