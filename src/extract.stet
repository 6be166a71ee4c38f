// Takes items out from among those of a list, in place.

part proofs/extract

import ./permute { permute }
import ./rules { unlisted }

// Returns the items at the gaps, which are rising positions, and copies no item. The item from
// gaps[i] is at targets[i] in the result. The others close up, and keep their order.
internal fn extract<T>(edit items: List<T>, gaps: [Int], targets: [Int]) -> List<T> {
  proved require are_gaps(gaps, items.size), is_shuffle(targets, gaps.size)
  claim identical(items, remaining(old items, gaps, (old items).size))
  claim result.size == gaps.size
    and every index, gap in gaps { identical(result[targets[index]], (old items)[gap]) }
  claim is_permutation(items + result, old items)
  claim if gaps.is_empty() { identical(items, old items) } by {
    stretch_remains(old items, gaps, 0)
  }

  swept = sweep_to_end(edit items, gaps, targets)
  var extracted = items.split_off(items.size - gaps.size), sources = List.filled(gaps.size, 0)
  for at, target in swept {
    invariant every done in 0..at { sources[swept[done]] == done }

    sources[target] = at
  }

  permute(edit extracted, edit sources)
  extracted
}

// Gathers the gaps' items at the end, and returns their targets in the order that they arrive in.
// The items before the first gap aren't touched.
//
// Those that have been gathered travel as a block. An item passes it with one swap, which sends the
// block's first item to its back.
fn sweep_to_end<T>(edit items: [T], gaps: [Int], targets: [Int]) -> List<Int> {
  spec size = (old items).size

  proved require are_gaps(gaps, items.size), is_shuffle(targets, gaps.size)
  claim is_swept(items, old items, gaps, targets, result, size)
  claim is_permutation(result, targets)
  claim is_permutation(items, old items)

  proof stretch_remains(items, gaps, 0)
  var block = Deque<Int>()
  block.reserve(gaps.size)
  for index, gap in gaps {
    invariant block.size == index and is_permutation(block.items(), targets[..index])
    invariant is_swept(items, old items, gaps, targets, block.items(), gaps.get(index) else size)

    block.push_back(targets[index])
    for at in gap + 1..(gaps.get(index + 1) else items.size) {
      invariant block.size == index + 1 and is_permutation(block.items(), targets[..index + 1])
      invariant is_permutation(items, old items)
      invariant is_swept(items, old items, gaps, targets, block.items(), at)

      items.swap(at - index - 1, at)
      block.push_back(block.pop_front() else panic("the block has this gap's item"))
    }
  }

  block.into_list()
}
