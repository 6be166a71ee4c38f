// Shares work among cores. Work that touches records of type R stays on one core, unless R says
// that it's shareable.

import parallel
import ./explanation { Work }
import ./record { Record }

// The sizes at which work is divided, in records. They change no position or code. Tests pass small
// ones, so that a few records take the paths that millions would.
pub data Grain {
  // Enough to be worth handing to another core.
  job: Int where it > 0 = 1 << 17,

  // Small groups are moved together, at least this many records at a time.
  move: Int where it > 0 = 1 << 10,

  // A group that's smaller than this isn't worth ranking.
  rank: Int = 1 << 10,
}

// The cores that may touch records of type R.
internal type Cores<R: Record> {}

internal inline fn Cores.filled_by<R: Record, T>(count: Size, f: pure fn(Int) -> T) -> List<T> {
  if R.is_shareable { parallel.filled_by(count, f) } else { List.filled_by(count, f) }
}

// Calls `f` with each chunk's start, and the chunk. It fails with the first failure in order.
internal inline fn Cores.in_chunks<R: Record, T, E>(
  edit items: [T],
  size: Int,
  f: pure fn(Int, edit [T]) fails E,
) fails E {
  require size > 0

  if R.is_shareable {
    items.parallel_chunks(size, f)
  } else {
    for start in 0..items.size by size {
      f(start, edit items[start..min(start + size, items.size)])
    }
  }
}

// Calls `f` with each part's number and its share of both lists, and adds up the work that it
// reports. `bounds` has each part's start, and then the last one's end.
internal fn Cores.in_parts<R: Record, A, B: Plain>(
  edit a: [A],
  edit b: [B],
  bounds: [Int],
  f: pure fn(Int, edit [A], edit [B]) -> Work,
) -> Work {
  require bounds.size >= 2

  if R.is_shareable {
    in_halves(edit a, edit b, bounds, 0, f)
  } else {
    var work = Work {}
    for part in 0..bounds.size - 1 {
      (start, end) = (bounds[part], bounds[part + 1])
      work = work.plus(f(part, edit a[start..end], edit b[start..end]))
    }

    work
  }
}

// The lists begin at bounds[0]. The standard loops can only cut one list into parts of unequal
// size.
fn in_halves<A, B: Plain>(
  edit a: [A],
  edit b: [B],
  bounds: [Int],
  first_part: Int,
  f: pure fn(Int, edit [A], edit [B]) -> Work,
) -> Work {
  require bounds.size >= 2

  if bounds.size == 2 { return f(first_part, edit a, edit b) }

  half = bounds.size / 2
  cut = bounds[half] - bounds[0]

  // allow(may-not-terminate): Each level halves the parts.
  (left, right) = a.edit_split(cut, (edit left_a, edit right_a) => {
    b.edit_split(
      cut,
      (edit left_b, edit right_b) => parallel.both_complete(
        () => in_halves(edit left_a, edit left_b, bounds[..half + 1], first_part, f),
        () => in_halves(edit right_a, edit right_b, bounds[half..], first_part + half, f),
      ),
    )
  })

  left.plus(right)
}
