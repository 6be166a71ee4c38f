// Shares work among cores. Work that touches records of type R stays on one core, unless R says
// that it's shareable.

import parallel
import ./record { Record }

// The sizes at which work is divided, in records. They change no position or code. Tests pass small
// ones, so that a few records take the paths that millions would.
pub data Grain {
  // Enough to be worth handing to another core.
  job: Int where it > 0 = 1 << 17,

  // Small groups are moved together, at least this many records at a time.
  move: Int where it > 0 = 1 << 10,

  // A group that's smaller than this isn't worth ranking.
  rank: Int = 1 << 10,
}

// The first multiple of `job` after this position.
internal fn Grain.next_job(self, position: Size) -> Int { (position / @job + 1) * @job }

// The cores that may touch records of type R.
internal type Cores<R: Record> {}

internal inline fn Cores.filled_by<R: Record, T>(count: Size, f: pure fn(Int) -> T) -> List<T> {
  if R.is_shareable { parallel.filled_by(count, f) } else { List.filled_by(count, f) }
}

// Calls `f` with each chunk's number and the chunk, and keeps its answers. It has no way to fail,
// since an invariant can't describe a parallel loop that may.
internal inline fn Cores.in_chunks<R: Record, T, A: Plain>(
  edit items: [T],
  size: Int,
  edit answers: [A],
  f: pure fn(Int, edit [T]) -> A,
) {
  require size > 0, answers.size == items.size.ceil_div(size)

  if R.is_shareable {
    parallel.each_index(answers.size, at => {
      answers[at] = f(at, edit items.chunk_up_to(at, size))
    })
  } else {
    for at in 0..answers.size { answers[at] = f(at, edit items.chunk_up_to(at, size)) }
  }
}

// Cuts some parts into two halves, and calls `f` with each half's range of parts and its share of
// both lists. `bounds` has each part's start, and then the last one's end, and the lists begin at
// bounds[0].
//
// The standard loops can only cut one list into parts of unequal size. Callers recurse for
// themselves, since a proof can't follow a closure into a function that passes it to itself. The
// functions that lead to such a recursion are `inline`, or the prover can't use their claims.
internal inline fn Cores.in_halves<R: Record, A, B: Plain, T: Owned>(
  edit a: [A],
  edit b: [B],
  bounds: [Int],
  f: pure fn(Int, Int, edit [A], edit [B]) -> T,
) -> (T, T) {
  require bounds.size >= 3

  (half, parts) = (bounds.size / 2, bounds.size - 1)
  cut = bounds[half] - bounds[0]
  a.edit_split(cut, (edit left_a, edit right_a) => {
    b.edit_split(cut, (edit left_b, edit right_b) => {
      if R.is_shareable {
        parallel.both_complete(
          () => f(0, half, edit left_a, edit left_b),
          () => f(half, parts, edit right_a, edit right_b),
        )
      } else {
        (f(0, half, edit left_a, edit left_b), f(half, parts, edit right_a, edit right_b))
      }
    })
  })
}
