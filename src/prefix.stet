// Re-sorts by a prefix of the old order. Nothing moves, and all that changes is that some codes
// become duplicates.

import parallel
import ./code { Code }
import ./explanation { Work }
import ./jobs { Grain }

// The old codes are copied from `source`, if they aren't in `codes` already.
internal fn shorten(edit codes: [Code], source: [Code]?, key_count: Int, grain: Grain) -> Work {
  proved require (source else codes).size == codes.size
  claim every at, code in codes { code == shortened((source else old codes)[at], key_count) }

  var counts = List.filled(codes.size.ceil_div(grain.job), 0)
  size = grain.job
  spec before = codes
  parallel.each_index(counts.size, job => {
    invariant every at, code in codes {
      code
        == if at < job * size { shortened((source else before)[at], key_count) } else { before[at] }
    }

    edit chunk = codes.chunk_up_to(job, size)
    if source is some(old_codes) { chunk.copy_from(old_codes.chunk_up_to(job, size)) }
    counts[job] = shorten_chunk(edit chunk, key_count)
  })

  // In the empty order, even the first code is a duplicate.
  groups = if key_count == 0 { min(codes.size, 1) } else { counts.sum() }
  Work { groups, runs: groups }
}

// Returns how many of the codes aren't duplicates.
inline fn shorten_chunk(edit codes: [Code], key_count: Int) -> Int {
  claim every at, code in codes { code == shortened((old codes)[at], key_count) }

  var count = 0
  for edit code in codes {
    if code.key() < key_count { count += 1 } else { code = Code.duplicate() }
  }

  count
}

internal spec fn shortened(code: Code, key_count: Int) -> Code {
  if code.key() < key_count { code } else { Code.duplicate() }
}
