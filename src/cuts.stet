// Finds where groups begin, from the old codes alone, and cuts the work there.

import parallel
import ./code { Code }
import ./jobs { Grain }

// The first position from `start` on at which a group begins, or else the end.
internal fn next_group(codes: [Code], start: Int, group_keys: Int) -> Int {
  claim min(start, codes.size) <= result <= codes.size and cuts_no_group(codes, group_keys, result)
  claim every at in max(start, 0)..result { codes[at].key() >= group_keys }

  if group_keys == 0 { return codes.size }

  for position in start..codes.size {
    if codes[position].differs_before(group_keys) { return position }
  }

  codes.size
}

// Cuts the records into jobs, each of which is some whole groups.
internal fn job_bounds(codes: [Code], group_keys: Int, grain: Grain) -> List<Int> {
  claim result.first() == 0 and are_jobs(result, codes, group_keys)

  if codes.size <= grain.job { return [0, codes.size] }

  cuts = parallel.filled_by(codes.size / grain.job, job => {
    start = (job + 1) * grain.job
    end = min(start + grain.job, codes.size)
    cut = next_group(codes[..end], start, group_keys)
    if cut < end { some(cut) } else { none }
  })

  [0].list() + cuts.filter_map(cut => cut) + [codes.size]
}

internal spec fn cuts_no_group(codes: [Code], group_keys: Int, cut: Int) -> Bool {
  cut <= 0 or cut >= codes.size or codes[cut].key() < group_keys
}

internal spec fn are_jobs(bounds: [Int], codes: [Code], group_keys: Int) -> Bool {
  bounds.size >= 2
    and bounds[bounds.size - 1] - bounds[0] == codes.size
    and every bound in bounds { cuts_no_group(codes, group_keys, bound - bounds[0]) }
}
