// Finds where groups begin, from the old codes alone, and cuts the work there.

import parallel
import ./code { Code }
import ./jobs { Grain }

// The first position from `start` on at which a group begins, or else the end.
internal fn next_group(codes: [Code], start: Int, group_keys: Int) -> Int {
  claim min(start, codes.size) <= result <= codes.size and cuts_no_group(codes, group_keys, result)
  claim every at in max(start, 0)..result { codes[at].key() >= group_keys }

  if group_keys == 0 { return codes.size }

  for position in start..codes.size {
    if codes[position].differs_before(group_keys) { return position }
  }

  codes.size
}

// Cuts the records into jobs, each of which is some whole groups.
internal fn job_bounds(codes: [Code], group_keys: Int, grain: Grain) -> List<Int> {
  claim result.first() == 0 and are_jobs(result, codes, group_keys)
  claim if codes.size > 0 {
    every at in 1..result.size { is_job(codes, group_keys, grain, result[at - 1], result[at]) }
  }

  if codes.size <= grain.job { return [0, codes.size] }

  cuts = parallel.filled_by(codes.size / grain.job, job => {
    start = (job + 1) * grain.job
    end = min(start + grain.job, codes.size)
    cut = next_group(codes[..end], start, group_keys)
    if cut < end { some(cut) } else { none }
  })

  var bounds: List<Int> = [0]
  for job, found in cuts {
    invariant bounds.first() == 0 and every at in 1..bounds.size {
      is_job(codes, group_keys, grain, bounds[at - 1], bounds[at])
    }

    invariant is_searched(
      codes,
      group_keys,
      grain,
      bounds[bounds.size - 1],
      min((job + 1) * grain.job, codes.size),
    )

    if found is some(cut) { bounds.push(cut) }
  }

  bounds.push(codes.size)
  bounds
}

internal spec fn cuts_no_group(codes: [Code], group_keys: Int, cut: Int) -> Bool {
  cut <= 0 or cut >= codes.size or codes[cut].key() < group_keys
}

internal spec fn are_jobs(bounds: [Int], codes: [Code], group_keys: Int) -> Bool {
  bounds.size >= 2
    and bounds[bounds.size - 1] - bounds[0] == codes.size
    and every bound in bounds { cuts_no_group(codes, group_keys, bound - bounds[0]) }
}

internal spec fn is_job(
  codes: [Code],
  group_keys: Int,
  grain: Grain,
  start: Int,
  end: Int,
) -> Bool {
  is_searched(codes, group_keys, grain, start, end)
    and cuts_no_group(codes, group_keys, start)
    and cuts_no_group(codes, group_keys, end)
}

// A job's groups all begin before the next multiple of `grain.job`, however long its last one is.
spec fn is_searched(codes: [Code], group_keys: Int, grain: Grain, start: Int, end: Int) -> Bool {
  0 <= start < end <= codes.size
    and every at in (start / grain.job + 1) * grain.job..end { codes[at].key() >= group_keys }
}
