// A stable merge of sorted runs, which compares codes and only reads records when those are equal.

import ./code { Code, compare_past }
import ./order { SortKey }
import ./record { Record }
import ./work { Work }

// Stands for the record at `position`. Its code's base is the entry before it in its run, and the
// first entries of all runs have one base in common.
internal data Entry { code: Code, position: Int }

// Merges runs that lie end to end into one. `bounds` has each run's start, and then the last one's
// end. `spare` is scratch space, which the caller keeps so that small groups needn't allocate.
internal fn merge_runs<R: Record>(
  edit entries: [Entry],
  edit spare: List<Entry>,
  bounds: [Int],
  records: [R],
  keys: [SortKey<R.Field>],
  edit work: Work,
) {
  if bounds.size <= 2 { return }

  spare.clear()
  spare.extend(entries)
  merge_into(edit entries, edit spare, bounds, records, keys, edit work)
}

// Both lists start with the same runs, and swap roles at each level, so nothing is copied back.
fn merge_into<R: Record>(
  edit target: [Entry],
  edit source: [Entry],
  bounds: [Int],
  records: [R],
  keys: [SortKey<R.Field>],
  edit work: Work,
) {
  if bounds.size <= 2 { return }

  split = middle_bound(bounds)
  merge_into(edit source, edit target, bounds[..split + 1], records, keys, edit work)
  merge_into(edit source, edit target, bounds[split..], records, keys, edit work)

  start = bounds[0]
  end = bounds[bounds.size - 1]
  middle = bounds[split] - start
  merge_pair(edit target[start..end], edit source[start..end], middle, records, keys, edit work)
}

// The inner bound that's nearest to the middle entry. Halving the entries, and not the runs, keeps
// one long run from being copied again for every level of short ones.
fn middle_bound(bounds: [Int]) -> Int {
  require bounds.size >= 3
  claim 0 < result < bounds.size - 1

  middle = (bounds[0] + bounds[bounds.size - 1]) / 2
  above = 1 + bounds[1..bounds.size - 2].partition_point(bound => bound < middle)
  if above > 1 and middle - bounds[above - 1] < bounds[above] - middle { above - 1 } else { above }
}

// Merges source[..middle] with source[middle..]. The two heads always have the same base, which is
// the entry that was last written.
fn merge_pair<R: Record>(
  edit target: [Entry],
  edit source: [Entry],
  middle: Int,
  records: [R],
  keys: [SortKey<R.Field>],
  edit work: Work,
) {
  require target.size == source.size, 0 <= middle <= source.size

  var left = 0, right = middle, done = 0, unsettled = 0
  while left < middle and right < source.size {
    code = source[left].code
    var right_wins = source[right].code.is_before(code)
    if code == source[right].code {
      found =
        compare_past(code, records[source[left].position], records[source[right].position], keys)
      right_wins = not found.is_in_order
      source[if right_wins { left } else { right }].code = found.code
      unsettled += Int(found.fields_compared > 0)
      work.field_comparisons += found.fields_compared
    }

    // The winner is hard to predict, so it's chosen by arithmetic and not by a branch.
    target[done] = source[left + (right - left) * Int(right_wins)]
    left += Int(not right_wins)
    right += Int(right_wins)
    done += 1
  }

  target[done..].copy_from(if left < middle { source[left..middle] } else { source[right..] })
  work.merge_comparisons += done
  work.settled_by_codes += done - unsettled
}
