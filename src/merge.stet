// Merges sorted runs by comparing their codes, and only reads records when two codes are equal.
//
// When two records tie, the later one leaves the merge and follows the earlier one from then on. So
// a merged run never has more entries than there are distinct keys, however many records it stands
// for.

import ./code { Code, compare_past }
import ./explanation { Work }
import ./order { SortKey }
import ./record { Record }

// Stands for the record at `position`. Its code's base is the entry before it in its run, and the
// first entries of all runs have one base in common. No two entries of a run tie.
internal data Entry { code: Code, position: Int }

// Merges runs that lie end to end into one. `bounds` has each run's start, and then the last one's
// end. A record that leaves the merge has its place in `leaders` set to the one that it tied with.
// `spare` is scratch space, which the caller keeps so that small groups needn't allocate.
internal fn merge_runs<R: Record>(
  edit entries: List<Entry>,
  edit spare: List<Entry>,
  bounds: [Int],
  records: [R],
  keys: [SortKey<R.Field>],
  edit leaders: [Int],
  edit work: Work,
) {
  if bounds.size <= 2 { return }

  spare.clear()
  spare.extend(entries)
  size = merge_into(edit entries, edit spare, bounds, records, keys, edit leaders, edit work)
  entries.truncate(size)
}

// Writes the merged run at target[bounds[0]..], and returns where it ends. Both lists start with
// the same runs, and swap roles at each level, so nothing is copied back.
fn merge_into<R: Record>(
  edit target: [Entry],
  edit source: [Entry],
  bounds: [Int],
  records: [R],
  keys: [SortKey<R.Field>],
  edit leaders: [Int],
  edit work: Work,
) -> Int {
  require bounds.size >= 2
  claim terminates
  decreases bounds.size

  if bounds.size == 2 { return bounds[1] }

  split = middle_bound(bounds)

  // allow(deep-input): Every two levels halve the entries or reach a single run.
  left_end = merge_into(
    edit source,
    edit target,
    bounds[..split + 1],
    records,
    keys,
    edit leaders,
    edit work,
  )
  right_end =
    merge_into(edit source, edit target, bounds[split..], records, keys, edit leaders, edit work)

  // The two heads always have the same base, which is the entry that was last written.
  var left = bounds[0], right = bounds[split], done = bounds[0], unsettled = 0
  while left < left_end and right < right_end {
    code = source[left].code
    var right_wins = source[right].code.is_before(code)
    if code == source[right].code {
      first = source[left].position
      second = source[right].position
      found = compare_past(code, records[first], records[second], keys)
      unsettled += Int(found.fields_compared > 0)
      work.field_comparisons += found.fields_compared
      right_wins = not found.is_in_order
      if found.code == Code.duplicate() {
        leaders[second] = first
        right += 1
      } else {
        source[if right_wins { left } else { right }].code = found.code
      }
    }

    // The winner is hard to predict, so it's chosen by arithmetic and not by a branch.
    target[done] = source[left + (right - left) * Int(right_wins)]
    left += Int(not right_wins)
    right += Int(right_wins)
    done += 1
  }

  work.merge_comparisons += done - bounds[0]
  work.settled_by_codes += done - bounds[0] - unsettled

  rest = if left < left_end { source[left..left_end] } else { source[right..right_end] }
  target[done..done + rest.size].copy_from(rest)
  done + rest.size
}

// The inner bound that's nearest to the middle entry. Halving the entries, and not the runs, keeps
// one long run from being copied again for every level of short ones.
fn middle_bound(bounds: [Int]) -> Int {
  require bounds.size >= 3
  claim 0 < result < bounds.size - 1

  middle = (bounds[0] + bounds[bounds.size - 1]) / 2
  above = 1 + bounds[1..bounds.size - 2].partition_point(bound => bound < middle)
  if above > 1 and middle - bounds[above - 1] < bounds[above] - middle { above - 1 } else { above }
}
