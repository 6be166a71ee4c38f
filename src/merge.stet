// Merges sorted runs by comparing their codes, and only reads records when two codes are equal.
//
// When two records tie, the later one leaves the merge and follows the earlier one from then on. So
// a merged run never has more entries than there are distinct keys, however many records it stands
// for.

part proofs/merge

import ./code { Code, code_between, compare_past, first_code }
import ./explanation { Work }
import ./order { SortKey, max_keys }
import ./record { Record }
import ./rules { first_difference, is_group, rises, sorts_before }

// Stands for the record at `position`. Its code's base is the entry before it in its run, and the
// first entries of all runs have one base in common. No two entries of a run tie.
internal data Entry { code: Code, position: Int }

// Merges runs that lie end to end into one. `bounds` has each run's start, and then the last one's
// end. A record that leaves the merge has its place in `leaders` set to the one that it tied with.
// `spare` is scratch space, which the caller keeps so that small groups needn't allocate. The
// records agree on the keys before `first_key`.
internal fn merge_runs<R: Record>(
  edit entries: List<Entry>,
  edit spare: List<Entry>,
  bounds: [Int],
  records: [R],
  keys: [SortKey<R.Field>],
  first_key: ProofOnly<Int>,
  edit leaders: [Int],
  edit work: Work,
) {
  proved require 0 <= first_key < keys.size <= max_keys, is_group(records, keys, first_key)
  proved require are_runs(entries, bounds, records, keys, first_key),
    bounds[0] == 0,
    bounds[bounds.size - 1] == entries.size
  proved require leaders.size == records.size, are_leaders(leaders, records, keys)
  proved require every at, leader in leaders {
    has_entry(entries, 0, entries.size, at) == (leader == at)
  }

  claim is_run(entries, 0, entries.size, records, keys, first_key)
    and are_leaders(leaders, records, keys)
  claim every at, leader in leaders { has_entry(entries, 0, entries.size, at) == (leader == at) }

  if bounds.size <= 2 { return }

  spare.clear()
  spare.extend(entries)
  size =
    merge_into(edit entries, edit spare, bounds, records, keys, first_key, edit leaders, edit work)
  entries.truncate(size)
}

// Writes the merged run at target[bounds[0]..], and returns where it ends. Both lists start with
// the same runs, and swap roles at each level, so nothing is copied back.
fn merge_into<R: Record>(
  edit target: [Entry],
  edit source: [Entry],
  bounds: [Int],
  records: [R],
  keys: [SortKey<R.Field>],
  first_key: ProofOnly<Int>,
  edit leaders: [Int],
  edit work: Work,
) -> Int {
  spec start = bounds[0]
  spec end = bounds[bounds.size - 1]

  require bounds.size >= 2
  proved require 0 <= first_key < keys.size <= max_keys, is_group(records, keys, first_key)
  proved require leaders.size == records.size, are_leaders(leaders, records, keys)
  proved require are_runs(target, bounds, records, keys, first_key), source.size == target.size
  proved require every at in start..end {
    source[at] == target[at] and leaders.get(target[at].position) == target[at].position
  }

  claim result <= end and is_run(target, start, result, records, keys, first_key)
  claim is_same_outside(target, old target, start, end)
    and is_same_outside(source, old source, start, end)
  claim are_leaders(leaders, records, keys)
  claim every at, leader in leaders {
    was_entry = has_entry(old target, start, end, at)
    has_entry(target, start, result, at) == (was_entry and leader == at)
      and (was_entry or leader == (old leaders)[at])
  }

  claim terminates
  decreases bounds.size

  if bounds.size == 2 { return bounds[1] }

  split = middle_bound(bounds)

  // allow(deep-input): Every two levels halve the entries or reach a single run.
  left_end = merge_into(
    edit source,
    edit target,
    bounds[..split + 1],
    records,
    keys,
    first_key,
    edit leaders,
    edit work,
  )
  right_end = merge_into(
    edit source,
    edit target,
    bounds[split..],
    records,
    keys,
    first_key,
    edit leaders,
    edit work,
  )

  merge_two(
    edit target,
    edit source,
    (bounds[0], left_end),
    (bounds[split], right_end),
    records,
    keys,
    first_key,
    edit leaders,
    edit work,
  )
}

// Merges two runs of `source`, each given by its start and its end, and returns where the result
// ends.
inline fn merge_two<R: Record>(
  edit target: [Entry],
  edit source: [Entry],
  left_run: (Int, Int),
  right_run: (Int, Int),
  records: [R],
  keys: [SortKey<R.Field>],
  first_key: ProofOnly<Int>,
  edit leaders: [Int],
  edit work: Work,
) -> Int {
  proved require 0 <= first_key < keys.size <= max_keys, is_group(records, keys, first_key)
  proved require leaders.size == records.size, are_leaders(leaders, records, keys)
  proved require is_run(source, left_run.0, left_run.1, records, keys, first_key)
  proved require is_run(source, right_run.0, right_run.1, records, keys, first_key)
  proved require source.size == target.size, are_apart(source, left_run, right_run, leaders)
  claim result <= right_run.1 and is_run(target, left_run.0, result, records, keys, first_key)
  claim is_same_outside(target, old target, left_run.0, right_run.1)
  claim is_same_outside(source, old source, left_run.0, right_run.1)
  claim are_leaders(leaders, records, keys)
  claim has_leaders_of(target, result, old source, left_run, right_run, leaders, old leaders)

  ((start, left_end), (middle, right_end)) = (left_run, right_run)
  proof run_has_no_repeats(source, start, left_end, records, keys)
  proof run_has_no_repeats(source, middle, right_end, records, keys)

  // The two heads always have the same base, which is the entry that was last written.
  var left = start, right = middle, done = start, unsettled = 0
  while left < left_end and right < right_end {
    invariant start <= left <= left_end
      and middle <= right <= right_end
      and start <= done <= left + right - middle
    invariant done > start or (left == start and right == middle)
    invariant is_rising(target, start, done, records, keys)
      and is_same_outside(target, old target, start, done)
    invariant left == left_end
      or is_head(source[left], target, start, done, records, keys, first_key)
    invariant right == right_end
      or is_head(source[right], target, start, done, records, keys, first_key)
    invariant every at, entry in source {
      was_head = start <= at < min(left + 1, left_end) or middle <= at < min(right + 1, right_end)
      entry.position == (old source)[at].position and (was_head or entry == (old source)[at])
    }

    invariant has_leaders_of(
      target,
      done,
      old source,
      (start, left),
      (middle, right),
      leaders,
      old leaders,
    )

    proof heads_are_rivals(
      source[left],
      source[right],
      target,
      start,
      done,
      records,
      keys,
      first_key,
    )
    code = source[left].code
    var right_wins = source[right].code.is_before(code)
    if code == source[right].code {
      first = source[left].position
      second = source[right].position
      found = compare_past(code, records[first], records[second], keys)
      proof rules.order_is_total(records[first], records[second], keys)
      unsettled += Int(found.fields_compared > 0)
      work.field_comparisons += found.fields_compared
      right_wins = not found.is_in_order
      if found.code == Code.duplicate() {
        leaders[second] = first
        right += 1
        proof if right < right_end { tie_is_as_good(first, second, source[right], records, keys) }
      } else {
        source[if right_wins { left } else { right }].code = found.code
      }
    }

    // The winner is hard to predict, so it's chosen by arithmetic and not by a branch.
    target[done] = source[left + (right - left) * Int(right_wins)]
    left += Int(not right_wins)
    right += Int(right_wins)
    done += 1
  }

  work.merge_comparisons += done - start
  work.settled_by_codes += done - start - unsettled

  rest = if left < left_end { source[left..left_end] } else { source[right..right_end] }
  spec (from, end) = if left < left_end { (left, left_end) } else { (right, right_end) }
  spec merged = target
  target[done..done + rest.size].copy_from(rest)
  proof entries_are_added(target, merged, start, done, source, from, end, leaders.size)

  done + rest.size
}

// The inner bound that's nearest to the middle entry. Halving the entries, and not the runs, keeps
// one long run from being copied again for every level of short ones.
fn middle_bound(bounds: [Int]) -> Int {
  require bounds.size >= 3
  claim 0 < result < bounds.size - 1

  middle = (bounds[0] + bounds[bounds.size - 1]) / 2
  above = 1 + bounds[1..bounds.size - 2].partition_point(bound => bound < middle)
  if above > 1 and middle - bounds[above - 1] < bounds[above] - middle { above - 1 } else { above }
}
