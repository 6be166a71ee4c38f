// Re-sorts a group whose merge keys are old keys that have changed direction.
//
// Its runs are the records that tie on those keys, and the old codes say where each one starts. The
// runs just trade places, last for first, so nothing has to be compared.

part proofs/reversal

import ./code { Code, is_blank, is_link, leading_code }
import ./cuts { cuts_no_group, is_job, job_bounds, next_group }
import ./group { Group }
import ./jobs { Cores, Grain }
import ./neighbors { keep_codes, write_positions }
import ./order { SortKey, max_keys }
import ./plan as plans { Plan, are_tied, is_old_group }
import ./record { Record, prefetch_distance }
import ./rules { first_difference, sorts_before }

// Sorts a group as src/group.stet describes. If the records haven't been moved into the plan's old
// order, `lineup` has their positions in it, counting from 0. Either way, the group's codes are in
// that order.
internal inline fn reverse_group<R: Record>(
  group: Group<R>,
  lineup: [Int]?,
  edit positions: [Int],
  edit new_codes: [Code],
) -> Int {
  proved require is_ready(group.records, lineup, group.codes, group.plan)
  proved require group.fits(positions, new_codes)
  claim group.is_sorted_as(positions, new_codes)

  Group { records, codes, first, plan, grain } = group
  size = records.size
  runs = if size <= grain.job {
    whole = Job { start: 0, search_end: size, end: size }
    reverse_runs(records, lineup, codes, plan, whole, first, edit positions, edit new_codes)
  } else {
    bounds = job_bounds(codes, plan.merge_end, grain).reversed().map(bound => size - bound)
    reverse_jobs(records, lineup, codes, plan, grain, bounds, first, edit positions, edit new_codes)
  }

  proof reversed_is_placed(records, lineup, codes, plan, first, positions, new_codes)
  new_codes[0] = leading_code(records[positions[0] - first], plan.new_order.keys, plan.merge_start)
  runs
}

// Some whole runs, by their old positions. None starts at `search_end` or later.
data Job { start: Int, search_end: Int, end: Int }

// The jobs' `bounds` are in the new order, and the two lists begin at bounds[0].
fn reverse_jobs<R: Record>(
  records: [R],
  lineup: [Int]?,
  codes: [Code],
  plan: Plan<R.Field>,
  grain: Grain,
  bounds: [Int],
  first: Int,
  edit positions: [Int],
  edit new_codes: [Code],
) -> Int {
  require bounds.size >= 2
  proved require can_reverse(lined_up(records, lineup), codes, plan),
    is_lineup(lineup, records.size),
    are_mirrored_jobs(bounds, codes, plan.merge_end, grain)
  proved require positions.size == bounds[bounds.size - 1] - bounds[0],
    new_codes.size == positions.size,
    is_blank(new_codes)
  claim is_reversed(
    records,
    lineup,
    codes,
    plan,
    first,
    records.size - bounds[0],
    positions,
    new_codes,
  )

  if bounds.size == 2 {
    (start, end) = (records.size - bounds[1], records.size - bounds[0])
    job = Job { start, search_end: min(grain.next_job(start), end), end }
    return reverse_runs(records, lineup, codes, plan, job, first, edit positions, edit new_codes)
  }

  (left, right) = Cores<R>.in_halves(
    edit positions,
    edit new_codes,
    bounds,
    (job, end_job, edit half_positions, edit half_codes) => {
      // allow(may-not-terminate): Each level halves the jobs.
      reverse_jobs(
        records,
        lineup,
        codes,
        plan,
        grain,
        bounds[job..=end_job],
        first,
        edit half_positions,
        edit half_codes,
      )
    },
  )
  left + right
}

// The records and their codes are the whole group's, and the two lists are the job's.
inline fn reverse_runs<R: Record>(
  records: [R],
  lineup: [Int]?,
  codes: [Code],
  plan: Plan<R.Field>,
  job: Job,
  first: Int,
  edit positions: [Int],
  edit new_codes: [Code],
) -> Int {
  spec lined = lined_up(records, lineup)

  proved require is_lineup(lineup, records.size),
    can_reverse(lined, codes, plan),
    job.is_whole_runs(codes, plan.merge_end)
  proved require positions.size == job.end - job.start,
    new_codes.size == positions.size,
    is_blank(new_codes)
  claim is_reversed(records, lineup, codes, plan, first, job.end, positions, new_codes)

  has_kept_keys = plan.has_kept_keys()
  searched = codes[..job.search_end]
  var runs = 0, start = job.start, known = KnownWords {}, unread = List<Int>()
  while start < job.end {
    invariant known.rise()
      and (start == codes.size or known.are_of(lined[start], plan.old_order.keys))
    invariant every slot in 0..job.end - start { new_codes[slot] == Code.duplicate() }
    invariant every slot in job.end - start..positions.size {
      positions[slot] == first + source(codes, plan.merge_end, job.end - 1 - slot)
    }

    invariant every slot in job.end - start..positions.size {
      unread.has(slot) or new_codes[slot] == fresh_code(lined, codes, plan, job.end - 1 - slot)
    }

    invariant every slot in unread {
      job.end - start <= slot < positions.size
        and new_codes[slot].word_in(
          lined[source(codes, plan.merge_end, job.end - 1 - slot)],
          plan.new_order.keys,
        ) == fresh_code(lined, codes, plan, job.end - 1 - slot)
    }

    cut = next_group(searched, start + 1, plan.merge_end)
    end = if cut < job.search_end { cut } else { job.end }
    proof run_has_slots(lined, codes, plan, start, end)
    (slot, slot_end) = (job.end - end, job.end - start)
    write_positions(edit positions[slot..slot_end], first + start, end - start)

    // Within a run, each record has the same base as it had in the old order.
    if has_kept_keys {
      keep_codes(codes[start + 1..end], plan, edit new_codes[slot + 1..slot_end])
    }

    // This run now follows the next one, and still differs from it at the same offset.
    if codes.get(end) is some(next) {
      proof words_are_passed_on(known, lined, codes, plan, start, end)
      if known.move_on(next) is some(own) {
        new_codes[slot] = own.turned()
      } else {
        new_codes[slot] = next
        unread.push(slot)
      }
    }

    runs += 1
    start = end
  }

  if lineup is some(sources) {
    for edit position in positions { position = first + sources[position - first] }
  }

  read_words(records, plan.new_order.keys, first, positions, unread, edit new_codes)
  runs
}

// The old codes that still hold a word of the current run, with rising offsets. A field may be slow
// to read, so it's only read for a word that isn't here. The last code is kept out of the list,
// which most reversals then never need.
data KnownWords { earlier: List<Code> = [], last: Code = Code.duplicate() }

// Moves on to the run whose old code is `next`. Returns the code that held the current run's word
// at that offset, if there was one.
inline fn KnownWords.move_on(edit self, next: Code) -> Code? {
  spec before = old @earlier + [old @last]

  proved require @rise()
  claim @rise() and @last == next
  claim every code in @earlier { before.has(code) }
  claim if result is some(code) { before.has(code) and code.has_offset_of(next) }

  while next.differs_sooner(@last) { @last = @earlier.pop() else break }

  last = replace(edit @last, next)
  if last.differs_sooner(next) { @earlier.push(last) }
  if last.has_offset_of(next) { last } else { none }
}

// Finishes the codes in the `unread` slots, which only have the right offsets so far. The records
// are far apart, so they're read together and fetched ahead.
inline fn read_words<R: Record>(
  records: [R],
  keys: [SortKey<R.Field>],
  first: Int,
  positions: [Int],
  unread: [Int],
  edit new_codes: [Code],
) {
  proved require positions.size == new_codes.size, keys.size <= max_keys
  proved require every slot in unread {
    0 <= slot < positions.size and 0 <= positions[slot] - first < records.size
  }

  claim every slot, code in new_codes {
    code
      == if unread.has(slot) {
        (old new_codes)[slot].word_in(records[positions[slot] - first], keys)
      } else {
        (old new_codes)[slot]
      }
  }

  for done, slot in unread {
    invariant every at, code in new_codes {
      code
        == if unread[..done].has(at) {
          (old new_codes)[at].word_in(records[positions[at] - first], keys)
        } else {
          (old new_codes)[at]
        }
    }

    if done + 2 * prefetch_distance < unread.size {
      records.prefetch(positions[unread[done + 2 * prefetch_distance]] - first)
      soon = unread[done + prefetch_distance]
      records[positions[soon] - first].value(keys[new_codes[soon].key()].field).prefetch()
    }

    new_codes[slot] = new_codes[slot].with_word_of(records[positions[slot] - first], keys)
  }
}
