// Re-sorts a group whose merge keys are old keys that have changed direction.
//
// Its runs are the records that tie on those keys, and the old codes say where each one starts. The
// runs just trade places, last for first, so nothing has to be compared.

import ./code { Code, leading_code, turned_code }
import ./cuts { job_bounds, next_group }
import ./jobs { Cores, Grain }
import ./order { SortKey }
import ./packing { keep_codes, write_positions }
import ./plan { Plan }
import ./record { Record }

// Does what `Group.sort` does, for a reversal, and returns how many runs there were.
internal inline fn reverse_group<R: Record>(
  records: [R],
  codes: [Code],
  plan: Plan<R.Field>,
  grain: Grain,
  first: Int,
  edit positions: [Int],
  edit new_codes: [Code],
) -> Int {
  size = records.size
  if size <= grain.job {
    whole = Job { start: 0, search_end: size, end: size }
    return reverse_runs(records, codes, plan, whole, first, edit positions, edit new_codes)
  }

  slots = job_bounds(codes, plan.merge_end, grain).reversed().map(bound => size - bound)
  reverse_jobs(records, codes, plan, grain, slots, first, edit positions, edit new_codes)
}

// Some whole runs, by their old positions. None starts at `search_end` or later.
data Job { start: Int, search_end: Int, end: Int }

// `slots` has the jobs' bounds in the new order, and the two lists begin at slots[0].
fn reverse_jobs<R: Record>(
  records: [R],
  codes: [Code],
  plan: Plan<R.Field>,
  grain: Grain,
  slots: [Int],
  first: Int,
  edit positions: [Int],
  edit new_codes: [Code],
) -> Int {
  require slots.size >= 2

  if slots.size == 2 {
    (start, end) = (records.size - slots[1], records.size - slots[0])
    job = Job { start, search_end: min((start / grain.job + 1) * grain.job, end), end }
    return reverse_runs(records, codes, plan, job, first, edit positions, edit new_codes)
  }

  (left, right) = Cores<R>.in_halves(
    edit positions,
    edit new_codes,
    slots,
    (job, end_job, edit half_positions, edit half_codes) => {
      // allow(may-not-terminate): Each level halves the jobs.
      reverse_jobs(
        records,
        codes,
        plan,
        grain,
        slots[job..=end_job],
        first,
        edit half_positions,
        edit half_codes,
      )
    },
  )
  left + right
}

// The records and their codes are the whole group's, and the two lists are the job's.
inline fn reverse_runs<R: Record>(
  records: [R],
  codes: [Code],
  plan: Plan<R.Field>,
  job: Job,
  first: Int,
  edit positions: [Int],
  edit new_codes: [Code],
) -> Int {
  keys = plan.new_order.keys
  has_kept_keys = plan.has_kept_keys()
  searched = codes[..job.search_end]
  var runs = 0, start = job.start, known = KnownWords {}
  while start < job.end {
    next = next_group(searched, start + 1, plan.merge_end)
    end = if next < job.search_end { next } else { job.end }
    (slot, slot_end) = (job.end - end, job.end - start)
    write_positions(edit positions[slot..slot_end], first + start, end - start)

    // Within a run, each record has the same base as it had in the old order.
    if has_kept_keys {
      keep_codes(codes[start + 1..end], plan, edit new_codes[slot + 1..slot_end])
    }

    new_codes[slot] = if end < records.size {
      known.turn(records[start], codes[end], keys)
    } else {
      leading_code(records[start], keys, plan.merge_start)
    }

    runs += 1
    start = end
  }

  runs
}

// The old codes that still hold a word of the current run, with rising offsets. A field may be slow
// to read, so it's only read for a word that isn't here. The last code is kept out of the list,
// which most reversals then never need.
data KnownWords { earlier: List<Code> = [], last: Code = Code.duplicate() }

// Returns the fresh code of a run's first record, and moves on to the run whose old code is `next`.
inline fn KnownWords.turn<R: Record>(
  edit self,
  record: R,
  next: Code,
  keys: [SortKey<R.Field>],
) -> Code {
  while next.differs_sooner(@last) { @last = @earlier.pop() else break }

  turned = turned_code(record, @last, next, keys)
  if @last.differs_sooner(next) { @earlier.push(@last) }
  @last = next
  turned
}
