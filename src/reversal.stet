// Re-sorts a group whose merge keys are old keys that have changed direction.
//
// Its runs are the records that tie on those keys, and the old codes say where each one starts. The
// runs just trade places, last for first, so nothing has to be compared.

import ./code { Code, leading_code }
import ./cuts { job_bounds, next_group }
import ./jobs { Cores, Grain }
import ./order { SortKey }
import ./packing { keep_codes, write_positions }
import ./plan { Plan }
import ./record { Record }
import ./survey { prefetch_distance }

// Does what `Group.sort` does, for a reversal, and returns how many runs there were.
internal inline fn reverse_group<R: Record>(
  records: [R],
  codes: [Code],
  plan: Plan<R.Field>,
  grain: Grain,
  first: Int,
  edit positions: [Int],
  edit new_codes: [Code],
) -> Int {
  size = records.size
  runs = if size <= grain.job {
    whole = Job { start: 0, search_end: size, end: size }
    reverse_runs(records, codes, plan, whole, first, edit positions, edit new_codes)
  } else {
    slots = job_bounds(codes, plan.merge_end, grain).reversed().map(bound => size - bound)
    reverse_jobs(records, codes, plan, grain, slots, first, edit positions, edit new_codes)
  }

  new_codes[0] = leading_code(records[positions[0] - first], plan.new_order.keys, plan.merge_start)
  runs
}

// Some whole runs, by their old positions. None starts at `search_end` or later.
data Job { start: Int, search_end: Int, end: Int }

// `slots` has the jobs' bounds in the new order, and the two lists begin at slots[0].
fn reverse_jobs<R: Record>(
  records: [R],
  codes: [Code],
  plan: Plan<R.Field>,
  grain: Grain,
  slots: [Int],
  first: Int,
  edit positions: [Int],
  edit new_codes: [Code],
) -> Int {
  require slots.size >= 2

  if slots.size == 2 {
    (start, end) = (records.size - slots[1], records.size - slots[0])
    job = Job { start, search_end: min((start / grain.job + 1) * grain.job, end), end }
    return reverse_runs(records, codes, plan, job, first, edit positions, edit new_codes)
  }

  (left, right) = Cores<R>.in_halves(
    edit positions,
    edit new_codes,
    slots,
    (job, end_job, edit half_positions, edit half_codes) => {
      // allow(may-not-terminate): Each level halves the jobs.
      reverse_jobs(
        records,
        codes,
        plan,
        grain,
        slots[job..=end_job],
        first,
        edit half_positions,
        edit half_codes,
      )
    },
  )
  left + right
}

// The records and their codes are the whole group's, and the two lists are the job's.
inline fn reverse_runs<R: Record>(
  records: [R],
  codes: [Code],
  plan: Plan<R.Field>,
  job: Job,
  first: Int,
  edit positions: [Int],
  edit new_codes: [Code],
) -> Int {
  has_kept_keys = plan.has_kept_keys()
  searched = codes[..job.search_end]
  var runs = 0, start = job.start, known = KnownWords {}, unread = List<Int>()
  while start < job.end {
    cut = next_group(searched, start + 1, plan.merge_end)
    end = if cut < job.search_end { cut } else { job.end }
    (slot, slot_end) = (job.end - end, job.end - start)
    write_positions(edit positions[slot..slot_end], first + start, end - start)

    // Within a run, each record has the same base as it had in the old order.
    if has_kept_keys {
      keep_codes(codes[start + 1..end], plan, edit new_codes[slot + 1..slot_end])
    }

    // This run now follows the next one, and still differs from it at the same offset.
    if codes.get(end) is some(next) {
      if known.move_on(next) is some(own) {
        new_codes[slot] = own.turned()
      } else {
        new_codes[slot] = next
        unread.push(slot)
      }
    }

    runs += 1
    start = end
  }

  read_words(records, plan.new_order.keys, first, positions, unread, edit new_codes)
  runs
}

// The old codes that still hold a word of the current run, with rising offsets. A field may be slow
// to read, so it's only read for a word that isn't here. The last code is kept out of the list,
// which most reversals then never need.
data KnownWords { earlier: List<Code> = [], last: Code = Code.duplicate() }

// Moves on to the run whose old code is `next`. Returns the code that held the current run's word
// at that offset, if there was one.
inline fn KnownWords.move_on(edit self, next: Code) -> Code? {
  while next.differs_sooner(@last) { @last = @earlier.pop() else break }

  last = replace(edit @last, next)
  if last.differs_sooner(next) { @earlier.push(last) }
  if last.has_offset_of(next) { last } else { none }
}

// Finishes the codes in the `unread` slots, which only have the right offsets so far. The records
// are far apart, so they're read together and fetched ahead.
inline fn read_words<R: Record>(
  records: [R],
  keys: [SortKey<R.Field>],
  first: Int,
  positions: [Int],
  unread: [Int],
  edit new_codes: [Code],
) {
  for done, slot in unread {
    if done + 2 * prefetch_distance < unread.size {
      records.prefetch(positions[unread[done + 2 * prefetch_distance]] - first)
      soon = unread[done + prefetch_distance]
      records[positions[soon] - first].value(keys[new_codes[soon].key()].field).prefetch()
    }

    new_codes[slot] = new_codes[slot].with_word_of(records[positions[slot] - first], keys)
  }
}
