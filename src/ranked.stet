// Re-sorts a group whose merge keys repeat a lot, as speakers and dates do.
//
// Only the first appearance of each value goes into the merge, which gives it a rank and a code.
// The records then follow their values by counting. A large group is surveyed in chunks and placed
// in buckets, so that it can use every core.

part proofs/ranked

import parallel
import ./code { Code, compare, leading_code }
import ./deal { deal }
import ./dictionary { Dictionary }
import ./explanation { Work }
import ./group { Group }
import ./jobs { Cores, Grain }
import ./order { Direction, Order, SortKey, max_keys }
import ./packing { Packing, Ranking }
import ./plan { Plan }
import ./radix { Bits, Buckets, sort_by_bits }
import ./record { Record, Value }
import ./rules
import ./sketch as sketches { Sketch }
import ./survey { Survey, survey }

// A large group is cut into buckets by this many of its keys' top bits.
const bucket_bits = 8

// Ranking reads every merge key, where merging stops at the one that decides.
const max_ranked_keys = 8

// Does what `Group.sort` does. If ranking doesn't suit the group, it returns false and writes no
// positions or codes.
internal fn sort_by_ranks<R: Record>(
  records: [R],
  codes: [Code],
  plan: Plan<R.Field>,
  grain: Grain,
  first: Int,
  edit positions: [Int],
  edit new_codes: [Code],
  edit work: Work,
) -> Bool {
  if records.size < grain.rank or plan.merge_keys().size > max_ranked_keys { return false }

  // The chunks are of one size, since a short one would seem to have too few repeats.
  size = records.size.ceil_div(records.size.ceil_div(grain.job))
  found = Cores<R>.filled_by(records.size.ceil_div(size), chunk => {
    survey(records.chunk_up_to(chunk, size), codes.chunk_up_to(chunk, size), plan)
  })

  work.field_comparisons += found.sum(((survey, _)) => survey.field_comparisons)

  var surveys = List<Survey>(), values = List<List<List<Value>>>()
  for (chunk_survey, chunk_values) in take found {
    surveys.push(chunk_survey)
    values.push(chunk_values else return false)
  }

  var rankings = List<Ranking>()
  for at, key in plan.merge_keys() {
    ranking =
      rank(values.map(chunk => chunk[at][..]), plan.merge_start + at, key.direction, edit work)
    rankings.push(ranking else return false)
  }

  spec cuts = range_list(0, surveys.size + 1).map(chunk => min(chunk * size, records.size))
  sketch: ProofOnly<Sketch> = proof_only(Sketch.of(records, codes, plan, rankings, cuts))
  if surveys is [only] and rankings is [ranking] and not plan.has_kept_keys_within_ties() {
    work.runs += deal(only, ranking, first, sketch, edit positions, edit new_codes)
    return true
  }

  packing = Packing.new(records.size, surveys, rankings, sketch) else return false
  keys = plan.new_order.keys
  if surveys is [only] {
    var stretches = packing.pack(only, rankings, 0, 0, 0)
    work.runs += 1 + descents(stretches)
    sort_by_bits(edit stretches, packing.key_bits())
    packing.unpack(stretches, codes, plan, first, edit positions, edit new_codes)
  } else {
    key_bits = packing.key_bits()
    top = Bits.between(max(key_bits.shift, key_bits.end() - bucket_bits), key_bits.end())
    chunks = pack_chunks(surveys, rankings, packing, top, size)
    work.runs += count_runs(chunks)

    (digits, bounds) = bucket_bounds(chunks, top)
    _ = Cores<R>.in_parts(
      edit positions,
      edit new_codes,
      bounds,
      (start, edit part_positions, edit part_codes) => {
        part = bounds.partition_point(bound => bound < start)
        var stretches = List<u64>()
        stretches.reserve_exact(chunks.sum(chunk => chunk.buckets.get(digits[part]).size))
        for chunk in chunks { stretches.extend(chunk.buckets.get(digits[part])) }
        sort_by_bits(edit stretches, Bits.between(key_bits.shift, top.shift))
        packing.unpack(stretches, codes, plan, first, edit part_positions, edit part_codes)
        Work {}
      },
    )

    for at in bounds[1..bounds.size - 1] {
      seam = compare(
        records[positions[at - 1] - first],
        records[positions[at] - first],
        keys,
        plan.merge_start,
      )
      work.field_comparisons += seam.fields_compared
      new_codes[at] = seam.code
    }
  }

  new_codes[0] = leading_code(records[positions[0] - first], keys, plan.merge_start)
  true
}

// A distinct value, as a record of one field.
data Sample { held: Value }

Sample is Record {
  Field = Int

  fn value(self, _field: Int) -> Value { @held }
}

// Merges the values that each chunk found for one key. They're in the order that they were met, so
// those that came from one run of records are still a run.
fn rank(chunks: [[Value]], key: Int, direction: Direction, edit work: Work) -> Ranking? {
  proved require 0 <= key < max_keys, chunks.size > 0, chunks[0].size > 0
  claim if result is some(ranking) {
    sketches.is_ranking(ranking, direction, key)
      and ranking.ranks.size == chunks.size
      and are_tables(ranking.ranks, chunks, ranking.values)
  }

  var dictionary = Dictionary.new(), numbers = List<List<Int>>()
  for chunk, values in chunks {
    invariant numbers.size == chunk and are_tables(numbers, chunks, dictionary.values)

    var chunk_numbers = List<Int>()
    for done, value in values {
      invariant are_tables(numbers, chunks, dictionary.values)
        and is_table(chunk_numbers, values[..done], dictionary.values)

      known = dictionary.values.size
      number = try dictionary.number(value)
      work.field_comparisons += Int(number < known)
      chunk_numbers.push(number)
    }

    numbers.push(chunk_numbers)
  }

  samples = dictionary.values.map(held => Sample { held })
  unordered = List.filled(samples.size, Code.duplicate())
  plan = Plan(Order<Int>.by([]), Order.of([SortKey { field: 0, direction }]))
  var sorted = List.filled(samples.size, 0)
  var codes = copy unordered
  var merging = Work {}
  var group = Group.new()
  group.sort(samples, unordered, plan, 0, edit sorted, edit codes, edit merging)
  work = work.plus(Work { ..merging, runs: 0 })

  spec values = sorted.map(number => dictionary.values[number])
  prove every at in 1..samples.size {
    rules.value_sorts_before(values[at - 1], values[at], direction)
      and codes[at].with_key(key) == code.value_code(values[at - 1], values[at], direction, key)
  } by {
    samples_are_ranked(samples, sorted, codes, plan.new_order.keys, key, at)
  }

  proof rules.stable_order_is_complete(sorted, samples, plan.new_order.keys, 0)
  var ranks = List.filled(samples.size, 0)
  for place, number in sorted {
    invariant every at in 0..place { ranks[sorted[at]] == at }

    ranks[number] = place
  }

  prove every number, value in dictionary.values {
    sorted.has(number) and values.get(ranks[number]) == value
  }

  tables = numbers.map(chunk => chunk.map(number => ranks[number]))
  prove every chunk, table in tables { is_table(table, chunks[chunk], values) } by {
    tables_compose(numbers[chunk], ranks, table, chunks[chunk], dictionary.values, values)
  }

  Ranking {
    ranks: tables,
    codes: codes.map(code => code.with_key(key)),
    values: proof_only(values),
  }
}

// Each of these starts a new run.
fn descents(stretches: [u64]) -> Int {
  var count = 0
  for at in 1..stretches.size { count += Int(stretches[at] < stretches[at - 1]) }
  count
}

// `first`, `last` and `descents` are about the chunk's stretches in their old order.
data PackedChunk {
  buckets: Buckets,
  record_counts: List<Int>,
  first: u64,
  last: u64,
  descents: Int,
}

fn pack_chunks(
  take surveys: List<Survey>,
  rankings: [Ranking],
  packing: Packing,
  top: Bits,
  chunk_size: Int,
) -> List<PackedChunk> {
  var marks_before: List<Int> = [0], waiting = surveys
  for chunk, found in waiting { marks_before.push(marks_before[chunk] + found.marks.size) }

  // Each survey is freed once it's packed, so that the next chunk can have its memory.
  parallel.map_parts(
    edit waiting,
    List.filled_by(waiting.size + 1, chunk => chunk),
    (chunk, edit part) => {
      found = replace(edit part[0], Survey { bounds: [] })
      stretches = packing.pack(found, rankings, chunk, chunk * chunk_size, marks_before[chunk])
      buckets = Buckets(stretches, top)
      PackedChunk {
        record_counts: List.filled_by(
          Int(top.mask) + 1,
          digit => packing.record_count(buckets.get(digit)),
        ),
        buckets,
        first: stretches[0],
        last: stretches[stretches.size - 1],
        descents: descents(stretches),
      }
    },
  )
}

fn count_runs(chunks: [PackedChunk]) -> Int {
  var runs = 1 + chunks.sum(chunk => chunk.descents)
  for at in 1..chunks.size { runs += Int(chunks[at].first < chunks[at - 1].last) }
  runs
}

// The digits whose buckets aren't empty, and where their records start and end in the new order.
fn bucket_bounds(chunks: [PackedChunk], top: Bits) -> (List<Int>, List<Int>) {
  var digits = List<Int>(), bounds: List<Int> = [0]
  for digit in 0..=Int(top.mask) {
    count = chunks.sum(chunk => chunk.record_counts[digit])
    if count > 0 {
      bounds.push(bounds[digits.size] + count)
      digits.push(digit)
    }
  }

  (digits, bounds)
}
