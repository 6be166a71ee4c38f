// Re-sorts a group whose merge keys repeat a lot, as speakers and dates do.
//
// Only the first appearance of each value goes into the merge, which gives it a rank and a code.
// The records then follow their values by counting. A large group is surveyed in chunks and placed
// in buckets, so that it can use every core.

part proofs/ranked

import parallel
import ./backward { merge_backward }
import ./code { Code, compare, is_blank, leading_code }
import ./deal { deal, suits_dealing }
import ./dictionary { Dictionary }
import ./explanation { Work }
import ./group { Group }
import ./jobs { Cores, Grain }
import ./merger { Merger }
import ./order { Order, SortKey, max_keys }
import ./packing { Packing, Ranking, all_marks }
import ./plan as plans { Detour, Plan, is_old_group }
import ./proofs/sketch as sketches { Sketch }
import ./radix { sort_by_bits }
import ./record { Record, Value }
import ./rules { are_cuts }
import ./slopes { Slopes }
import ./spread { spread }
import ./survey { Survey, are_chunks, survey }

// Ranking reads every merge key, where merging stops at the one that decides.
const max_ranked_keys = 8

// Judges a group by its old codes, before any record is read.
internal inline fn is_worth_ranking<F: Key + Copy>(
  codes: [Code],
  plan: Plan<F>,
  grain: Grain,
) -> Bool {
  keys = plan.merge_keys().size
  if codes.size < grain.rank or keys > max_ranked_keys { return false }

  // With one key, too many lookups means too many values, which a survey finds for itself.
  keys == 1 or has_few_lookups(codes, plan, grain)
}

// How many values ranking may have to look up, and in how many places a run may end.
data Tally { lookups: Int = 0, breaks: Int = 0 }

fn Tally.plus(self, other: Tally) -> Tally {
  Tally { lookups: @lookups + other.lookups, breaks: @breaks + other.breaks }
}

// A plain merge sort compares each record once to find the runs, and once more each time that it
// halves them. Ranking has to save at least half of that.
fn has_few_lookups<F: Key + Copy>(codes: [Code], plan: Plan<F>, grain: Grain) -> Bool {
  tallies = plan.steps.map(step => match step {
    :new_group | :tie => Tally {}
    :in_order(key) => Tally { lookups: plan.merge_end - key }
    :unknown(key) => Tally { lookups: plan.merge_end - key, breaks: 1 }
  })

  total = parallel.fold(
    codes.size - 1,
    codes.size.ceil_div(grain.job),
    Tally {},
    (sum, at) => { sum = sum.plus(tallies[plan.step_number(codes[at + 1])]) },
    (sum, later) => { sum = sum.plus(later) },
  )
  2 * total.lookups < codes.size * (1 + u64(total.breaks).bit_width())
}

// Sorts a group as src/group.stet describes. If the group turns out to have too many values, it
// returns none and writes no positions or codes.
internal inline fn sort_by_ranks<R: Record>(
  group: Group<R>,
  edit positions: [Int],
  edit new_codes: [Code],
  edit work: Work,
) -> Int? {
  proved require group.can_be_sorted(), group.fits(positions, new_codes)
  claim if result is none { is_blank(new_codes) } else { group.is_sorted_as(positions, new_codes) }

  Group { records, codes, first, plan, grain } = group
  cuts = chunk_bounds(records.size, grain.job)
  (surveys, rankings) = survey_and_rank(records, codes, plan, cuts, edit work) else return none
  sketch: ProofOnly<Sketch> = proof_only(Sketch.of(records, codes, plan, rankings, cuts))
  var slopes = Slopes {}
  if surveys is [only] and rankings is [ranking] and not plan.has_kept_keys_within_ties() {
    slopes = deal(only, ranking, first, sketch, edit positions, edit new_codes)
    proof sketch.order_is_right(records, codes, plan, positions, first)
  } else {
    proof chunks_have_all_marks(surveys, sketch, cuts, surveys.size)
    packing = Packing.new(records.size, surveys, rankings, sketch) else return none
    if surveys is [only] {
      var stretches = packing.pack(only, rankings, 0, 0, 0)
      slopes = packing.slopes(stretches)
      sort_by_bits(edit stretches, packing.key_bits())
      packing.unpack(stretches, codes, plan, first, edit positions, edit new_codes)
      proof sketch.order_is_right(records, codes, plan, positions, first)
    } else {
      (bounds, spread_slopes) =
        spread(group, surveys, rankings, cuts, packing, edit positions, edit new_codes)
      slopes = spread_slopes
      proof sketch.order_is_right(records, codes, plan, positions, first)
      code_seams(records, plan, first, positions, bounds, edit new_codes, edit work)
    }
  }

  prove code.is_placed(records, plan.new_order.keys, first, positions, new_codes)
  new_codes[0] = leading_code(records[positions[0] - first], plan.new_order.keys, plan.merge_start)
  1 + if plan.is_backward() { slopes.rises } else { slopes.falls }
}

// Surveys each chunk, and ranks each merge key's values. It's none if there are too many of those.
fn survey_and_rank<R: Record>(
  records: [R],
  codes: [Code],
  plan: Plan<R.Field>,
  cuts: [Int],
  edit work: Work,
) -> (List<Survey>, List<Ranking>)? {
  proved require is_old_group(records, codes, plan), are_cuts(cuts, records.size)
  claim if result is some((surveyed, ranked)) {
    sketch = Sketch.of(records, codes, plan, ranked, cuts)
    sketch.is_of(records, codes, plan)
      and sketch.is_ranked()
      and are_chunks(surveyed, sketch, cuts)
      and if surveyed.size == 1 and ranked.size == 1 { suits_dealing(sketch) }
  }

  found = Cores<R>.filled_by(cuts.size - 1, chunk => {
    (start, end) = (cuts[chunk], cuts[chunk + 1])
    survey(records[start..end], codes[start..end], plan)
  })

  work.field_comparisons += found.sum(((survey, _)) => survey.field_comparisons)

  var surveys = List<Survey>(), values = List<List<List<Value>>>()
  for (chunk_survey, chunk_values) in take found {
    surveys.push(chunk_survey)
    values.push(try chunk_values)
  }

  var rankings = List<Ranking>()
  for at in 0..plan.merge_keys().size {
    invariant rankings.size == at and are_rankings(rankings, values, plan)

    proof chunk_lists_its_values(surveys, values, records, codes, plan, cuts, 0, at)
    prove values[0][at].has(sketches.merge_value(records[0], plan, at))
    chunks = values.map(chunk => chunk[at][..])
    rankings.push(try rank(chunks, plan, plan.merge_start + at, edit work))
  }

  proof sketch_is_true(Findings { records, codes, plan, cuts, surveys, values, rankings })
  (surveys, rankings)
}

// Codes the first record of each bucket but the first, by comparing it with the one before.
fn code_seams<R: Record>(
  records: [R],
  plan: Plan<R.Field>,
  first: Int,
  positions: [Int],
  bounds: [Int],
  edit new_codes: [Code],
  edit work: Work,
) {
  proved require rules.is_group(records, plan.new_order.keys, plan.merge_start), bounds.size >= 2
  proved require is_coded_but_for(
    bounds[1..bounds.size - 1],
    records,
    plan.new_order.keys,
    first,
    positions,
    new_codes,
  )
  claim code.is_placed(records, plan.new_order.keys, first, positions, new_codes)

  seams = bounds[1..bounds.size - 1]
  for done, at in seams {
    invariant is_coded_but_for(
      seams[done..],
      records,
      plan.new_order.keys,
      first,
      positions,
      new_codes,
    )

    seam = compare(
      records[positions[at - 1] - first],
      records[positions[at] - first],
      plan.new_order.keys,
      plan.merge_start,
    )
    work.field_comparisons += seam.fields_compared
    new_codes[at] = seam.code
  }
}

// Each chunk's start, and then the last one's end. The chunks are of one size, since a short one
// would seem to have too few repeats.
fn chunk_bounds(count: Size, largest: Int) -> List<Int> {
  require count > 0, largest > 0
  claim are_cuts(result, count)

  size = count.ceil_div(count.ceil_div(largest))
  List.filled_by(count.ceil_div(size) + 1, chunk => min(chunk * size, count))
}

// A distinct value, as a record of one field.
data Sample { held: Value }

Sample is Record {
  Field = Int

  fn value(self, _field: Int) -> Value { @held }
}

// Merges the values that each chunk found for one key. They're in the order that they were met, so
// those that came from one run of records are still a run.
fn rank<F: Key + Copy>(chunks: [[Value]], plan: Plan<F>, key: Int, edit work: Work) -> Ranking? {
  proved require 0 <= key < plan.merge_end, chunks.size > 0, chunks[0].size > 0
  claim if result is some(ranking) {
    sketches.is_ranking(ranking, plan.new_order.keys[key].direction, key)
      and ranking.ranks.size == chunks.size
      and are_tables(ranking.ranks, chunks, ranking.values)
  }

  var dictionary = Dictionary.new(), numbers = List<List<Int>>()
  for chunk, values in chunks {
    invariant numbers.size == chunk and are_tables(numbers, chunks, dictionary.values)

    var chunk_numbers = List<Int>()
    for done, value in values {
      invariant are_tables(numbers, chunks, dictionary.values)
        and is_table(chunk_numbers, values[..done], dictionary.values)

      known = dictionary.values.size
      number = try dictionary.number(value)
      work.field_comparisons += Int(number < known)
      chunk_numbers.push(number)
    }

    numbers.push(chunk_numbers)
  }

  samples = dictionary.values.map(held => Sample { held })
  direction = plan.new_order.keys[key].direction
  order = Order.of([SortKey { field: 0, direction }])
  (sorted, codes) = merge_samples(samples, order, plan, edit work)

  spec values = sorted.map(number => dictionary.values[number])
  prove every at in 1..samples.size {
    rules.value_sorts_before(values[at - 1], values[at], direction)
      and codes[at].with_key(key) == code.value_code(values[at - 1], values[at], direction, key)
  } by {
    samples_are_ranked(samples, sorted, codes, order.keys, key, at)
  }

  proof rules.stable_order_is_complete(sorted, samples, order.keys, 0)
  var ranks = List.filled(samples.size, 0)
  for place, number in sorted {
    // The ranks undo the sorted order.
    invariant every at in 0..place { ranks[sorted[at]] == at }

    ranks[number] = place
  }

  prove every number, value in dictionary.values {
    sorted.has(number) and values.get(ranks[number]) == value
  }

  tables = numbers.map(chunk => chunk.map(number => ranks[number]))

  // With this function's steps pruned, a caller's prover can't find its proof.
  prove every chunk, table in tables { is_table(table, chunks[chunk], values) } by {
    tables_compose(numbers[chunk], ranks, table, chunks[chunk], dictionary.values, values)
  }

  Ranking {
    ranks: tables,
    codes: codes.map(code => code.with_key(key)),
    values: proof_only(values),
  }
}

// The samples' positions in this order, and their codes. Their runs go the way that their group's
// do.
fn merge_samples<F: Key + Copy>(
  samples: [Sample],
  order: Order<Int>,
  group_plan: Plan<F>,
  edit work: Work,
) -> (List<Int>, List<Code>) {
  proved require samples.size > 0, order.keys.size == 1
  claim code.is_placed(samples, order.keys, 0, result.0, result.1)

  unordered = List.filled(samples.size, Code.duplicate())
  plan = Plan(Order<Int>.by([]), order)
  group = Group { records: samples, codes: unordered, first: 0, plan, grain: Grain {} }
  var sorted = List.filled(samples.size, 0), codes = copy unordered, merger = Merger.new()
  _ = if group_plan.is_backward() {
    merge_backward(group, Detour(plan), edit merger, edit sorted, edit codes, edit work)
  } else {
    merger.sort(group, edit sorted, edit codes, edit work)
  }

  (sorted, codes)
}
