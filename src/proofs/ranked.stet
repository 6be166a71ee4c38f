// Why a group's surveys and rankings make a true sketch of it, and why its buckets join up.

part of ranked

// The table has the rank of each of a chunk's values.
spec fn is_table(table: [Int], values: [Value], ranked: [Value]) -> Bool {
  table.size == values.size and every number, value in values { ranked.get(table[number]) == value }
}

spec fn are_tables(tables: [List<Int>], chunks: [[Value]], ranked: [Value]) -> Bool {
  tables.size <= chunks.size
    and (every chunk, table in tables { is_table(table, chunks[chunk], ranked) })
    and every value in ranked {
      any values in chunks { values.has(value) }
    }
}

proof fn samples_are_ranked(
  samples: [Sample],
  sorted: [Int],
  codes: [Code],
  keys: [SortKey<Int>],
  key: Int,
  rank: Int,
) {
  spec base = samples[sorted[rank - 1]].held
  spec value = samples[sorted[rank]].held

  require keys.size == 1, 0 <= key < max_keys, code.is_placed(samples, keys, 0, sorted, codes)
  require record.are_distinct(samples.map(sample => sample.held)), 0 < rank < samples.size

  claim rules.value_sorts_before(base, value, keys[0].direction)
  claim codes[rank].with_key(key) == code.value_code(base, value, keys[0].direction, key)

  values = samples.map(sample => sample.held)
  prove values[sorted[rank - 1]] != values[sorted[rank]]
}

proof fn tables_compose(
  numbers: [Int],
  ranks: [Int],
  table: [Int],
  values: [Value],
  numbered: [Value],
  ranked: [Value],
) {
  require is_table(numbers, values, numbered), is_table(ranks, numbered, ranked)
  require table.size == numbers.size, every at, rank in table { ranks.get(numbers[at]) == rank }
  claim is_table(table, values, ranked)
}

spec fn is_survey<R: Record>(
  found: Survey,
  values: [List<Value>],
  records: [R],
  codes: [Code],
  plan: Plan<R.Field>,
  cuts: [Int],
  chunk: Int,
) -> Bool {
  (start, end) = (cuts.get(chunk) else -1, cuts.get(chunk + 1) else -1)
  0 <= start < end <= min(records.size, codes.size)
    and found.is_cut_from(codes[start..end], plan)
    and found.numbers_keys(records[start..end], plan, values, plan.merge_keys().size)
}

spec fn are_surveys<R: Record>(
  surveys: [Survey],
  values: [List<List<Value>>],
  records: [R],
  codes: [Code],
  plan: Plan<R.Field>,
  cuts: [Int],
) -> Bool {
  values.size == surveys.size and every chunk, found in surveys {
    is_survey(found, values[chunk], records, codes, plan, cuts, chunk)
  }
}

spec fn are_rankings<F: Key + Copy>(
  rankings: [Ranking],
  values: [List<List<Value>>],
  plan: Plan<F>,
) -> Bool {
  plan.merge_start + rankings.size <= plan.merge_end and every key, ranking in rankings {
    sketches.is_ranking(
      ranking,
      plan.new_order.keys[plan.merge_start + key].direction,
      plan.merge_start + key,
    )
      and ranking.ranks.size == values.size
      and (every chunk, listed in values {
        key < listed.size and is_table(ranking.ranks[chunk], listed[key], ranking.values)
      })
      and every value in ranking.values {
        any listed in values { listed[key].has(value) }
      }
  }
}

proof fn chunk_lists_its_values<R: Record>(
  surveys: [Survey],
  values: [List<List<Value>>],
  records: [R],
  codes: [Code],
  plan: Plan<R.Field>,
  cuts: [Int],
  chunk: Int,
  key: Int,
) {
  require is_old_group(records, codes, plan),
    are_surveys(surveys, values, records, codes, plan, cuts)
  require 0 <= chunk < surveys.size, 0 <= key < plan.merge_keys().size
  claim every at in cuts[chunk]..cuts[chunk + 1] {
    values[chunk][key].has(sketches.merge_value(records[at], plan, key))
  }

  (start, end, found) = (cuts[chunk], cuts[chunk + 1], surveys[chunk])
  found.misses_no_value(
    records[start..end],
    codes[start..end],
    plan,
    values[chunk],
    key,
    found.bounds.size - 1,
  )
}

// A group, and all that surveying and ranking it found.
spec data Findings<R: Record> {
  records: [R],
  codes: [Code],
  plan: Plan<R.Field>,
  cuts: [Int],
  surveys: [Survey],
  values: [List<List<Value>>],
  rankings: [Ranking],
}

spec fn Findings.are_whole(self) -> Bool {
  is_old_group(@records, @codes, @plan)
    and are_cuts(@cuts, @records.size)
    and @surveys.size == @cuts.size - 1
    and are_surveys(@surveys, @values, @records, @codes, @plan, @cuts)
    and @rankings.size == @plan.merge_keys().size
    and are_rankings(@rankings, @values, @plan)
}

spec fn Findings.sketch(self) -> Sketch { Sketch.of(@records, @codes, @plan, @rankings, @cuts) }

spec fn chunk_with(cuts: [Int], at: Int, chunk: Int) -> Int {
  require 0 <= chunk < cuts.size, cuts[chunk] <= at < cuts[cuts.size - 1]
  decreases cuts.size - chunk
  claim 0 <= result < cuts.size - 1 and cuts[result] <= at < cuts[result + 1]

  if at < cuts[chunk + 1] { chunk } else { chunk_with(cuts, at, chunk + 1) }
}

proof fn Findings.record_has_a_rank(self, key: Int, at: Int) {
  spec sketch = @sketch()

  require @are_whole(), 0 <= key < @rankings.size, 0 <= at < @records.size

  claim @rankings[key].values.get(sketch.rank(key, at))
      == sketches.merge_value(@records[at], @plan, key) by {
    chunk = chunk_with(@cuts, at, 0)
    chunk_lists_its_values(@surveys, @values, @records, @codes, @plan, @cuts, chunk, key)
    prove is_table(@rankings[key].ranks[chunk], @values[chunk][key], @rankings[key].values)
  }

  claim if not sketch.is_start(at) { sketch.rank(key, at) == sketch.rank(key, at - 1) } by {
    plans.late_code_is_a_tie(@records[at - 1], @records[at], @codes[at], @plan)
    rules.first_difference_decides(@records[at - 1], @records[at], @plan.new_order.keys)
  }
}

proof fn Findings.chunk_has_ranks(self, chunk: Int, key: Int) {
  require @are_whole(),
    @sketch().is_of(@records, @codes, @plan),
    0 <= key < @rankings.size,
    0 <= chunk < @surveys.size
  claim @surveys[chunk].has_ranks(@sketch(), @cuts[chunk], key, @rankings[key].ranks[chunk])

  (ranking, found, start, end) = (@rankings[key], @surveys[chunk], @cuts[chunk], @cuts[chunk + 1])
  SortKey { field, direction } = @plan.new_order.keys[@plan.merge_start + key]
  prove every later, value in ranking.values {
    every at in 0..later { ranking.values[at] != value }
  } by {
    sketches.ranks_decide(ranking, direction, @plan.merge_start + key, at, later)
  }

  prove every at, member in @records[start..end] {
    ranking.values.get(@sketch().rank(key, start + at)) == member.value(field)
  }

  found.numbers_give_ranks(
    @records[start..end],
    field,
    @values[chunk][key],
    @sketch(),
    start,
    key,
    ranking.ranks[chunk],
    ranking.values,
  )
}

proof fn Findings.rank_is_used(self, rank: Int) {
  require @are_whole(),
    @sketch().is_of(@records, @codes, @plan),
    @surveys.size == 1,
    @rankings.size == 1
  require 0 <= rank < @rankings[0].values.size
  claim @sketch().ranks[0].has(rank)

  (ranking, key) = (@rankings[0], @plan.new_order.keys[@plan.merge_start])
  prove @values[0][0].has(ranking.values[rank])
  prove @surveys[0].numbers_keys(@records, @plan, @values[0], 1)
  other = @sketch()
    .rank(0, @records.find_where(member => member.value(key.field) == ranking.values[rank]) else 0)
  if other != rank {
    sketches.ranks_decide(
      ranking,
      key.direction,
      @plan.merge_start,
      min(rank, other),
      max(rank, other),
    )
  }
}

proof fn records_have_ranks<R: Record>(found: Findings<R>) {
  spec sketch = found.sketch()

  require found.are_whole()

  claim every key in 0..found.rankings.size {
    every at in 0..found.records.size {
      found.rankings[key].values.get(sketch.rank(key, at))
          == sketches.merge_value(found.records[at], found.plan, key)
        and (sketch.is_start(at) or sketch.rank(key, at) == sketch.rank(key, at - 1))
    }
  } by {
    found.record_has_a_rank(key, at)
  }

  claim sketch.is_of(found.records, found.codes, found.plan) and sketch.is_ranked()
}

proof fn sketch_is_true<R: Record>(found: Findings<R>) {
  spec sketch = found.sketch()

  require found.are_whole()

  claim sketch.is_of(found.records, found.codes, found.plan) and sketch.is_ranked()
  claim every chunk, part in found.surveys {
    part.is_chunk(sketch, found.cuts[chunk], found.cuts[chunk + 1])
  } by {
    part.matches_its_chunk(
      sketch,
      found.codes,
      found.plan,
      found.cuts[chunk],
      found.cuts[chunk + 1],
    )
  }

  claim every chunk, part in found.surveys {
    every key, ranking in found.rankings {
      part.has_ranks(sketch, found.cuts[chunk], key, ranking.ranks[chunk])
    }
  } by {
    found.chunk_has_ranks(chunk, key)
  }

  claim are_chunks(found.surveys, sketch, found.cuts)
  claim if found.surveys.size == 1 and found.rankings.size == 1 { suits_dealing(sketch) } by {
    prove every rank in 0..found.rankings[0].values.size { sketch.ranks[0].has(rank) } by {
      found.rank_is_used(rank)
    }

    prove record.are_distinct(found.values[0][0])
  }

  records_have_ranks(found)
}

proof fn chunks_have_all_marks(surveys: [Survey], sketch: Sketch, cuts: [Int], count: Int) {
  require are_chunks(surveys, sketch, cuts), 0 <= count <= surveys.size
  decreases count
  claim sketch.marks_before(cuts[count]) == all_marks(surveys, count)

  if count > 0 { chunks_have_all_marks(surveys, sketch, cuts, count - 1) }
}

spec fn is_coded_but_for<R: Record>(
  seams: [Int],
  records: [R],
  keys: [SortKey<R.Field>],
  first: Int,
  positions: [Int],
  codes: [Code],
) -> Bool {
  rules.is_stable_from(positions, records, keys, first)
    and codes.size == records.size
    and every at in 1..codes.size {
      seams.has(at)
        or codes[at] == code.code_between(
          records[positions[at - 1] - first],
          records[positions[at] - first],
          keys,
        )
    }
}
