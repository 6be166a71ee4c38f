// Why a group's surveys and rankings make a true sketch of it, and why its buckets join up.

part of ranked

// The table has the rank of each of a chunk's values.
spec fn is_table(table: [Int], values: [Value], ranked: [Value]) -> Bool {
  table.size == values.size and every number, value in values { ranked.get(table[number]) == value }
}

spec fn are_tables(tables: [List<Int>], chunks: [[Value]], ranked: [Value]) -> Bool {
  tables.size <= chunks.size
    and (every chunk, table in tables { is_table(table, chunks[chunk], ranked) })
    and every value in ranked {
      any values in chunks { values.has(value) }
    }
}

proof fn samples_are_ranked(
  samples: [Sample],
  sorted: [Int],
  codes: [Code],
  keys: [SortKey<Int>],
  key: Int,
  rank: Int,
) {
  spec base = samples[sorted[rank - 1]].held
  spec value = samples[sorted[rank]].held

  require keys.size == 1, 0 <= key < max_keys, code.is_placed(samples, keys, 0, sorted, codes)
  require record.are_distinct(samples.map(sample => sample.held)), 0 < rank < samples.size

  claim rules.value_sorts_before(base, value, keys[0].direction)
  claim codes[rank].with_key(key) == code.value_code(base, value, keys[0].direction, key)

  (a, b) = (samples[sorted[rank - 1]], samples[sorted[rank]])
  values = samples.map(sample => sample.held)
  prove values[sorted[rank - 1]] != values[sorted[rank]]
  code.key_settles_or_ties(a, b, keys, 0)
  code.word_code_is_moved(b.held, keys[0].direction, 0, key, record.shared_words(a.held, b.held))
}

proof fn tables_compose(
  numbers: [Int],
  ranks: [Int],
  table: [Int],
  values: [Value],
  numbered: [Value],
  ranked: [Value],
) {
  require is_table(numbers, values, numbered), is_table(ranks, numbered, ranked)
  require table.size == numbers.size, every at, rank in table { ranks.get(numbers[at]) == rank }
  claim is_table(table, values, ranked)
}
