// Why codes can stand in for their records.

part of code

// Two records agree on everything before the given word of the given key.
internal spec fn agree_before<R: Record>(
  a: R,
  b: R,
  keys: [SortKey<R.Field>],
  key: Int,
  word: Int,
) -> Bool {
  0 <= key <= first_difference(a, b, keys)
    and (word == 0
      or (key < keys.size
        and 0 <= word <= shared_words(a.value(keys[key].field), b.value(keys[key].field))))
}

// Two records agree up to and including the word that the code holds.
internal spec fn share_code<R: Record>(code: Code, a: R, b: R, keys: [SortKey<R.Field>]) -> Bool {
  opaque

  (key, number) = (code.key(), code.word_number())
  keys.get(key) is some(SortKey { field, direction })
    and agree_before(a, b, keys, key, number)
    and code == word_code(a.value(field), direction, key, number)
    and code == word_code(b.value(field), direction, key, number)
}

proof fn word_code_reads_back(value: Value, direction: Direction, key: Int, number: Int) {
  spec code = word_code(value, direction, key, number)

  require 0 <= key < max_keys, 0 <= number <= max_word

  claim code.key() == key and code.word_number() == number
  claim code.word(direction).kind == value.kind()
    and code.word(direction).bits == value.bits(number)
}

proof fn values_sort_as_their_codes(a: Value, b: Value, direction: Direction, key: Int) {
  spec number = shared_words(a, b)

  require 0 <= key < max_keys

  claim value_sorts_before(a, b, direction)
    == word_code(a, direction, key, number).is_before(word_code(b, direction, key, number))

  values_sort_as_their_words(a, b)
  values_sort_as_their_words(b, a)
}

proof fn shared_code_is_passed<R: Record>(code: Code, a: R, b: R, keys: [SortKey<R.Field>]) {
  require keys.size <= max_keys, share_code(code, a, b, keys)
  claim keys.get(code.key()) is some(key)
    and if code.word(key.direction).is_last() {
      agree_before(a, b, keys, code.key() + 1, 0)
    } else {
      agree_before(a, b, keys, code.key(), code.word_number() + 1)
    }

  unfold share_code(code, a, b, keys)
  SortKey { field, direction } = keys[code.key()]
  first_difference_decides(a, b, keys)
  word_code_reads_back(a.value(field), direction, code.key(), code.word_number())
  word_code_reads_back(b.value(field), direction, code.key(), code.word_number())
  next_word_is_reached(a.value(field), b.value(field), code.word_number())
}

internal spec fn is_blank(codes: [Code]) -> Bool {
  every code in codes { code == Code.duplicate() }
}

// Each pair of neighbors is in order and coded, up to the one that's `wrong`.
spec fn are_pairs_coded<R: Record>(
  records: [R],
  codes: [Code],
  keys: [SortKey<R.Field>],
  wrong: Int?,
) -> Bool {
  end = wrong else codes.size
  codes.size < records.size
    and wrong != codes.size
    and is_wrong_or_end(records, keys, end, codes.size)
    and every pair in 0..end { is_link(records[pair], records[pair + 1], codes[pair], keys) }
}

// Each job that's done has coded its pairs, up to the one that it found wrong.
spec fn are_jobs_coded<R: Record>(
  records: [R],
  codes: [Code],
  keys: [SortKey<R.Field>],
  wrong: [Int?],
  done: Int,
) -> Bool {
  codes.size < records.size
    and done <= wrong.size
    and (every job in 0..done {
      if wrong[job] is some(pair) {
        0 <= pair < codes.size
          and pair / codes_per_job == job
          and sorts_before(records[pair + 1], records[pair], keys)
      }
    })
    and every pair in 0..min(done * codes_per_job, codes.size) {
      is_settled(records, keys, pair, codes[pair], wrong[pair / codes_per_job] else codes.size)
    }
}

spec fn is_wrong_or_end<R: Record>(
  records: [R],
  keys: [SortKey<R.Field>],
  pair: Int,
  end: Int,
) -> Bool {
  0 <= pair <= end < records.size
    and (pair == end or sorts_before(records[pair + 1], records[pair], keys))
}

spec fn pair_offset<R: Record>(records: [R], keys: [SortKey<R.Field>], pair: Int) -> Int {
  require 0 <= pair < records.size - 1

  first_difference(records[pair], records[pair + 1], keys)
}

spec fn is_settled<R: Record>(
  records: [R],
  keys: [SortKey<R.Field>],
  pair: Int,
  code: Code,
  first_wrong: Int,
) -> Bool {
  require 0 <= pair < records.size - 1

  pair >= first_wrong or is_link(records[pair], records[pair + 1], code, keys)
}

proof fn key_settles_or_ties<R: Record>(a: R, b: R, keys: [SortKey<R.Field>], key: Int) {
  spec field = keys[key].field
  spec direction = keys[key].direction

  require 0 <= key < keys.size <= max_keys, key <= first_difference(a, b, keys)

  claim (first_difference(a, b, keys) > key) == (a.value(field) == b.value(field))
  claim if first_difference(a, b, keys) == key {
    code_between(a, b, keys) == value_code(a.value(field), b.value(field), direction, key)
      and code_between(a, b, keys).place != 0
      and sorts_before(b, a, keys) == value_sorts_before(b.value(field), a.value(field), direction)
  }

  first_difference_decides(a, b, keys)
  first_difference_decides(b, a, keys)
  unfold code_between(a, b, keys)
}
