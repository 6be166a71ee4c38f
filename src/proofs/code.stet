// Why codes can stand in for their records.

part of code

// Two records agree on everything before the given word of the given key.
internal spec fn agree_before<R: Record>(
  a: R,
  b: R,
  keys: [SortKey<R.Field>],
  key: Int,
  word: Int,
) -> Bool {
  0 <= key <= first_difference(a, b, keys)
    and (word == 0
      or (key < keys.size
        and 0 <= word <= shared_words(a.value(keys[key].field), b.value(keys[key].field))))
}

// Two records agree up to and including the word that the code holds.
internal spec fn share_code<R: Record>(code: Code, a: R, b: R, keys: [SortKey<R.Field>]) -> Bool {
  opaque

  (key, number) = (code.key(), code.word_number())
  keys.get(key) is some(SortKey { field, direction })
    and agree_before(a, b, keys, key, number)
    and code == word_code(a.value(field), direction, key, number)
    and code == word_code(b.value(field), direction, key, number)
}

proof fn values_sort_as_their_codes(a: Value, b: Value, direction: Direction, key: Int) {
  spec number = shared_words(a, b)

  require 0 <= key < max_keys

  claim value_sorts_before(a, b, direction)
    == word_code(a, direction, key, number).is_before(word_code(b, direction, key, number))

  values_sort_as_their_words(a, b)
}

proof fn shared_code_is_passed<R: Record>(code: Code, a: R, b: R, keys: [SortKey<R.Field>]) {
  require keys.size <= max_keys, share_code(code, a, b, keys)
  claim keys.get(code.key()) is some(key)
    and if code.word(key.direction).is_last() {
      agree_before(a, b, keys, code.key() + 1, 0)
    } else {
      agree_before(a, b, keys, code.key(), code.word_number() + 1)
    }

  SortKey { field, direction } = keys[code.key()]
  next_word_is_reached(a.value(field), b.value(field), code.word_number())
}

internal spec fn is_blank(codes: [Code]) -> Bool {
  every code in codes { code == Code.duplicate() }
}

// Each pair of neighbors is in order and coded, up to the one that's `wrong`.
spec fn are_pairs_coded<R: Record>(
  records: [R],
  codes: [Code],
  keys: [SortKey<R.Field>],
  wrong: Int?,
) -> Bool {
  end = wrong else codes.size
  codes.size < records.size
    and wrong != codes.size
    and is_wrong_or_end(records, keys, end, codes.size)
    and every pair in 0..end { is_link(records[pair], records[pair + 1], codes[pair], keys) }
}

// Each job that's done has coded its pairs, up to the one that it found wrong.
spec fn are_jobs_coded<R: Record>(
  records: [R],
  codes: [Code],
  keys: [SortKey<R.Field>],
  wrong: [Int?],
  done: Int,
) -> Bool {
  codes.size < records.size
    and done <= wrong.size
    and (every job in 0..done {
      if wrong[job] is some(pair) {
        0 <= pair < codes.size
          and pair / codes_per_job == job
          and sorts_before(records[pair + 1], records[pair], keys)
      }
    })
    and every pair in 0..min(done * codes_per_job, codes.size) {
      is_settled(records, keys, pair, codes[pair], wrong[pair / codes_per_job] else codes.size)
    }
}

spec fn is_wrong_or_end<R: Record>(
  records: [R],
  keys: [SortKey<R.Field>],
  pair: Int,
  end: Int,
) -> Bool {
  0 <= pair <= end < records.size
    and (pair == end or sorts_before(records[pair + 1], records[pair], keys))
}

spec fn pair_offset<R: Record>(records: [R], keys: [SortKey<R.Field>], pair: Int) -> Int {
  require 0 <= pair < records.size - 1

  first_difference(records[pair], records[pair + 1], keys)
}

spec fn is_settled<R: Record>(
  records: [R],
  keys: [SortKey<R.Field>],
  pair: Int,
  code: Code,
  first_wrong: Int,
) -> Bool {
  require 0 <= pair < records.size - 1

  pair >= first_wrong or is_link(records[pair], records[pair + 1], code, keys)
}

internal proof fn key_settles_or_ties<R: Record>(a: R, b: R, keys: [SortKey<R.Field>], key: Int) {
  spec field = keys[key].field
  spec direction = keys[key].direction

  require 0 <= key < keys.size <= max_keys, key <= first_difference(a, b, keys)

  claim (first_difference(a, b, keys) > key) == (a.value(field) == b.value(field))
  claim if first_difference(a, b, keys) == key {
    code_between(a, b, keys) == value_code(a.value(field), b.value(field), direction, key)
      and code_between(a, b, keys).place != 0
      and sorts_before(b, a, keys) == value_sorts_before(b.value(field), a.value(field), direction)
  }
}

// The code of the last of some sorted records, whose base is the record before them all.
internal spec fn combined(codes: [Code]) -> Code {
  last = codes.last() else return Code.duplicate()
  combined(codes[..codes.size - 1]).then(last)
}

internal spec fn Code.then(self, next: Code) -> Code {
  if @differs_sooner(next) { self } else { next }
}

internal proof fn combined_grows(codes: [Code], start: Int, end: Int) {
  require 0 <= start < end <= codes.size
  claim combined(codes[start..end]) == combined(codes[start..end - 1]).then(codes[end - 1])
}

// Of the codes from `start` to `end`, it's the last with the smallest offset.
internal spec fn is_peak(codes: [Code], start: Int, peak: Int, end: Int) -> Bool {
  0 <= start <= peak < end <= codes.size
    and (every at in start..peak { not codes[at].differs_sooner(codes[peak]) })
    and every at in peak + 1..end { codes[peak].differs_sooner(codes[at]) }
}

internal proof fn peak_is_combined(codes: [Code], start: Int, peak: Int, end: Int) {
  require is_peak(codes, start, peak, end)
  decreases end
  claim combined(codes[start..end]) == codes[peak]

  if peak + 1 < end {
    peak_is_combined(codes, start, peak, end - 1)
  } else {
    none_is_sooner(codes[start..peak], codes[peak])
  }
}

proof fn none_is_sooner(codes: [Code], other: Code) {
  require every code in codes { not code.differs_sooner(other) }
  claim not combined(codes).differs_sooner(other)

  if codes.size > 0 { none_is_sooner(codes[..codes.size - 1], other) }
}

internal proof fn chain_links<R: Record>(
  records: [R],
  codes: [Code],
  keys: [SortKey<R.Field>],
  base: Int,
  at: Int,
) {
  require keys.size <= max_keys, is_chain(records, codes, keys), 0 <= base <= at < records.size
  decreases at
  claim is_link(records[base], records[at], combined(codes[base + 1..at + 1]), keys)

  if base == at {} else {
    chain_links(records, codes, keys, base, at - 1)
    combined_grows(codes, base + 1, at + 1)
    codes_combine(records[base], records[at - 1], records[at], keys)
  }
}

// The theorem that offset-value codes rest on.
internal proof fn codes_combine<R: Record>(a: R, b: R, c: R, keys: [SortKey<R.Field>]) {
  spec ab = code_between(a, b, keys)
  spec bc = code_between(b, c, keys)

  require keys.size <= max_keys, not sorts_before(b, a, keys), not sorts_before(c, b, keys)

  claim code_between(a, c, keys) == ab.then(bc)
  claim ab.differs_sooner(bc) or ab.is_before(bc) or bc == Code.duplicate()

  rules.order_is_transitive(a, b, c, keys)
  key = first_difference(a, c, keys)
  if key < keys.size {
    key_settles_or_ties(a, b, keys, key)
    key_settles_or_ties(b, c, keys, key)
    key_settles_or_ties(a, c, keys, key)
    SortKey { field, direction } = keys[key]
    if first_difference(a, b, keys) == first_difference(b, c, keys) {
      value_codes_combine(a.value(field), b.value(field), c.value(field), direction, key)
    }
  }
}

// The same, where the first record has no base.
internal proof fn first_codes_combine<R: Record>(a: R, b: R, keys: [SortKey<R.Field>]) {
  require keys.size <= max_keys
  claim first_code(b, keys, 0) == first_code(a, keys, 0).then(code_between(a, b, keys))
}

internal proof fn value_codes_combine(
  a: Value,
  b: Value,
  c: Value,
  direction: Direction,
  key: Int,
) {
  spec ab = value_code(a, b, direction, key)
  spec bc = value_code(b, c, direction, key)

  require 0 <= key < max_keys,
    value_sorts_before(a, b, direction),
    value_sorts_before(b, c, direction)

  claim value_code(a, c, direction, key) == ab.then(bc)
    and (ab.differs_sooner(bc) or ab.is_before(bc))

  first = min(min(shared_words(a, b), shared_words(b, c)), shared_words(a, c))
  word_codes_rise(a, b, direction, key, first)
  word_codes_rise(a, c, direction, key, first)
}

proof fn word_codes_rise(a: Value, b: Value, direction: Direction, key: Int, number: Int) {
  spec a_code = word_code(a, direction, key, number)
  spec b_code = word_code(b, direction, key, number)

  require 0 <= key < max_keys,
    value_sorts_before(a, b, direction),
    0 <= number <= shared_words(a, b)

  claim if number < shared_words(a, b) { a_code == b_code } else { a_code.is_before(b_code) }

  values_sort_as_their_codes(a, b, direction, key)
  record.word_is_shared(a, b, number)
}

// What a merge needs of its two heads: their codes decide between them, or else say where to look.
internal spec fn are_rivals<R: Record>(
  a: R,
  a_code: Code,
  b: R,
  b_code: Code,
  keys: [SortKey<R.Field>],
) -> Bool {
  if a_code == b_code {
    share_code(a_code, a, b, keys)
  } else if a_code.is_before(b_code) {
    sorts_before(a, b, keys) and b_code == code_between(a, b, keys)
  } else {
    sorts_before(b, a, keys) and a_code == code_between(b, a, keys)
  }
}

internal proof fn one_base_makes_rivals<R: Record>(base: R, a: R, b: R, keys: [SortKey<R.Field>]) {
  require keys.size <= max_keys, sorts_before(base, a, keys), sorts_before(base, b, keys)
  claim are_rivals(a, code_between(base, a, keys), b, code_between(base, b, keys), keys)

  order_is_total(a, b, keys)
  if code_between(base, a, keys) == code_between(base, b, keys) {
    equal_codes_are_shared(base, a, b, keys)
  } else if sorts_before(b, a, keys) {
    codes_combine(base, b, a, keys)
  } else {
    codes_combine(base, a, b, keys)
  }
}

proof fn equal_codes_are_shared<R: Record>(base: R, a: R, b: R, keys: [SortKey<R.Field>]) {
  require first_difference(base, a, keys) < keys.size <= max_keys
  require code_between(base, a, keys) == code_between(base, b, keys)
  claim share_code(code_between(base, a, keys), a, b, keys)

  key = first_difference(base, a, keys)

  SortKey { field, direction } = keys[key]
  equal_value_codes_are_shared(base.value(field), a.value(field), b.value(field), direction, key)
}

proof fn equal_value_codes_are_shared(
  base: Value,
  a: Value,
  b: Value,
  direction: Direction,
  key: Int,
) {
  spec code = value_code(base, a, direction, key)

  require 0 <= key < max_keys, code == value_code(base, b, direction, key)

  claim code.word_number() == shared_words(base, a) and code.word_number() == shared_words(base, b)
  claim code.word_number() <= shared_words(a, b)

  record.sharing_is_transitive(base, a, b)
}

internal proof fn first_codes_make_rivals<R: Record>(
  a: R,
  b: R,
  keys: [SortKey<R.Field>],
  key: Int,
) {
  require 0 <= key < keys.size <= max_keys, key <= first_difference(a, b, keys)
  claim are_rivals(a, first_code(a, keys, key), b, first_code(b, keys, key), keys)

  SortKey { field, direction } = keys[key]
  if first_code(a, keys, key) == first_code(b, keys, key) {} else {
    record.word_is_shared(a.value(field), b.value(field), 0)
    record.word_is_shared(b.value(field), a.value(field), 0)
    values_sort_as_their_codes(a.value(field), b.value(field), direction, key)
  }
}

// The key that decides between two records in one order is at `key` in another.
internal proof fn key_is_moved<R: Record>(
  a: R,
  b: R,
  keys: [SortKey<R.Field>],
  others: [SortKey<R.Field>],
  key: Int,
) {
  require first_difference(a, b, keys) < keys.size <= max_keys, not sorts_before(b, a, keys)
  require 0 <= key < others.size <= max_keys, key <= first_difference(a, b, others)
  require others[key] == keys[first_difference(a, b, keys)]
  claim first_difference(a, b, others) == key and sorts_before(a, b, others)
  claim is_link(a, b, code_between(a, b, keys).with_key(key), others)
}

// The positions, which count from `first`, are these records' stable order. Each code but the first
// is right.
internal spec fn is_placed<R: Record>(
  records: [R],
  keys: [SortKey<R.Field>],
  first: Int,
  positions: [Int],
  codes: [Code],
) -> Bool {
  rules.is_stable_from(positions, records, keys, first)
    and codes.size == records.size
    and every at in 1..records.size {
      codes[at]
        == code_between(records[positions[at - 1] - first], records[positions[at] - first], keys)
    }
}

internal spec fn is_next<R: Record>(
  records: [R],
  base: Int,
  at: Int,
  code: Code,
  keys: [SortKey<R.Field>],
) -> Bool {
  rules.comes_before(records, base, at, keys)
    and code == code_between(records[base], records[at], keys)
}

internal proof fn decoder_is_right<R: Record>(a: R, b: R, keys: [SortKey<R.Field>], key: Int) {
  require 0 <= key < keys.size <= max_keys
  claim if Decoder(key, keys[key].direction).whole_value(code_between(a, b, keys)) is some(word) {
    word.is_all_of(b.value(keys[key].field))
  }

  SortKey { field, direction } = keys[key]
  if first_difference(a, b, keys) == key {
    word_code_is_decoded(
      b.value(field),
      direction,
      key,
      shared_words(a.value(field), b.value(field)),
    )
  }
}

proof fn word_code_is_decoded(value: Value, direction: Direction, key: Int, number: Int) {
  require 0 <= key < max_keys, 0 <= number <= max_word
  claim if Decoder(key, direction).whole_value(word_code(value, direction, key, number))
      is some(word) {
    word.is_all_of(value)
  }

  prove Value.text("").bits(0) == 0

  cases direction
}

// What `with_word_of` gives. A duplicate has no word, and stays as it is.
internal spec fn Code.word_in<R: Record>(self, record: R, keys: [SortKey<R.Field>]) -> Code {
  opaque

  SortKey { field, direction } = keys.get(@key()) else return Code.duplicate()
  word_code(record.value(field), direction, @key(), @word_number())
}

internal spec fn Code.is_word_of<R: Record>(self, record: R, keys: [SortKey<R.Field>]) -> Bool {
  self == @word_in(record, keys)
}

// A record's code holds one of its words, and it has the same words as its base before that.
internal proof fn sooner_word_is_shared<R: Record>(
  code: Code,
  a: R,
  b: R,
  keys: [SortKey<R.Field>],
) {
  spec next = code_between(a, b, keys)

  require first_difference(a, b, keys) < keys.size <= max_keys

  claim next.is_word_of(b, keys)
  claim if code.differs_sooner(next) { code.word_in(a, keys) == code.word_in(b, keys) }

  key = first_difference(a, b, keys)
  record.word_is_shared(a.value(keys[key].field), b.value(keys[key].field), code.word_number())
}

// Two records differ at the same offset, whichever is the base.
internal proof fn offset_is_mutual<R: Record>(
  a: R,
  b: R,
  keys: [SortKey<R.Field>],
  others: [SortKey<R.Field>],
  key: Int,
) {
  require key == first_difference(a, b, keys), key == first_difference(b, a, others)
  require key < keys.size <= max_keys,
    key < others.size <= max_keys,
    keys[key].field == others[key].field
  claim code_between(b, a, others) == code_between(a, b, keys).word_in(a, others)

  key_settles_or_ties(a, b, keys, key)
  values_sort_as_their_words(a.value(keys[key].field), b.value(keys[key].field))
}

internal proof fn word_is_turned<R: Record>(
  code: Code,
  next: Code,
  record: R,
  keys: [SortKey<R.Field>],
  others: [SortKey<R.Field>],
) {
  spec key = next.key()

  require code.is_word_of(record, keys), code.has_offset_of(next)
  require key < keys.size <= max_keys, key < others.size, others[key].is_opposite(keys[key])

  claim code.turned() == next.word_in(record, others)
}
