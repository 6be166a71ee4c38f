// Why codes can stand in for their records.

part of code

// Two records agree on everything before the given word of the given key.
internal spec fn agree_before<R: Record>(
  a: R,
  b: R,
  keys: [SortKey<R.Field>],
  key: Int,
  word: Int,
) -> Bool {
  0 <= key <= first_difference(a, b, keys)
    and (word == 0
      or (key < keys.size
        and 0 <= word <= shared_words(a.value(keys[key].field), b.value(keys[key].field))))
}

// Two records agree up to and including the word that the code holds.
internal spec fn share_code<R: Record>(code: Code, a: R, b: R, keys: [SortKey<R.Field>]) -> Bool {
  opaque

  (key, number) = (code.key(), code.word_number())
  keys.get(key) is some(SortKey { field, direction })
    and agree_before(a, b, keys, key, number)
    and code == word_code(a.value(field), direction, key, number)
    and code == word_code(b.value(field), direction, key, number)
}

proof fn word_code_reads_back(value: Value, direction: Direction, key: Int, number: Int) {
  spec code = word_code(value, direction, key, number)

  require 0 <= key < max_keys, 0 <= number <= max_word

  claim code.key() == key and code.word_number() == number
  claim code.word(direction).kind == value.kind()
    and code.word(direction).bits == value.bits(number)
}

proof fn values_sort_as_their_codes(a: Value, b: Value, direction: Direction, key: Int) {
  spec number = shared_words(a, b)

  require 0 <= key < max_keys

  claim value_sorts_before(a, b, direction)
    == word_code(a, direction, key, number).is_before(word_code(b, direction, key, number))

  values_sort_as_their_words(a, b)
  values_sort_as_their_words(b, a)
}

proof fn shared_code_is_passed<R: Record>(code: Code, a: R, b: R, keys: [SortKey<R.Field>]) {
  require keys.size <= max_keys, share_code(code, a, b, keys)
  claim keys.get(code.key()) is some(key)
    and if code.word(key.direction).is_last() {
      agree_before(a, b, keys, code.key() + 1, 0)
    } else {
      agree_before(a, b, keys, code.key(), code.word_number() + 1)
    }

  unfold share_code(code, a, b, keys)
  SortKey { field, direction } = keys[code.key()]
  first_difference_decides(a, b, keys)
  word_code_reads_back(a.value(field), direction, code.key(), code.word_number())
  word_code_reads_back(b.value(field), direction, code.key(), code.word_number())
  next_word_is_reached(a.value(field), b.value(field), code.word_number())
}
