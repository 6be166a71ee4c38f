// Offset-value codes.
//
// A record is a row of words: those of its first key, then those of its second, and so on. Its code
// is relative to a base, which is a record that doesn't sort after it. The code has the offset of
// the first word in which the two differ, and the record's own value of that word.
//
// If two records have the same base and different codes, then the one with the smaller code sorts
// first, and the other's code is still right with that one as its base. Neither has to be read.

part proofs/code

import ./jobs { Cores }
import ./order { Direction, SortKey, max_keys }
import ./record {
  Record, Value, Word, first_unequal_word, is_same_text, next_word_is_reached, number_kind,
  shared_words, text_kind, values_sort_as_their_words,
}
import ./rules {
  first_difference, first_difference_decides, order_is_total, sorts_before, value_sorts_before,
}

// Enough for any text that fits in memory.
const max_word = (1 << 46) - 1

// Enough work to be worth handing to another core.
const codes_per_job = 1 << 17

// Few enough for their records to stay in the nearest cache.
const codes_per_block = 128

// From the top, `place` has 16 bits for the key, 46 for the word's number and 2 for its kind. The
// first two count down, since a record that differs from its base sooner sorts later.
pub type Code { place: u64, bits: u64 }

pub Code is Equal

// The code of a record that ties with its base on every key.
pub fn Code.duplicate() -> Code { Code { place: 0, bits: 0 } }

// What a record's code has to be, given its base.
pub spec fn code_between<R: Record>(base: R, record: R, keys: [SortKey<R.Field>]) -> Code {
  opaque
  spec first = first_difference(base, record, keys)
  claim if first == keys.size {
    result == Code.duplicate()
  } else {
    result.key() == min(first, max_keys)
  }

  key = first_difference(base, record, keys)
  SortKey { field, direction } = keys.get(key) else return Code.duplicate()
  value_code(base.value(field), record.value(field), direction, key)
}

// What a caller reads from a right code.
pub proof fn code_says_where_records_differ<R: Record>(
  base: R,
  record: R,
  keys: [SortKey<R.Field>],
) {
  spec code = code_between(base, record, keys)
  spec first = first_difference(base, record, keys)

  require keys.size <= max_keys

  claim if keys.get(first) is some(key) {
    word = shared_words(base.value(key.field), record.value(key.field))
    bits = record.value(key.field).bits(word)
    code.offset() == first
      and code.word_offset() == word
      and code.value() == if key.direction is :ascending { bits } else { (1 << 64) - 1 - bits }
  } else {
    code.offset() is none and code.word_offset() is none and code.value() == 0
  }
}

// The code of a record that has no base, and starts to count at `key`.
pub spec fn first_code<R: Record>(record: R, keys: [SortKey<R.Field>], key: Int) -> Code {
  opaque

  SortKey { field, direction } = keys.get(key) else return Code.duplicate()
  word_code(record.value(field), direction, key, 0)
}

internal spec fn value_code(base: Value, value: Value, direction: Direction, key: Int) -> Code {
  word_code(value, direction, key, shared_words(base, value))
}

internal spec fn word_code(value: Value, direction: Direction, key: Int, number: Int) -> Code {
  if not (0 <= key < max_keys and 0 <= number <= max_word) { return Code.duplicate() }

  offset = ((max_keys - key) << 46) + max_word - number
  match direction {
    :ascending => Code { place: u64(4 * offset + value.kind()), bits: u64(value.bits(number)) }
    :descending => Code {
      place: u64(4 * offset + 2 - value.kind()),
      bits: u64((1 << 64) - 1 - value.bits(number)),
    }
  }
}

inline fn Code.of(value: Value, direction: Direction, key: Int, number: Int) -> Code {
  require 0 <= key < max_keys, 0 <= number <= max_word
  claim result == word_code(value, direction, key, number)

  word = directed(value.word(number), direction)
  offset = (u64(max_keys - key) << 46) | u64(max_word - number)
  Code { place: (offset << 2) | word.kind, bits: word.bits }
}

inline fn directed(word: Word, direction: Direction) -> Word {
  match direction {
    :ascending => word
    :descending => word.reversed()
  }
}

// The position in the order of the first key that differs, or none if they all tie.
pub fn Code.offset(self) -> Int? {
  if @place == 0 { none } else { @key() }
}

// Which word of that key differs. It's 0 unless two texts share their first seven bytes.
pub fn Code.word_offset(self) -> Int? {
  if @place == 0 { none } else { @word_number() }
}

// That word of the record. It's inverted if the key descends, and 0 for a duplicate.
pub fn Code.value(self) -> u64 { @bits }

// For records with the same base and different codes, says whether this one sorts first.
pub inline fn Code.is_before(self, other: Code) -> Bool {
  (@place < other.place) | ((@place == other.place) & (@bits < other.bits))
}

// A duplicate's is max_keys, which is past the end of every order.
internal fn Code.key(self) -> Int { max_keys - Int(@place >> 48) }

// The same as `@key() < key`, but quicker in a loop.
internal inline fn Code.differs_before(self, key: Int) -> Bool {
  Int(@place >> 48) > max_keys - key
}

// Whether this code's offset, counting words as well as keys, is smaller than the other's.
internal fn Code.differs_sooner(self, other: Code) -> Bool { (@place >> 2) > (other.place >> 2) }

internal fn Code.has_offset_of(self, other: Code) -> Bool { (@place >> 2) == (other.place >> 2) }

// The same word at the same offset, for a key that has changed direction.
internal inline fn Code.turned(self) -> Code {
  word = @word(:descending)
  Code { place: ((@place >> 2) << 2) | word.kind, bits: word.bits }
}

// The code that has this offset, and the record's word there.
internal inline fn Code.with_word_of<R: Record>(self, record: R, keys: [SortKey<R.Field>]) -> Code {
  claim result == @word_in(record, keys)

  SortKey { field, direction } = keys[@key()]
  Code.of(record.value(field), direction, @key(), @word_number())
}

// The same difference, for an order that has its key in another position. max_keys gives a
// duplicate.
internal inline fn Code.with_key(self, key: Int) -> Code {
  require 0 <= key <= max_keys
  claim if key == max_keys {
    result == Code.duplicate()
  } else {
    result.place == ((max_keys - key) << 48) + @place % (1 << 48) and result.bits == @bits
  }

  place = (u64(max_keys - key) << 48) | (@place & ((1 << 48) - 1))
  Code { place, bits: @bits }.unless(key == max_keys)
}

// Gets one key's values out of the codes that hold them whole.
internal type Decoder { number_place: u64, text_place: u64, flipped_bits: u64 }

internal fn Decoder.new(key: Int, direction: Direction) -> Decoder {
  empty_text = Code.of(:text(""), direction, key, 0)
  Decoder {
    number_place: Code.of(:int(0), direction, key, 0).place,
    text_place: empty_text.place,
    flipped_bits: empty_text.bits,
  }
}

internal inline fn Decoder.whole_value(self, code: Code) -> Word? {
  bits = code.bits ^ @flipped_bits
  if code.place == @number_place { return Word { kind: number_kind, bits } }

  text = Word { kind: text_kind, bits }
  if (code.place == @text_place) & text.is_last() { text } else { none }
}

fn Code.word_number(self) -> Int { max_word - Int((@place >> 2) & max_word) }

inline fn Code.word(self, direction: Direction) -> Word {
  directed(Word { kind: u8(@place & 3), bits: @bits }, direction)
}

// The code of a record that starts a run. Its base is an imagined record that has the same values
// before `key`, and there sorts before any real one.
internal fn leading_code<R: Record>(record: R, keys: [SortKey<R.Field>], key: Int) -> Code {
  claim result == first_code(record, keys, key)

  SortKey { field, direction } = keys.get(key) else return Code.duplicate()
  Code.of(record.value(field), direction, key, 0)
}

// `code` is for whichever record sorts later, with the other as its base.
internal data Comparison { is_in_order: Bool, code: Code, fields_compared: Int }

internal spec fn Comparison.is_right<R: Record>(
  self,
  a: R,
  b: R,
  keys: [SortKey<R.Field>],
) -> Bool {
  @is_in_order == not sorts_before(b, a, keys)
    and @code == if @is_in_order { code_between(a, b, keys) } else { code_between(b, a, keys) }
}

// Compares two records that are known to agree on everything before the given word of the given
// key.
internal fn compare<R: Record>(
  a: R,
  b: R,
  keys: [SortKey<R.Field>],
  first_key: Int = 0,
  first_word: Int = 0,
) -> Comparison {
  proved require keys.size <= max_keys, agree_before(a, b, keys, first_key, first_word)
  claim result.is_right(a, b, keys)

  proof first_difference_decides(a, b, keys)
  proof order_is_total(a, b, keys)
  for key in first_key..keys.size {
    SortKey { field, direction } = keys[key]
    a_value = a.value(field)
    b_value = b.value(field)
    start = if key == first_key { first_word } else { 0 }
    number = first_unequal_word(a_value, b_value, start) else continue

    prove key == first_difference(a, b, keys) and number == shared_words(a_value, b_value)
    proof values_sort_as_their_codes(a_value, b_value, direction, key)
    proof values_sort_as_their_words(a_value, b_value)
    a_code = Code.of(a_value, direction, key, number)
    b_code = Code.of(b_value, direction, key, number)
    is_in_order = a_code.is_before(b_code)
    code = if is_in_order { b_code } else { a_code }
    return Comparison { is_in_order, code, fields_compared: key + 1 - first_key }
  }

  Comparison { is_in_order: true, code: Code.duplicate(), fields_compared: keys.size - first_key }
}

// The record at this position sorts before the one ahead of it.
pub data OutOfOrder { position: Int }

OutOfOrder is Shown {
  fn text(self) -> Text { "record {@position} sorts before the one ahead of it" }
}

// The records are in order, and each has the right code.
pub spec fn is_coded<R: Record>(records: [R], codes: [Code], keys: [SortKey<R.Field>]) -> Bool {
  is_chain(records, codes, keys)
    and (records.is_empty() or codes[0] == first_code(records[0], keys, 0))
}

// The same for some neighbors, which says nothing of the first one's code.
pub spec fn is_chain<R: Record>(records: [R], codes: [Code], keys: [SortKey<R.Field>]) -> Bool {
  codes.size == records.size
    and every at in 1..records.size { is_link(records[at - 1], records[at], codes[at], keys) }
}

pub spec fn is_link<R: Record>(base: R, record: R, code: Code, keys: [SortKey<R.Field>]) -> Bool {
  not sorts_before(record, base, keys) and code == code_between(base, record, keys)
}

// Codes each record with its predecessor as the base.
pub fn encode<R: Record>(records: [R], keys: [SortKey<R.Field>]) -> List<Code> fails OutOfOrder {
  require keys.size <= max_keys
  claim if succeeds { result.size == records.size }
  claim if succeeds { is_coded(records, result, keys) }
  claim if fails OutOfOrder { position } { rules.is_first_out_of_order(records, position, keys) }

  var codes = List.filled(records.size, Code.duplicate())
  if records.is_empty() { return codes }

  codes[0] = leading_code(records[0], keys, 0)
  var wrong = List<Int?>.filled((records.size - 1).ceil_div(codes_per_job), none)
  edit rest = codes[1..]
  Cores<R>.in_chunks(edit rest, codes_per_job, edit wrong, (job, edit chunk) => {
    invariant are_jobs_coded(records, rest, keys, wrong, job)

    start = job * codes_per_job
    encode_job(records[start..], keys, edit chunk).map(pair => start + pair)
  })

  for found in wrong {
    if found is some(pair) { fail OutOfOrder { position: pair + 1 } }
  }

  codes
}

// Sets codes[i] to the code of records[i + 1], with records[i] as its base. Returns the first such
// pair that's out of order.
fn encode_job<R: Record>(records: [R], keys: [SortKey<R.Field>], edit codes: [Code]) -> Int? {
  require codes.size < records.size, keys.size <= max_keys
  claim if is_blank(old codes) { are_pairs_coded(records, codes, keys, result) }

  for at in 0..codes.size by codes_per_block {
    end = min(at + codes_per_block, codes.size)
    if encode_block(records[at..], keys, edit codes[at..end]) is some(pair) { return at + pair }
  }

  none
}

// The same, for one block.
//
// It goes key by key, so that the inner loop always reads the same field, and its branches can be
// predicted.
fn encode_block<R: Record>(records: [R], keys: [SortKey<R.Field>], edit codes: [Code]) -> Int? {
  require codes.size <= codes_per_block, codes.size < records.size, keys.size <= max_keys
  claim if is_blank(old codes) { are_pairs_coded(records, codes, keys, result) }

  var tied = [u8(0); codes_per_block], tied_count = codes.size, first_wrong = codes.size
  for pair in 0..codes.size { tied[pair] = u8(pair) }
  spec var slots = range_list(0, codes.size)  // Where `tied` has each pair that's in it.
  for key, SortKey { field, direction } in keys {
    invariant if key == 0 { codes == old codes }
    invariant 0 <= tied_count <= codes.size
      and is_wrong_or_end(records, keys, first_wrong, codes.size)
    invariant slots.size == codes.size and every pair in 0..codes.size {
      if pair_offset(records, keys, pair) < key {
        is_settled(records, keys, pair, codes[pair], first_wrong)
      } else {
        0 <= slots[pair] < tied_count
          and tied[slots[pair]] == pair
          and (key == 0 or codes[pair] == Code.duplicate())
      }
    }

    var still_tied = 0
    spec var next_slots = slots
    for at in 0..tied_count {
      invariant 0 <= still_tied <= at and is_wrong_or_end(records, keys, first_wrong, codes.size)
      invariant next_slots.size == codes.size and every other in 0..codes.size {
        offset = pair_offset(records, keys, other)
        if offset >= key and slots[other] >= at {
          tied[slots[other]] == other
        } else if offset > key {
          0 <= next_slots[other] < still_tied
            and tied[next_slots[other]] == other
            and codes[other] == Code.duplicate()
        } else {
          is_settled(records, keys, other, codes[other], first_wrong)
        }
      }

      invariant every slot in 0..tied_count {
        tied[slot] < codes.size
          and pair_offset(records, keys, tied[slot]) >= key + Int(slot < still_tied)
      }

      pair = Int(tied[at])
      if key == 0 { records.prefetch(pair + 2 * codes_per_block) }
      if records.get(pair + codes_per_block) is some(later) { later.value(field).prefetch() }
      (code, is_in_order) =
        code_after(records[pair].value(field), records[pair + 1].value(field), direction, key)
      proof key_settles_or_ties(records[pair], records[pair + 1], keys, key)
      if not is_in_order { first_wrong = min(first_wrong, pair) }
      codes[pair] = code
      tied[still_tied] = u8(pair)
      spec next_slots = next_slots.with_item_at(pair, still_tied)
      still_tied += Int(code.place == 0)
    }

    tied_count = still_tied
    spec slots = next_slots
    if tied_count == 0 { break }
  }

  if first_wrong < codes.size { first_wrong } else { none }
}

// The code of `value` for one key, and whether it may follow `base`.
inline fn code_after(base: Value, value: Value, direction: Direction, key: Int) -> (Code, Bool) {
  claim result.0
    == if base == value { Code.duplicate() } else { value_code(base, value, direction, key) }
  claim result.1 == not value_sorts_before(value, base, direction)

  if (base, value) is (:int(x), :int(y)) {
    is_in_order = if direction is :ascending { x <= y } else { y <= x }
    return (Code.of(:int(y), direction, key, 0).unless(x == y), is_in_order)
  }

  if (base, value) is (:text(x), :text(y)) and is_same_text(x, y) {
    return (Code.duplicate(), true)
  }

  number = first_unequal_word(base, value, 0) else return (Code.duplicate(), true)
  code = Code.of(value, direction, key, number)
  proof values_sort_as_their_codes(base, value, direction, key)
  (code, Code.of(base, direction, key, number).is_before(code))
}

// This code, or a duplicate's if `is_tie`. Ties are hard to predict, so it doesn't branch.
inline fn Code.unless(self, is_tie: Bool) -> Code {
  claim result == if is_tie { Code.duplicate() } else { self }

  mask = u64(Int(is_tie)) -% 1
  Code { place: @place & mask, bits: @bits & mask }
}

// Compares two records that have the same base and the same code. They agree up to and including
// the word that the code holds, so this starts after it.
internal inline fn compare_past<R: Record>(
  code: Code,
  a: R,
  b: R,
  keys: [SortKey<R.Field>],
) -> Comparison {
  proved require keys.size <= max_keys, share_code(code, a, b, keys)
  claim result.is_right(a, b, keys)

  proof shared_code_is_passed(code, a, b, keys)
  key = code.key()
  if not code.word(keys[key].direction).is_last() {
    return compare(a, b, keys, key, code.word_number() + 1)
  }

  if key + 1 < keys.size { return compare(a, b, keys, key + 1) }
  Comparison { is_in_order: true, code: Code.duplicate(), fields_compared: 0 }
}
