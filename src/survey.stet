// Finds the distinct values that a chunk of a group has for each merge key. The old codes give most
// of them away, and a record is only read where they don't.
//
// A stretch is some neighbors that the old codes show to tie on the merge keys. It moves as one.

part proofs/survey

import ./code { Code, Decoder, is_chain }
import ./dictionary { Dictionary }
import ./plan as plans { Plan }
import ./proofs/sketch { Sketch }
import ./record { Record, Value, prefetch_distance }
import ./rules

// With fewer records than this for each distinct value, it's quicker to merge the records
// themselves.
const records_per_value = 4

// In place of a value's number, for a stretch that has the same value as the one before it.
internal const unchanged: u16 = 0xffff

internal data Survey {
  // Where each stretch starts in the chunk, and then where the last one ends.
  bounds: List<u32>,

  // For each merge key, the number of each stretch's value.
  numbers: List<List<u16>> = [],

  marks: List<Mark> = [],
  longest_stretch: Int = 0,
  field_comparisons: Int = 0,
}

// A stretch that first differs from the one before it in a kept key, and its new code.
internal data Mark { stretch: Int, code: Code }

// Also returns the values that the numbers stand for, or none if there are too many.
internal fn survey<R: Record>(
  records: [R],
  codes: [Code],
  plan: Plan<R.Field>,
) -> (Survey, List<List<Value>>?) {
  from records, plan
  proved require records.size > 0, is_chain(records, codes, plan.old_order.keys)
  claim if result.1 is some(values) {
    result.0.is_cut_from(codes, plan)
      and result.0.numbers_keys(records, plan, values, plan.merge_keys().size)
  }

  var found = Survey { bounds: stretch_bounds(codes, plan.first_tie()) }
  var values = List<List<Value>>()
  for key in plan.merge_start..plan.merge_end {
    invariant found.numbers_keys(records, plan, values, key - plan.merge_start)

    var numbers = List.filled(found.bounds.size - 1, unchanged)
    distinct = number_values(
      records,
      codes,
      found.bounds,
      plan,
      key,
      edit numbers,
      edit found.field_comparisons,
    )
    values.push(distinct else return (found, none))
    found.numbers.push(numbers)
  }

  if plan.has_kept_keys() { found.marks = find_marks(codes, found.bounds, plan) }
  found.longest_stretch = longest_gap(found.bounds)
  (found, values)
}

fn stretch_bounds(codes: [Code], first_tie: Int) -> List<u32> {
  proved require codes.size > 0
  claim are_bounds(result, codes, first_tie)

  var bounds = List.filled(codes.size + 1, u32(0)), count = 1
  for position in 1..codes.size {
    bounds[count] = u32(position)
    count += Int(codes[position].differs_before(first_tie))
  }

  bounds[count] = u32(codes.size)
  bounds.truncate(count + 1)
  bounds
}

fn longest_gap(bounds: [u32]) -> Int {
  claim every at in 1..bounds.size { Int(bounds[at]) - bounds[at - 1] <= result }

  var longest: u32 = 0
  for at in 1..bounds.size { longest = max(longest, bounds[at] - bounds[at - 1]) }
  longest
}

fn find_marks<F: Key + Copy>(codes: [Code], bounds: [u32], plan: Plan<F>) -> List<Mark> {
  claim result == marks_of(codes, bounds, plan, bounds.size - 1)

  var marks = List<Mark>()
  for stretch, start in bounds[..bounds.size - 1] {
    code = codes[start]
    if plan.is_kept(code.key()) { marks.push(Mark { stretch, code: plan.kept_code(code) }) }
  }

  marks
}

// Matching a value that was read from a record with a known one counts as a field comparison.
fn number_values<R: Record>(
  records: [R],
  codes: [Code],
  bounds: [u32],
  plan: Plan<R.Field>,
  key: Int,
  edit numbers: [u16],
  edit field_comparisons: Int,
) -> List<Value>? {
  from records, plan
  require numbers.size == bounds.size - 1
  proved require is_chain(records, codes, plan.old_order.keys),
    are_bounds(bounds, codes, plan.first_tie())
  proved require 0 <= key < plan.merge_end, every number in numbers { number == unchanged }
  claim if result is some(values) {
    are_numbered(records, bounds, plan.new_order.keys[key].field, values, numbers)
  }

  starts = bounds[..bounds.size - 1]
  field = plan.new_order.keys[key].field
  limit = min(records.size.ceil_div(records_per_value), Int(unchanged))
  var dictionary = Dictionary.new(), unread = List.filled(starts.size, u32(0)), unread_count = 1
  if plan.old_positions[key] is some(old_key) {
    decoder = Decoder(old_key, plan.old_order.keys[old_key].direction)
    for stretch in 1..starts.size {
      invariant 0 < unread_count <= stretch
        and dictionary.values.size <= limit
        and are_in_records(dictionary.values, records, field)
      invariant every done in 0..stretch {
        unread[..unread_count].has(u32(done))
          or is_numbered(records, bounds, field, dictionary.values, done, numbers[done])
      }

      proof code_gives_value_away(records, codes, bounds, plan, key, old_key, stretch)
      code = codes[starts[stretch]]
      if decoder.whole_value(code) is some(word) {
        number = dictionary.find_word(word)
          else try dictionary.number(records[starts[stretch]].value(field))
        proof if word.is_all_of(dictionary.values[number]) {
          record.one_word_is_one_value(
            word,
            dictionary.values[number],
            first_value(records, bounds, field, stretch),
          )
        }

        if number >= limit { return none }
        numbers[stretch] = u16(number)
      } else {
        unread[unread_count] = u32(stretch)
        unread_count += Int(code.differs_before(old_key + 1))
      }
    }
  } else {
    for stretch in 0..starts.size { unread[stretch] = u32(stretch) }
    unread_count = starts.size
  }

  from_codes = dictionary.values.size
  for at, stretch in unread[..unread_count] {
    invariant dictionary.values.size <= limit and are_in_records(dictionary.values, records, field)
    invariant every other, known in numbers {
      unread[at..unread_count].has(u32(other))
        or is_numbered(records, bounds, field, dictionary.values, other, known)
    }

    if at + 2 * prefetch_distance < unread_count {
      records.prefetch(starts[unread[at + 2 * prefetch_distance]])
      records[starts[unread[at + prefetch_distance]]].value(field).prefetch()
    }

    number = dictionary.number(records[starts[stretch]].value(field)) else limit
    if number >= limit {
      field_comparisons += at + 1 - (dictionary.values.size - from_codes)
      return none
    }

    numbers[stretch] = u16(number)
  }

  field_comparisons += unread_count - (dictionary.values.size - from_codes)
  dictionary.into_values()
}
