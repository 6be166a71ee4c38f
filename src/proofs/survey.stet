// What a survey finds in its own chunk.

part of survey

// The bounds cut the codes just where they differ before `first_tie`.
spec fn are_bounds(bounds: [u32], codes: [Code], first_tie: Int) -> Bool {
  bounds.size >= 2
    and bounds[0] == 0
    and bounds[bounds.size - 1] == codes.size
    and every at in 1..bounds.size { is_gap(codes, first_tie, bounds[at - 1], bounds[at]) }
}

internal spec fn is_gap(codes: [Code], first_tie: Int, start: Int, end: Int) -> Bool {
  0 <= start < end <= codes.size
    and (end == codes.size or codes[end].key() < first_tie)
    and every at in start + 1..end { codes[at].key() >= first_tie }
}

// The marks of the first `count` stretches.
internal spec fn marks_of<F: Key + Copy>(
  codes: [Code],
  bounds: [u32],
  plan: Plan<F>,
  count: Int,
) -> [Mark] {
  decreases count
  claim are_marks(result, count)

  if not (0 < count <= bounds.size <= 1 << 56) { return [] }
  earlier = marks_of(codes, bounds, plan, count - 1)
  code = codes.get(bounds[count - 1]) else return earlier
  if plan.is_kept(code.key()) {
    earlier + [Mark { stretch: count - 1, code: plan.kept_code(code) }]
  } else {
    earlier
  }
}

internal spec fn are_marks(marks: [Mark], stretches: Int) -> Bool {
  every later, mark in marks {
    0 <= mark.stretch < stretches and every at in 0..later { marks[at].stretch < mark.stretch }
  }
}

internal spec fn Survey.is_cut_from<F: Key + Copy>(self, codes: [Code], plan: Plan<F>) -> Bool {
  are_bounds(@bounds, codes, plan.first_tie())
    and @marks == marks_of(codes, @bounds, plan, @bounds.size - 1)
    and every at in 1..@bounds.size { Int(@bounds[at]) - @bounds[at - 1] <= @longest_stretch }
}

// The value that a stretch's first record has for a field.
internal spec fn first_value<R: Record>(
  records: [R],
  bounds: [u32],
  field: R.Field,
  stretch: Int,
) -> Value {
  if bounds.get(stretch) is some(start) and start < records.size {
    records[start].value(field)
  } else {
    :absent
  }
}

internal spec fn is_numbered<R: Record>(
  records: [R],
  bounds: [u32],
  field: R.Field,
  values: [Value],
  stretch: Int,
  number: Int,
) -> Bool {
  value = first_value(records, bounds, field, stretch)
  if number == unchanged {
    return stretch > 0 and value == first_value(records, bounds, field, stretch - 1)
  }

  0 <= number < values.size and values[number] == value
}

internal spec fn are_numbered<R: Record>(
  records: [R],
  bounds: [u32],
  field: R.Field,
  values: [Value],
  numbers: [u16],
) -> Bool {
  numbers.size == bounds.size - 1
    and record.are_distinct(values)
    and are_in_records(values, records, field)
    and values.size <= unchanged
    and every stretch, number in numbers {
      is_numbered(records, bounds, field, values, stretch, number)
    }
}

spec fn are_in_records<R: Record>(values: [Value], records: [R], field: R.Field) -> Bool {
  every value in values {
    any member in records { member.value(field) == value }
  }
}

// There are numbers and values for the first `count` merge keys.
internal spec fn Survey.numbers_keys<R: Record>(
  self,
  records: [R],
  plan: Plan<R.Field>,
  values: [List<Value>],
  count: Int,
) -> Bool {
  @numbers.size == count
    and values.size == count
    and plan.merge_start + count <= plan.merge_end
    and every key in 0..count {
      are_numbered(
        records,
        @bounds,
        plan.new_order.keys[plan.merge_start + key].field,
        values[key],
        @numbers[key],
      )
    }
}

internal proof fn gap_is_tied<R: Record>(
  records: [R],
  codes: [Code],
  plan: Plan<R.Field>,
  start: Int,
  last: Int,
) {
  require is_chain(records, codes, plan.old_order.keys), 0 <= start <= last < records.size
  require every at in start + 1..last + 1 { codes[at].key() >= plan.first_tie() }
  decreases last
  claim plans.are_tied(records[start], records[last], plan)

  if start == last {} else {
    gap_is_tied(records, codes, plan, start, last - 1)
    plans.late_code_is_a_tie(records[last - 1], records[last], codes[last], plan)
  }
}

// A stretch's old code may hold its value, or show that it's the same as the last stretch's.
proof fn code_gives_value_away<R: Record>(
  records: [R],
  codes: [Code],
  bounds: [u32],
  plan: Plan<R.Field>,
  key: Int,
  old_key: Int,
  stretch: Int,
) {
  spec field = plan.new_order.keys[key].field
  spec value = first_value(records, bounds, field, stretch)
  spec old_code = codes[bounds[stretch]]

  require is_chain(records, codes, plan.old_order.keys), are_bounds(bounds, codes, plan.first_tie())
  require 0 <= key < plan.merge_end,
    plan.old_positions[key] == old_key,
    0 < stretch < bounds.size - 1

  claim if old_code.key() > old_key { value == first_value(records, bounds, field, stretch - 1) }
  claim if Decoder(old_key, plan.old_order.keys[old_key].direction).whole_value(old_code)
      is some(word) {
    word.is_all_of(value)
  }

  (previous, start) = (Int(bounds[stretch - 1]), Int(bounds[stretch]))
  gap_is_tied(records, codes, plan, previous, start - 1)
  code.decoder_is_right(records[start - 1], records[start], plan.old_order.keys, old_key)
}

// The survey has the sketch's stretches and marks, from record `first` up to `end`.
internal spec fn Survey.is_chunk(self, sketch: Sketch, first: Int, end: Int) -> Bool {
  count = @bounds.size - 1
  count > 0
    and @bounds[0] == 0
    and first + @bounds[count] == end
    and are_marks(@marks, count)
    and sketch.marks_before(first) + @marks.map(mark => mark.code) == sketch.marks_before(end)
    and every stretch in 0..count {
      (start, next) = (first + @bounds[stretch], first + @bounds[stretch + 1])
      sketch.is_stretch(start, next)
        and next <= end
        and next - start <= @longest_stretch
        and sketch.marks_before(start + 1).size
          == sketch.marks_before(first).size + marks_up_to(@marks, stretch)
    }
}

spec fn marks_up_to(marks: [Mark], stretch: Int) -> Int {
  marks.count(mark => mark.stretch <= stretch)
}

// The table turns the survey's numbers for one key into the sketch's ranks.
internal spec fn Survey.has_ranks(
  self,
  sketch: Sketch,
  first: Int,
  key: Int,
  table: [Int],
) -> Bool {
  0 <= key < @numbers.size
    and @numbers[key].size == @bounds.size - 1
    and table.size <= unchanged
    and every stretch, number in @numbers[key] {
      rank = sketch.rank(key, first + @bounds[stretch])
      if number == unchanged {
        stretch > 0 and rank == sketch.rank(key, first + @bounds[stretch - 1])
      } else {
        table.get(number) == rank
      }
    }
}

internal proof fn marks_are_counted(marks: [Mark], stretches: Int, count: Int) {
  require are_marks(marks, stretches), 0 <= count <= marks.size
  claim every stretch in (marks.get(count - 1)?.stretch else 0)..(marks.get(count)?.stretch
      else stretches) {
    marks_up_to(marks, stretch) == count
  }
}

// The sketch cuts these records into stretches as a survey of them would.
internal spec fn is_one_chunk<F: Key + Copy>(
  sketch: Sketch,
  codes: [Code],
  plan: Plan<F>,
  first: Int,
  end: Int,
) -> Bool {
  sketch.follows_codes(codes, plan)
    and 0 <= first < end <= codes.size
    and (end == codes.size or sketch.is_start(end))
    and every at in first..end {
      sketch.is_start(at) == (at == first or codes[at].key() < plan.first_tie())
    }
}

proof fn gap_is_a_stretch<F: Key + Copy>(
  sketch: Sketch,
  codes: [Code],
  plan: Plan<F>,
  first: Int,
  end: Int,
  start: Int,
  next: Int,
) {
  require is_one_chunk(sketch, codes, plan, first, end),
    is_gap(codes[first..end], plan.first_tie(), start, next)
  require sketch.is_start(first + start)
  claim sketch.is_stretch(first + start, first + next)
  claim sketch.marks_before(first + next) == sketch.marks_before(first + start + 1)

  sketch.stretch_is_even(first + start, first + next, first + next - 1)
}

proof fn marks_match<F: Key + Copy>(
  sketch: Sketch,
  codes: [Code],
  plan: Plan<F>,
  first: Int,
  end: Int,
  bounds: [u32],
  count: Int,
) {
  require is_one_chunk(sketch, codes, plan, first, end),
    are_bounds(bounds, codes[first..end], plan.first_tie())
  require 0 <= count < bounds.size <= 1 << 56
  decreases count
  claim sketch.marks_before(first + bounds[count])
    == sketch.marks_before(first)
      + marks_of(codes[first..end], bounds, plan, count).map(mark => mark.code)

  if count > 0 {
    marks_match(sketch, codes, plan, first, end, bounds, count - 1)
    gap_is_a_stretch(sketch, codes, plan, first, end, bounds[count - 1], bounds[count])
  }
}

proof fn later_marks_are_left_out<F: Key + Copy>(
  codes: [Code],
  bounds: [u32],
  plan: Plan<F>,
  stretch: Int,
  count: Int,
) {
  require 0 <= stretch < count <= bounds.size <= 1 << 56
  decreases count
  claim marks_up_to(marks_of(codes, bounds, plan, count), stretch)
    == marks_of(codes, bounds, plan, stretch + 1).size

  if stretch < count - 1 {
    later_marks_are_left_out(codes, bounds, plan, stretch, count - 1)
  }
}

internal proof fn Survey.matches_its_chunk<F: Key + Copy>(
  self,
  sketch: Sketch,
  codes: [Code],
  plan: Plan<F>,
  first: Int,
  end: Int,
) {
  require is_one_chunk(sketch, codes, plan, first, end), @is_cut_from(codes[first..end], plan)
  claim @is_chunk(sketch, first, end)

  count = @bounds.size - 1
  marks_match(sketch, codes, plan, first, end, @bounds, count)
  prove every stretch in 0..count {
    sketch.is_stretch(first + @bounds[stretch], first + @bounds[stretch + 1])
      and sketch.marks_before(first + @bounds[stretch] + 1).size
        == sketch.marks_before(first).size + marks_up_to(@marks, stretch)
  } by {
    gap_is_a_stretch(sketch, codes, plan, first, end, @bounds[stretch], @bounds[stretch + 1])
    marks_match(sketch, codes, plan, first, end, @bounds, stretch + 1)
    later_marks_are_left_out(codes[first..end], @bounds, plan, stretch, count)
  }
}

internal spec fn Survey.has_all_ranks(self, sketch: Sketch, first: Int, chunk: Int) -> Bool {
  every key, ranking in sketch.rankings {
    0 <= chunk < ranking.ranks.size and @has_ranks(sketch, first, key, ranking.ranks[chunk])
  }
}

// The values of the first `count` stretches' records were all found.
internal proof fn Survey.misses_no_value<R: Record>(
  self,
  records: [R],
  codes: [Code],
  plan: Plan<R.Field>,
  values: [List<Value>],
  key: Int,
  count: Int,
) {
  require is_chain(records, codes, plan.old_order.keys), @is_cut_from(codes, plan)
  require @numbers_keys(records, plan, values, values.size),
    0 <= key < values.size,
    0 <= count < @bounds.size
  decreases count
  claim every at in 0..Int(@bounds[count]) {
    values[key].has(records[at].value(plan.new_order.keys[plan.merge_start + key].field))
  }

  if count > 0 {
    @misses_no_value(records, codes, plan, values, key, count - 1)
    (start, field) = (Int(@bounds[count - 1]), plan.new_order.keys[plan.merge_start + key].field)
    prove is_numbered(records, @bounds, field, values[key], count - 1, @numbers[key][count - 1])
    prove every at in start..Int(@bounds[count]) {
      records[at].value(field) == records[start].value(field)
    } by {
      gap_is_tied(records, codes, plan, start, at)
    }
  }
}

// The surveys are of all the sketch's chunks. `cuts` has each one's start, and then the last one's
// end.
internal spec fn are_chunks(surveys: [Survey], sketch: Sketch, cuts: [Int]) -> Bool {
  cuts.size == surveys.size + 1
    and cuts[0] == 0
    and cuts[surveys.size] == sketch.size()
    and rules.rises(cuts)
    and every chunk, found in surveys {
      found.is_chunk(sketch, cuts[chunk], cuts[chunk + 1])
        and found.has_all_ranks(sketch, cuts[chunk], chunk)
    }
}

internal proof fn Survey.numbers_give_ranks<R: Record>(
  self,
  records: [R],
  field: R.Field,
  values: [Value],
  sketch: Sketch,
  first: Int,
  key: Int,
  table: [Int],
  ranked: [Value],
) {
  require 0 <= key < @numbers.size, are_numbered(records, @bounds, field, values, @numbers[key])
  require every at in 1..@bounds.size { @bounds[at - 1] < records.size }
  require table.size == values.size,
    every number, value in values { ranked.get(table[number]) == value }
  require record.are_distinct(ranked),
    every at, member in records {
      ranked.get(sketch.rank(key, first + at)) == member.value(field)
    }

  claim @has_ranks(sketch, first, key, table)
}
