// Carries out a plan, one group at a time.
//
// The old codes cut a group into runs, and its runs into blocks. A block is a stretch of records
// that the codes show to tie on the merge keys. They can't be parted, so only the first of them
// goes through the merge.

import ./code { Code, compare, leading_code }
import ./links { Links }
import ./merge { Entry, merge_runs }
import ./order { SortKey }
import ./plan { Plan }
import ./record { Record }
import ./work { Work }

pub data Reordering<F: Key + Copy> {
  // The record that comes i-th in the new order was at positions[i] in the old one.
  positions: List<Int>,

  // The fresh codes, in the new order.
  codes: List<Code>,

  plan: Plan<F>,
  work: Work,
}

// The records have to be in the plan's old order, and `codes` have to be theirs.
pub fn run<R: Record>(
  records: [R],
  codes: [Code],
  take plan: Plan<R.Field>,
) -> Reordering<R.Field> {
  require codes.size == records.size

  var output = Reordering { positions: [], codes: [], plan, work: Work {} }, group = Group {}
  output.positions.reserve(records.size)
  output.codes.reserve(records.size)
  while group.end < records.size {
    group.read_next(records, codes, output.plan, edit output.work)
    group.merge(records, output.plan, edit output.work)
    if output.plan.has_kept_keys() { group.links.build(codes, group.start, group.end) }
    group.write(codes, output.plan, edit output.positions, edit output.codes)
  }

  output
}

// The group that's being worked on. Its lists are reused for the next one.
type Group {
  start: Int = 0,
  end: Int = 0,
  entries: List<Entry> = [],  // One for each block.
  run_bounds: List<Int> = [],
  spare: List<Entry> = [],
  links: Links = Links.new(),
}

// The keys that an entry's code is about. Ties on these are left in their old order.
fn deciding_keys<F: Key + Copy>(plan: Plan<F>) -> [SortKey<F>] {
  plan.new_order.keys[..plan.merge_end]
}

// Moves on to the next group, and finds its blocks and runs.
fn Group.read_next<R: Record>(
  edit self,
  records: [R],
  codes: [Code],
  plan: Plan<R.Field>,
  edit work: Work,
) {
  keys = deciding_keys(plan)
  @start = @end
  @entries.clear()
  @run_bounds.clear()
  @start_run(leading_code(records[@start], keys, plan.merge_start), @start)

  var position = @start + 1
  while position < records.size {
    match plan.step(codes[position]) {
      :new_group => break
      :tie => {}
      :in_order(key) => @entries.push(Entry { code: codes[position].with_key(key), position })
      :unknown(key) => {
        found = compare(records[position - 1], records[position], keys, key)
        work.field_comparisons += found.fields_compared
        if found.is_in_order {
          @entries.push(Entry { code: found.code, position })
        } else {
          @start_run(leading_code(records[position], keys, plan.merge_start), position)
        }
      }
    }

    position += 1
  }

  @end = position
  work.groups += 1
  work.runs += @run_bounds.size
  @run_bounds.push(@entries.size)
}

fn Group.start_run(edit self, code: Code, position: Int) {
  @run_bounds.push(@entries.size)
  @entries.push(Entry { code, position })
}

fn Group.merge<R: Record>(edit self, records: [R], plan: Plan<R.Field>, edit work: Work) {
  merge_runs(edit @entries, edit @spare, @run_bounds, records, deciding_keys(plan), edit work)
}

// Adds the merged blocks' records to the output.
fn Group.write<F: Key + Copy>(
  self,
  codes: [Code],
  plan: Plan<F>,
  edit positions: List<Int>,
  edit new_codes: List<Code>,
) {
  for at, entry in @entries {
    var position = entry.position
    var code = entry.code
    if at == 0 {
      // All of a group's records differ from the group before in the same way.
      if plan.merge_start > 0 { code = codes[@start] }
    } else if code == Code.duplicate() and plan.has_kept_keys() {
      code = plan.kept_code(@links.code_between(codes, positions[positions.size - 1], position))
    }

    loop {
      positions.push(position)
      new_codes.push(code)
      position += 1
      if position == @end or plan.step(codes[position]) is not :tie { break }
      code = plan.kept_code(codes[position])
    }
  }
}
