// The type that callers use, and the claims that they can rely on.

import ./code { Code, OutOfOrder }
import ./explanation as explanations { Explanation }
import ./in_place
import ./join as joins { Joined, Joining }
import ./order as orders { Order, SortKey }
import ./plan { Plan }
import ./record { Record }
import ./resort { Reordering }
import ./rules
import ./withdrawal { BadPosition }

// Records in a known order, each with its code. Other code can't change them, since a stale code
// would lead to a wrong order without anyone noticing.
pub type Sorted<R: Record> {
  pub readonly records: List<R>,
  pub readonly order: Order<R.Field>,
  pub readonly codes: List<Code>,
}
  claim @codes.size == @records.size

  // The records are in order, and each code says where its record first differs from the one
  // before.
  claim code.is_coded(@records, @codes, @order.keys)

  // The same, field by field, as a caller would check it.
  claim every at in 1..@records.size {
    looks_right(@records[at - 1], @records[at], @codes[at], @order.keys)
  }

// Where the earlier keys tie, a key never goes backward, and the code names it just if it differs.
pub spec fn looks_right<R: Record>(
  base: R,
  record: R,
  record_code: Code,
  keys: [SortKey<R.Field>],
) -> Bool {
  every at, key in keys {
    SortKey { field, direction } = key
    if every earlier in 0..at {
      base.value(keys[earlier].field) == record.value(keys[earlier].field)
    } {
      not rules.value_sorts_before(record.value(field), base.value(field), direction)
        and (record_code.offset() == at) == (base.value(field) != record.value(field))
    }
  }
}

// Checks that the records are in this order, and codes them. Any records are in the empty order.
pub fn Sorted.new(take records: List<R>, take order: Order<R.Field>) -> Sorted<R> fails OutOfOrder {
  claim if succeeds { identical(result.records, old records) }
  claim if succeeds { result.order.keys == (old order).keys }

  // It refuses just those records that are out of order, and names the first.
  claim succeeds == rules.is_in_order(old records, (old order).keys)
  claim if fails OutOfOrder { position } {
    rules.is_first_out_of_order(old records, position, (old order).keys)
  }

  codes = code.encode(records, order.keys)
  proof codes_look_right(records, codes, order.keys)
  Sorted { records, order, codes }
}

// Works out where a stable sort by the new order would put each record, and leaves them where they
// are.
pub fn Sorted.reordering(self, new_order: Order<R.Field>) -> Reordering<R.Field> {
  claim result.positions.size == @records.size and result.codes.size == @records.size

  // The positions are those of a stable sort, and each is given once.
  claim rules.is_stable_order(result.positions, @records, new_order.keys)
  claim result.positions.all_distinct(position => position)
      and every position in 0..@records.size { result.positions.has(position) } by {
    rules.stable_order_is_complete(result.positions, @records, new_order.keys, 0)
  }

  // No record leaves its group.
  claim rules.keeps_groups(
    rules.picked(@records, result.positions),
    @records,
    @order.keys.common_prefix(new_order.keys),
  )

  // The fresh codes are right for the new order.
  claim code.is_coded(rules.picked(@records, result.positions), result.codes, new_order.keys)

  // Asking for a prefix of the existing order moves nothing.
  claim if @order.keys.starts_with(new_order.keys) { resort.is_unmoved(result.positions) }

  // A reversal compares nothing.
  claim if rules.is_reversal(@order.keys, new_order.keys) {
    result.explanation.work.has_no_comparisons()
  }

  // The explanation is about the orders that were given.
  claim result.explanation.plan.is_for(@order, new_order)

  resort.preview(@records, @codes, Plan(@order, new_order))
}

// Puts the records in the new order, as a stable sort would, and gives them fresh codes.
pub fn Sorted.resort(edit self, take new_order: Order<R.Field>) -> Explanation<R.Field> {
  claim @order.keys == (old new_order).keys

  // No record is lost, repeated or changed.
  claim is_permutation(@records, old @records)

  // The result equals a stable sort by the new order.
  claim any positions: List<Int> {
    rules.is_stable_order(positions, old @records, @order.keys)
      and identical(@records, rules.picked(old @records, positions))
  }

  // No record leaves its group.
  claim rules.keeps_groups(@records, old @records, (old @order).keys.common_prefix(@order.keys))

  // Asking for a prefix of the existing order moves nothing.
  claim if (old @order).keys.starts_with(@order.keys) { identical(@records, old @records) }

  // A reversal compares nothing.
  claim if rules.is_reversal((old @order).keys, @order.keys) { result.work.has_no_comparisons() }

  // The explanation is about the orders that were given.
  claim result.plan.is_for(old @order, @order)

  explanation = in_place.run(edit @records, edit @codes, Plan(@order, new_order))
  @order = new_order
  proof codes_look_right(@records, @codes, @order.keys)
  explanation
}

// Works out what joining the batch would do, and leaves both as they are.
pub fn Sorted.joining(self, batch: Sorted<R>) -> Joining<R.Field> {
  spec all = @records + batch.records
  spec work = result.explanation.work

  // The positions are those of a stable sort of both, and the fresh codes are right for it.
  claim rules.is_stable_order(result.positions, all, @order.keys)
  claim code.is_coded(rules.picked(all, result.positions), result.codes, @order.keys)

  // The records that are held keep their order among themselves.
  claim rules.keeps_order_below(result.positions, @records.size)

  // The explanation is about the batch's order and this one, and counts both sides and their ties.
  claim explains_resort(result.explanation.batch, batch.order, @order)
  claim work.held == @records.size and work.added == batch.records.size
  claim work.ties == rules.count_ties(@records, batch.records, @order.keys)
  claim if @records.is_empty() or batch.records.is_empty() { work.has_no_comparisons() }

  joins.preview(@records, @codes, batch.records, batch.sorted_by(@order), @order.keys)
}

// Adds the batch's records where a stable sort by this order would put them, if they came after the
// ones that are held.
pub fn Sorted.join(edit self, take batch: Sorted<R>) -> Joined<R.Field> {
  spec all = old @records + (old batch).records
  spec work = result.explanation.work

  claim @order.keys == (old @order).keys

  // No record is lost, repeated or changed, and each newcomer is where it's said to be.
  claim is_permutation(@records, all)
  claim result.landings.size == (old batch).records.size and every at, landing in result.landings {
    0 <= landing < @records.size and identical(@records[landing], (old batch).records[at])
  }

  // The result equals a stable sort of both, in which the records that were held keep their order.
  claim any positions: List<Int> {
    rules.is_stable_order(positions, all, @order.keys)
      and identical(@records, rules.picked(all, positions))
      and rules.are_landings(result.landings, positions, (old @records).size)
      and rules.keeps_order_below(positions, (old @records).size)
  }

  // The explanation is about the batch's order and this one, and counts both sides and their ties.
  claim explains_resort(result.explanation.batch, (old batch).order, @order)
  claim work.held == (old @records).size and work.added == (old batch).records.size
  claim work.ties == rules.count_ties(old @records, (old batch).records, @order.keys)
  claim if work.held == 0 or work.added == 0 { work.has_no_comparisons() }

  sorted = batch.sorted_by(@order)
  joined = joins.run(edit @records, edit @codes, batch.into_records(), sorted, @order.keys)
  proof codes_look_right(@records, @codes, @order.keys)
  joined
}

// The same as `reordering`, whose claims the prover can't use here, since it isn't `inline`.
inline fn Sorted.sorted_by(self, order: Order<R.Field>) -> Reordering<R.Field> {
  resort.preview(@records, @codes, Plan(@order, order))
}

// Takes out the records at these positions, and returns them as they're listed. The positions all
// count from 0 in the records as they stand before the call.
pub fn Sorted.withdraw(edit self, positions: [Int]) -> List<R> fails BadPosition {
  spec count = (old @records).size

  claim @order.keys == (old @order).keys

  // Just the listed records leave, each is handed back once, and the rest keep their order.
  claim if succeeds { identical(result, rules.picked(old @records, positions)) }
  claim if succeeds {
    identical(@records, rules.picked(old @records, rules.unlisted(positions, count)))
  }

  // No record is lost, repeated or changed.
  claim if succeeds { is_permutation(@records + result, old @records) }

  // It refuses just the lists that have a bad position, and names the first.
  claim succeeds == rules.can_withdraw(positions, count)
  claim if fails BadPosition(bad) { bad.is_first_in(positions, count) }

  // A refusal changes nothing, and nor does an empty list.
  claim if fails or positions.is_empty() { identical(self, old self) }

  withdrawn = withdrawal.run(edit @records, edit @codes, positions)
  proof withdrawal.rest_is_coded(old @records, old @codes, @order.keys, positions, count)
  proof codes_look_right(@records, @codes, @order.keys)
  withdrawn
}

pub fn Sorted.into_records(take self) -> List<R> { @records }

// It's about these two orders, and counts no comparisons if they make a reversal.
pub spec fn explains_resort<F: Key + Copy>(
  explanation: Explanation<F>,
  old_order: Order<F>,
  new_order: Order<F>,
) -> Bool {
  explanation.plan.is_for(old_order, new_order)
    and if rules.is_reversal(old_order.keys, new_order.keys) {
      explanation.work.has_no_comparisons()
    }
}

proof fn codes_look_right<R: Record>(records: [R], codes: [Code], keys: [SortKey<R.Field>]) {
  require keys.size <= orders.max_keys, code.is_coded(records, codes, keys)
  claim every at in 1..records.size {
    looks_right(records[at - 1], records[at], codes[at], keys)
  } by {
    rules.first_difference_decides(records[at - 1], records[at], keys)
    rules.first_difference_decides(records[at], records[at - 1], keys)
    code.code_says_where_records_differ(records[at - 1], records[at], keys)
  }
}
