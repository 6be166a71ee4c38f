// Works out, from two orders alone, how much of the old one can be reused.
//
// The new keys fall into three parts. In going from (session, speaker, date) to (session, date,
// speaker), the session is a group key, the date is a merge key, and the speaker is a kept key,
// which a stable merge gets right without looking.

part proofs/plan

import ./code { Code, code_between, is_link, key_is_moved }
import ./order { Order, SortKey, describe, max_keys }
import ./record { Record }
import ./rules { agree_on, first_difference, first_difference_decides, sorts_before }

// What the old order says about two neighbors, given the old key in which they first differ. The
// numbers are positions in the new order.
internal type Step =
  | new_group
  | tie            // They agree on all of the group keys and merge keys.
  | in_order(Int)  // They first differ in this merge key, and the right way round.
  | unknown(Int)   // They agree before this merge key, and have to be compared from there.

pub type Plan<F: Key + Copy> {
  pub readonly old_order: Order<F>,
  pub readonly new_order: Order<F>,

  // The merge keys are the new keys in this range.
  internal readonly merge_start: Int,
  internal readonly merge_end: Int,

  // Whether the merge keys are the old keys in the same range, each in the opposite direction, and
  // the kept keys are the old ones that follow. Then runs are reversed, and not merged.
  internal readonly is_reversal: Bool,

  // There's a step for each old key, and a last one for neighbors that differ in none.
  internal readonly steps: List<Step>,

  // Where the old order has each new key's field.
  internal readonly old_positions: List<Int?>,

  // For each step, the kept key that has its old key's field, or else max_keys.
  kept_positions: List<u16>,
} where 0 <= merge_start <= merge_end <= new_order.keys.size
  claim @merge_start <= @old_order.keys.size
    and every key in 0..@merge_start { @old_order.keys[key] == @new_order.keys[key] }
  claim @merge_start < @merge_end or @merge_start == @new_order.keys.size
  claim @is_reversal == rules.is_reversal(@old_order.keys, @new_order.keys)
  claim if @is_reversal {
    @merge_start < @merge_end
      and rules.reverses(@old_order.keys, @new_order.keys, @merge_start, @merge_end)
  }
  claim are_positions(@old_positions, @old_order.keys, @new_order.keys)
  claim @steps.size == @old_order.keys.size + 1 and every offset, step in @steps {
    is_step(
      step, offset, @old_order.keys, @new_order.keys, @old_positions, @merge_start, @merge_end,
    )
  }
  claim every key in @merge_end..@new_order.keys.size {
    is_free(key, @old_order.keys, @new_order.keys, @old_positions)
  }
  claim @kept_positions.size == @steps.size
    and are_kept(@kept_positions, @old_positions, @merge_end, @new_order.keys.size)

pub spec fn Plan.is_for(self, old_order: Order<F>, new_order: Order<F>) -> Bool {
  @old_order.keys == old_order.keys and @new_order.keys == new_order.keys
}

pub fn Plan.new(take old_order: Order<F>, take new_order: Order<F>) -> Plan<F> {
  claim result.is_for(old old_order, old new_order)

  // The group keys are all of the leading keys that the orders have in common.
  claim result.group_keys() == result.old_order.keys.common_prefix(result.new_order.keys)

  // There's nothing to merge for a prefix of the old order, and something for every other order.
  claim result.merge_keys().is_empty() == result.old_order.keys.starts_with(result.new_order.keys)

  old_keys = old_order.keys
  new_keys = new_order.keys
  old_positions = positions_in(old_keys, new_keys)
  merge_start = old_keys.common_prefix(new_keys).size
  reversed = reversal_end(old_keys, new_keys, merge_start)
  is_reversal = reversed is not none
  merge_end = reversed else kept_start(old_keys, new_keys, old_positions, merge_start)

  var steps = List<Step>(), key = merge_start
  for offset in 0..old_keys.size + 1 {
    invariant key <= merge_end
      and are_before(old_positions, merge_start, key, max(offset, merge_start))
    invariant steps.size == offset and every at, step in steps {
      is_step(step, at, old_keys, new_keys, old_positions, merge_start, merge_end)
    }

    // Neighbors with this offset agree on the old keys before it, so those can't separate them.
    while key < merge_end and old_positions[key] is some(position) and position < offset {
      invariant are_before(old_positions, merge_start, key, max(offset, merge_start))

      key += 1
    }

    steps.push(
      if offset < merge_start {
        :new_group
      } else if key == merge_end {
        :tie
      } else if old_keys.get(offset) == new_keys[key] {
        :in_order(key)
      } else {
        :unknown(key)
      }
    )
  }

  var kept_positions = List.filled(steps.size, u16(max_keys))
  for kept in merge_end..new_keys.size {
    invariant are_kept(kept_positions, old_positions, merge_end, kept)

    if old_positions[kept] is some(position) { kept_positions[position] = u16(kept) }
  }

  Plan {
    old_order,
    new_order,
    merge_start,
    merge_end,
    is_reversal,
    steps,
    old_positions,
    kept_positions,
  }
}

// For each of `keys`, where `order` has the same field.
fn positions_in<F: Key + Copy>(order: [SortKey<F>], keys: [SortKey<F>]) -> List<Int?> {
  proved require order.all_distinct(key => key.field)
  claim are_positions(result, order, keys)

  var positions = Map<F, Int>()
  for position, key in order {
    invariant every at in 0..position { positions.get(order[at].field) == at }
    invariant every field, at in positions { 0 <= at < position and order[at].field == field }

    positions[key.field] = position
  }

  keys.map(key => positions.get(key.field))
}

// Where the reversed keys end, or none if the new order isn't a reversal.
fn reversal_end<F: Key + Copy>(
  old_keys: [SortKey<F>],
  new_keys: [SortKey<F>],
  group_keys: Int,
) -> Int? {
  proved require group_keys == old_keys.common_prefix(new_keys).size
  claim (result is not none) == rules.is_reversal(old_keys, new_keys)
  claim if result is some(end) {
    group_keys < end <= new_keys.size and rules.reverses(old_keys, new_keys, group_keys, end)
  }

  if new_keys.size > old_keys.size { return none }

  var end = group_keys
  while end < new_keys.size and new_keys[end].is_opposite(old_keys[end]) { end += 1 }
  if end > group_keys and new_keys[end..] == old_keys[end..new_keys.size] { end } else { none }
}

// Records that tie on some of the new keys are still sorted by the old keys that those leave out.
// So a new key is free if it's the first of these, and the kept keys are the free ones at the end.
fn kept_start<F: Key + Copy>(
  old_keys: [SortKey<F>],
  new_keys: [SortKey<F>],
  old_positions: [Int?],
  group_keys: Int,
) -> Int {
  proved require are_positions(old_positions, old_keys, new_keys),
    0 <= group_keys <= min(old_keys.size, new_keys.size)
  proved require every key in 0..group_keys { old_keys[key] == new_keys[key] }
  claim group_keys <= result <= new_keys.size
  claim every key in result..new_keys.size { is_free(key, old_keys, new_keys, old_positions) }
  claim if group_keys < new_keys.size and old_keys.get(group_keys) != new_keys[group_keys] {
    result > group_keys
  }

  var is_used = List.filled(old_keys.size, false), first_unused = group_keys, start = group_keys
  for key in group_keys..new_keys.size {
    invariant if key == group_keys {
      first_unused == key
    } else {
      start > group_keys or old_keys.get(group_keys) == new_keys[group_keys]
    }

    invariant every old_key in 0..old_keys.size {
      if old_key < first_unused or is_used[old_key] { is_used_before(old_positions, key, old_key) }
    }

    if old_keys.get(first_unused) != new_keys[key] { start = key + 1 }
    if old_positions[key] is some(position) { is_used[position] = true }
    while first_unused < old_keys.size and is_used[first_unused] { first_unused += 1 }
  }

  start
}

// Whether the old order has every merge key the other way round, and yet this isn't a reversal.
internal fn Plan.is_backward(self) -> Bool {
  if @is_reversal or @merge_keys().is_empty() { return false }

  every key in @merge_start..@merge_end {
    @old_positions[key] is some(position)
      and @old_order.keys[position].is_opposite(@new_order.keys[key])
  }
}

// The two steps that carry out a backward plan. Its twin has the merge keys turned back, and so can
// use the old order's runs. The reversal goes on from the twin's order to the new one.
internal data Detour<F: Key + Copy> { twin: Plan<F>, reversal: Plan<F> }

// It's none unless the plan is backward.
internal fn Plan.detour(self) -> Detour<F>? {
  claim if result is some(detour) { detour.is_for(self) }

  if @is_backward() { Detour(self) } else { none }
}

internal fn Detour.new(plan: Plan<F>) -> Detour<F> {
  proved require not plan.is_reversal, plan.merge_start < plan.merge_end
  claim result.is_for(plan)

  Plan { old_order, new_order, merge_start, merge_end, .. } = plan
  twin_order = new_order.turned(merge_start, merge_end)
  proof rules.turning_is_a_reversal(twin_order.keys, new_order.keys, merge_start, merge_end)

  // If the twin had nothing to merge, this plan would be a reversal.
  proof if old_order.keys.starts_with(twin_order.keys) {
    rules.turning_is_a_reversal(old_order.keys, new_order.keys, merge_start, merge_end)
  }

  Detour { twin: Plan(old_order, twin_order), reversal: Plan(twin_order, new_order) }
}

// The step from a record's predecessor to the record, given its old code.
internal fn Plan.step(self, code: Code) -> Step { @steps[@step_number(code)] }

internal fn Plan.step_number(self, code: Code) -> Int { min(code.key(), @steps.size - 1) }

// Neighbors tie on the merge keys if their code's key is this one or a later one.
internal fn Plan.first_tie(self) -> Int { @steps.find(:tie) else (max_keys + 1) }

internal fn Plan.has_kept_keys(self) -> Bool { @merge_end < @new_order.keys.size }

// Whether neighbors that the old order shows to tie on the merge keys can differ in a kept key.
internal fn Plan.has_kept_keys_within_ties(self) -> Bool {
  @kept_positions.find_last_where(key => key != max_keys) is some(last) and last >= @first_tie()
}

internal inline fn Plan.is_kept(self, old_key: Int) -> Bool {
  @kept_positions.get(old_key) is some(key) and key != max_keys
}

// Turns an old code into a new one, for a record that ties with its base on the merge keys. The
// kept keys are the first of the old keys that are left, so if the old code's key isn't one of
// them, the two records tie on them all.
internal inline fn Plan.kept_code(self, code: Code) -> Code {
  code.with_key(@kept_positions[min(code.key(), @kept_positions.size - 1)])
}

// The leading keys that both orders have. Records that agree on them are a group, and stay in it.
pub fn Plan.group_keys(self) -> [SortKey<F>] { @new_order.keys[..@merge_start] }

// The keys that a group's runs are merged or reversed by. If there are none, nothing moves.
pub fn Plan.merge_keys(self) -> [SortKey<F>] { @new_order.keys[@merge_start..@merge_end] }

// The last of the new keys, by which the old order has already sorted the ties of a merge.
pub fn Plan.kept_keys(self) -> [SortKey<F>] { @new_order.keys[@merge_end..] }

// The records of a group that agree on these old keys are a run, which is already in the new order.
// It's none if the old order promises no runs, as when it lacks one of the new fields.
pub fn Plan.run_keys(self) -> [SortKey<F>]? {
  last_unknown =
    @steps.find_last_where(step => step is :unknown(_)) else return @old_order.keys[..0]
  @old_order.keys.slice(@merge_start, last_unknown + 1)
}

// The records of a group that agree on these old keys are a run of the twin's, and so are backward.
fn Plan.backward_run_keys(self) -> [SortKey<F>]? {
  twin = (try @detour()).twin
  @old_order.keys[@merge_start..twin.merge_start + (try twin.run_keys()).size]
}

// What a plan tells its reader is true of any two records of a group, of which `a` came first.
pub proof fn plan_is_truthful<R: Record>(a: R, b: R, plan: Plan<R.Field>) {
  spec is_in_new_order = not sorts_before(b, a, plan.new_order.keys)

  require not sorts_before(b, a, plan.old_order.keys), agree_on(a, b, plan.group_keys())

  // A run is already sorted.
  claim if plan.run_keys() is some(keys) and agree_on(a, b, keys) { is_in_new_order }

  // So are the ties of a merge.
  claim if agree_on(a, b, plan.merge_keys()) { is_in_new_order }

  code = code_between(a, b, plan.old_order.keys)
  step_is_right(a, b, code, plan)
  if are_tied(a, b, plan) { tie_is_kept(a, b, code, plan) }
}

// So is what it says of backward runs, which are sorted by the new order with its merge keys
// turned.
pub proof fn backward_runs_are_truthful<R: Record>(a: R, b: R, plan: Plan<R.Field>) {
  require not sorts_before(b, a, plan.old_order.keys), agree_on(a, b, plan.group_keys())
  claim if plan.backward_run_keys() is some(keys) and agree_on(a, b, keys) {
    not sorts_before(b, a, plan.new_order.turned(plan.merge_start, plan.merge_end).keys)
  }

  if plan.detour() is some(detour)
      and plan.backward_run_keys() is some(keys)
      and agree_on(a, b, keys) {
    plan_is_truthful(a, b, detour.twin)
  }
}

pub Plan<F: Key + Copy + Shown> is Shown {
  fn text(self) -> Text {
    heading = "From ({describe(@old_order.keys)}) to ({describe(@new_order.keys)}):"
    ([heading].list() + @sentences()).join("\n- ")
  }
}

fn Plan.sentences<F: Key + Copy + Shown>(self) -> List<Text> {
  if @merge_keys().is_empty() {
    return ["The new order is a prefix of the old one, so nothing moves."]
  }

  var sentences = List<Text>()
  sentences.push(match @group_keys() {
    [] => "The orders start differently, so all of the records are one group."
    keys => "Records with the same ({describe(keys)}) are a group, which is handled separately."
  })

  sentences.push(match @run_keys() {
    some(keys) => "In a group, records with the same ({describe(keys)}) are already a sorted run."
    none => "The old order promises no sorted runs, so any that happen to be there are used."
  })

  if @backward_run_keys() is some(keys) {
    sentences.push("Those with the same ({describe(keys)}) are a backward run, and count as one.")
  }

  verb = if @is_reversal { "reversed" } else { "merged" }
  sentences.push("Runs are {verb} by ({describe(@merge_keys())}).")
  sentences.push(match @kept_keys() {
    [] => "Ties keep their old order."
    keys => "Ties keep their old order, which already sorts them by ({describe(keys)})."
  })

  sentences
}
