// A ranked group as its proofs see it. Dealing and packing are proved to follow a sketch, which has
// no records in it, and the lemmas here show that doing so gives the stable order and its codes.

import ../code { Code, code_between, combined, combined_grows, value_code }
import ../order { Direction, max_keys }
import ../packing { Ranking }
import ../plan as plans { Plan, are_tied, is_old_group }
import ../record { Record, Value }
import ../rules { comes_before, first_difference, value_sorts_before }

pub spec data Sketch {
  // For each record, whether it starts a stretch, and its new code if it follows its old base.
  starts: List<Bool>,
  kept_codes: List<Code>,

  // For each merge key, its ranking and each record's rank.
  rankings: List<Ranking>,
  ranks: List<List<Int>>,
}

// `cuts` has where each chunk starts.
pub spec fn Sketch.of<R: Record>(
  records: [R],
  codes: [Code],
  plan: Plan<R.Field>,
  rankings: [Ranking],
  cuts: [Int],
) -> Sketch {
  opaque

  claim result.rankings == rankings and result.follows_codes(codes, plan)
  claim every at, code in codes {
    result.is_start(at) == (cuts.has(at) or code.key() < plan.first_tie())
  }

  claim result.ranks.size == rankings.size and every key, ranking in rankings {
    result.ranks[key].size == records.size and every at in 0..records.size {
      result.rank(key, at) == (ranking.values.find(merge_value(records[at], plan, key)) else -1)
    }
  }

  Sketch {
    starts: range_list(0, codes.size).map(at => cuts.has(at) or codes[at].key() < plan.first_tie()),
    kept_codes: codes.map(code => plan.kept_code(code)),
    rankings,
    ranks: range_list(0, rankings.size).map(
      key => records.map(
        record => rankings[key].values.find(merge_value(record, plan, key)) else -1
      )
    ),
  }
}

pub spec fn Sketch.size(self) -> Int { @starts.size }

pub spec fn Sketch.is_start(self, at: Int) -> Bool { 0 <= at < @size() and @starts[at] }

pub spec fn Sketch.kept_code(self, at: Int) -> Code { @kept_codes.get(at) else Code.duplicate() }

pub spec fn Sketch.rank(self, key: Int, at: Int) -> Int {
  if 0 <= key < @ranks.size and 0 <= at < @ranks[key].size { @ranks[key][at] } else { -1 }
}

pub spec fn Sketch.is_stretch(self, start: Int, end: Int) -> Bool {
  @is_start(start)
    and start < end
    and (end == @size() or @is_start(end))
    and every at in start + 1..end { not @is_start(at) }
}

pub spec fn Sketch.is_mark(self, at: Int) -> Bool {
  @is_start(at) and @kept_code(at) != Code.duplicate()
}

pub spec fn Sketch.marks_before(self, end: Int) -> [Code] {
  decreases end

  if end <= 0 { return [] }
  if @is_mark(end - 1) {
    @marks_before(end - 1) + [@kept_code(end - 1)]
  } else {
    @marks_before(end - 1)
  }
}

pub spec fn Sketch.marks(self) -> [Code] { @marks_before(@size()) }

// Every record has a rank for each key, which only changes where a stretch starts.
pub spec fn Sketch.is_ranked(self) -> Bool {
  every key in 0..@rankings.size {
    every at in 0..@size() {
      0 <= @rank(key, at) < @rankings[key].codes.size
        and (@is_start(at) or @rank(key, at) == @rank(key, at - 1))
    }
  }
}

// The first merge key in which two records' ranks differ.
pub spec fn Sketch.deciding_key(self, a: Int, b: Int) -> Int? {
  opaque

  claim if result is some(key) { 0 <= key < @rankings.size and @rank(key, a) != @rank(key, b) }
  claim every key in 0..(result else @rankings.size) { @rank(key, a) == @rank(key, b) }

  range_list(0, @rankings.size).find_where(key => @rank(key, a) != @rank(key, b))
}

pub spec fn Sketch.may_follow(self, base: Int, at: Int) -> Bool {
  if not (0 <= base < @size() and 0 <= at < @size()) { return false }
  if @deciding_key(base, at) is some(key) { return @rank(key, base) < @rank(key, at) }
  base < at and (@is_start(at) or at == base + 1)
}

pub spec fn Sketch.code_after(self, base: Int, at: Int) -> Code {
  opaque

  if @deciding_key(base, at) is some(key) {
    return combined_part(@rankings[key].codes, @rank(key, base) + 1, @rank(key, at) + 1)
  }

  if not @is_start(at) { return @kept_code(at) }
  combined_part(@marks(), @marks_before(base + 1).size, @marks_before(at + 1).size)
}

spec fn combined_part(codes: [Code], start: Int, end: Int) -> Code {
  if 0 <= start <= end <= codes.size { combined(codes[start..end]) } else { Code.duplicate() }
}

// The values rise, and each one's code has the one before as its base.
pub spec fn is_ranking(ranking: Ranking, direction: Direction, key: Int) -> Bool {
  ranking.codes.size == ranking.values.size and every rank in 1..ranking.values.size {
    value_sorts_before(ranking.values[rank - 1], ranking.values[rank], direction)
      and ranking.codes[rank]
        == value_code(ranking.values[rank - 1], ranking.values[rank], direction, key)
  }
}

pub spec fn merge_value<R: Record>(record: R, plan: Plan<R.Field>, key: Int) -> Value {
  if plan.new_order.keys.get(plan.merge_start + key) is some(found) {
    record.value(found.field)
  } else {
    :absent
  }
}

pub spec fn Sketch.is_of<R: Record>(
  self,
  records: [R],
  codes: [Code],
  plan: Plan<R.Field>,
) -> Bool {
  is_old_group(records, codes, plan)
    and @follows_codes(codes, plan)
    and @rankings.size == plan.merge_end - plan.merge_start
    and every key, ranking in @rankings {
      is_ranking(
        ranking,
        plan.new_order.keys[plan.merge_start + key].direction,
        plan.merge_start + key,
      )
        and every at in 0..records.size {
          ranking.values.get(@rank(key, at)) == merge_value(records[at], plan, key)
        }
    }
}

pub spec fn Sketch.follows_codes<F: Key + Copy>(self, codes: [Code], plan: Plan<F>) -> Bool {
  @size() == codes.size and every at, code in codes {
    @kept_code(at) == plan.kept_code(code) and (@is_start(at) or code.key() >= plan.first_tie())
  }
}

pub proof fn Sketch.marks_grow(self, at: Int, later: Int) {
  require 0 <= at <= later
  decreases later
  claim @marks_before(at).is_prefix_of(@marks_before(later))

  if at < later { @marks_grow(at, later - 1) }
}

// A stretch's records all have the same ranks, and only its first can be a mark.
pub proof fn Sketch.stretch_is_even(self, start: Int, end: Int, at: Int) {
  require @is_stretch(start, end), start <= at < end
  decreases at
  claim @marks_before(at + 1) == @marks_before(start + 1)
  claim if @is_ranked() {
    every key in 0..@rankings.size { @rank(key, at) == @rank(key, start) }
  }

  if start < at { @stretch_is_even(start, end, at - 1) }
}

pub proof fn ranks_decide(ranking: Ranking, direction: Direction, key: Int, rank: Int, later: Int) {
  require is_ranking(ranking, direction, key),
    0 <= key < max_keys,
    0 <= rank < later < ranking.values.size
  decreases later
  claim value_sorts_before(ranking.values[rank], ranking.values[later], direction)
  claim combined(ranking.codes[rank + 1..later + 1])
    == value_code(ranking.values[rank], ranking.values[later], direction, key)

  if rank < later - 1 {
    ranks_decide(ranking, direction, key, rank, later - 1)
    code.value_codes_combine(
      ranking.values[rank],
      ranking.values[later - 1],
      ranking.values[later],
      direction,
      key,
    )
  }
}

// Combines the old codes of just the marks, from after `base` up to `at`.
spec fn Sketch.old_mark(self, codes: [Code], base: Int, at: Int) -> Code {
  decreases at

  if not (0 <= base < at < codes.size) { return Code.duplicate() }
  earlier = @old_mark(codes, base, at - 1)
  if @is_mark(at) { earlier.then(codes[at]) } else { earlier }
}

proof fn Sketch.marks_combine<F: Key + Copy>(
  self,
  codes: [Code],
  plan: Plan<F>,
  base: Int,
  at: Int,
) {
  spec mark = @old_mark(codes, base, at)

  require @follows_codes(codes, plan), 0 <= base <= at < codes.size
  decreases at

  claim mark == Code.duplicate() or plan.is_kept(mark.key())
  claim combined_part(@marks(), @marks_before(base + 1).size, @marks_before(at + 1).size)
    == plan.kept_code(mark)

  plans.nothing_is_kept(Code.duplicate(), plan)
  if base < at { @marks_combine(codes, plan, base, at - 1) }
  if base < at and @is_mark(at) {
    plans.nothing_is_kept(codes[at], plan)
    @marks_grow(base + 1, at)
    @marks_grow(at + 1, @size())
    combined_grows(@marks(), @marks_before(base + 1).size, @marks_before(at + 1).size)
    earlier = @old_mark(codes, base, at - 1)
    if earlier != Code.duplicate() { plans.kept_keys_keep_their_order(earlier, codes[at], plan) }
  }
}

proof fn Sketch.marks_miss_no_kept_key<F: Key + Copy>(
  self,
  codes: [Code],
  plan: Plan<F>,
  base: Int,
  at: Int,
) {
  spec mark = @old_mark(codes, base, at)
  spec whole = combined(codes[base + 1..at + 1])

  require @follows_codes(codes, plan), 0 <= base <= at < codes.size
  decreases at

  claim not mark.differs_sooner(whole) and (at == base or not codes[base + 1].differs_sooner(whole))
  claim if plan.is_kept(whole.key()) and whole.key() < plan.first_tie() { mark == whole }

  if base < at { @marks_miss_no_kept_key(codes, plan, base, at - 1) }
}

// The sketch's code is right, unless the record after `base` has to come between the two.
spec fn Sketch.is_right_about<R: Record>(
  self,
  records: [R],
  plan: Plan<R.Field>,
  base: Int,
  at: Int,
) -> Bool {
  keys = plan.new_order.keys
  comes_before(records, base, at, keys)
    and (@code_after(base, at) == code_between(records[base], records[at], keys)
      or (comes_before(records, base, base + 1, keys)
        and comes_before(records, base + 1, at, keys)))
}

proof fn tie_keeps_its_order<R: Record>(
  records: [R],
  codes: [Code],
  plan: Plan<R.Field>,
  base: Int,
  at: Int,
) {
  require code.is_chain(records, codes, plan.old_order.keys),
    0 <= base < at < records.size,
    are_tied(records[base], records[at], plan)
  claim code.is_next(
    records,
    base,
    at,
    plan.kept_code(combined(codes[base + 1..at + 1])),
    plan.new_order.keys,
  )

  code.chain_links(records, codes, plan.old_order.keys, base, at)
  plans.tie_is_kept(records[base], records[at], combined(codes[base + 1..at + 1]), plan)
}

proof fn Sketch.ties_are_right<R: Record>(
  self,
  records: [R],
  codes: [Code],
  plan: Plan<R.Field>,
  base: Int,
  at: Int,
) {
  require code.is_chain(records, codes, plan.old_order.keys), @follows_codes(codes, plan)
  require @may_follow(base, at),
    @deciding_key(base, at) is none,
    are_tied(records[base], records[at], plan)
  claim @is_right_about(records, plan, base, at)

  whole = combined(codes[base + 1..at + 1])
  tie_keeps_its_order(records, codes, plan, base, at)
  @marks_combine(codes, plan, base, at)
  @marks_miss_no_kept_key(codes, plan, base, at)
  if at == base + 1 {
    combined_grows(codes, at, at + 1)
  } else if whole.key() < plan.first_tie() {
    code.chain_links(records, codes, plan.old_order.keys, base, at)
    plans.tie_is_kept(records[base], records[at], whole, plan)
    plans.nothing_is_kept(whole, plan)
  } else {
    plans.late_code_is_a_tie(records[base], records[base + 1], codes[base + 1], plan)
    tie_keeps_its_order(records, codes, plan, base, base + 1)
    tie_keeps_its_order(records, codes, plan, base + 1, at)
  }
}

proof fn Sketch.pair_is_right<R: Record>(
  self,
  records: [R],
  codes: [Code],
  plan: Plan<R.Field>,
  base: Int,
  at: Int,
) {
  require @is_of(records, codes, plan), @may_follow(base, at)
  claim @is_right_about(records, plan, base, at)

  (a, b, keys) = (records[base], records[at], plan.new_order.keys)
  agreed = first_difference(a, b, keys) - plan.merge_start
  prove agreed >= (@deciding_key(base, at) else @rankings.size) by {
    rules.first_difference_decides(a, b, keys)
    if agreed < @rankings.size {
      prove @rankings[agreed].values[@rank(agreed, base)]
        != @rankings[agreed].values[@rank(agreed, at)]
    }
  }

  if @deciding_key(base, at) is some(key) {
    new_key = plan.merge_start + key
    ranks_decide(@rankings[key], keys[new_key].direction, new_key, @rank(key, base), @rank(key, at))
  } else {
    @ties_are_right(records, codes, plan, base, at)
  }
}

pub spec fn Sketch.is_order(self, positions: [Int], first: Int) -> Bool {
  (every position in positions { first <= position < first + @size() })
    and every slot in 1..positions.size {
      @may_follow(positions[slot - 1] - first, positions[slot] - first)
    }
}

pub spec fn Sketch.is_laid_out(self, positions: [Int], codes: [Code], first: Int) -> Bool {
  @is_order(positions, first) and codes.size == positions.size and every slot in 1..codes.size {
    codes[slot] == @code_after(positions[slot - 1] - first, positions[slot] - first)
  }
}

pub proof fn Sketch.order_is_right<R: Record>(
  self,
  records: [R],
  codes: [Code],
  plan: Plan<R.Field>,
  positions: [Int],
  first: Int,
) {
  spec keys = plan.new_order.keys

  require @is_of(records, codes, plan), @is_order(positions, first), positions.size == records.size

  claim rules.is_stable_from(positions, records, keys, first)
  claim every slot in 1..positions.size {
    (base, at) = (positions[slot - 1] - first, positions[slot] - first)
    @code_after(base, at) == code_between(records[base], records[at], keys)
  } by {
    rules.nothing_comes_between(
      positions,
      records,
      keys,
      first,
      slot,
      positions[slot - 1] - first + 1,
    )
  }

  prove every slot in 1..positions.size {
    @is_right_about(records, plan, positions[slot - 1] - first, positions[slot] - first)
  } by {
    @pair_is_right(records, codes, plan, positions[slot - 1] - first, positions[slot] - first)
  }
}

pub spec fn Sketch.has_blank_followers(self) -> Bool {
  every at in 0..@size() { @is_start(at) or @kept_code(at) == Code.duplicate() }
}
