// Dealing is a counting sort of the records by their ranks, a stretch at a time.

part of deal

// `table` has the rank of each pile.
spec fn can_deal(sketch: Sketch, table: [Int]) -> Bool {
  sketch.is_ranked()
    and sketch.rankings.size == 1
    and sketch.ranks.size == 1
    and sketch.ranks[0].size == sketch.size()
    and table.all_distinct(rank => rank)
}

spec fn is_pile(pile: Pile, sketch: Sketch, ranks: [Int], rank: Int, done: Int) -> Bool {
  pile.next == next_slot(ranks, rank, done)
    and pile.end == first_slot(ranks, rank + 1)
    and 0 <= pile.marks <= sketch.marks_before(done).size
    and (pile.next == first_slot(ranks, rank)
      or pile.marks == sketch.marks_before(item_at(ranks, pile.next - 1) + 1).size)
}

spec fn are_piles(piles: [Pile], sketch: Sketch, table: [Int], done: Int) -> Bool {
  sketch.ranks.size == 1
    and piles.size == table.size
    and every number, pile in piles { is_pile(pile, sketch, sketch.ranks[0], table[number], done) }
}

spec fn slot_code(sketch: Sketch, ranks: [Int], slot: Int) -> Code {
  sketch.code_after(item_at(ranks, slot - 1), item_at(ranks, slot))
}

// The first `done` records are in their slots, and coded unless they're the first of their piles.
spec fn are_dealt(positions: [Int], codes: [Code], sketch: Sketch, first: Int, done: Int) -> Bool {
  ranks = sketch.ranks.first() else return false
  positions.size == ranks.size and codes.size == ranks.size and every slot in 0..ranks.size {
    at = item_at(ranks, slot)
    if at < done {
      positions[slot] == first + at
        and (slot == first_slot(ranks, ranks[at]) or codes[slot] == slot_code(sketch, ranks, slot))
    } else {
      codes[slot] == Code.duplicate()
    }
  }
}

// A stretch's records take the next slots of their pile, and the rest of it is for later ones.
proof fn stretch_takes_next_slots(sketch: Sketch, table: [Int], start: Int, end: Int) {
  spec ranks = sketch.ranks[0]
  spec next = next_slot(ranks, ranks[start], start)

  require can_deal(sketch, table), sketch.is_stretch(start, end)

  claim every at in start..end { ranks[at] == ranks[start] }

  claim every at in start..end {
    item_at(ranks, next + at - start) == at and counting.slot_of(ranks, at) == next + at - start
  } by {
    counting.item_has_slot(ranks, at)
  }

  claim every slot in next..next + end - start { item_at(ranks, slot) == start + slot - next }

  claim every slot in 0..ranks.size {
    if start <= item_at(ranks, slot) < end { next <= slot < next + end - start }
  } by {
    counting.slot_has_item(ranks, slot)
  }

  claim every slot in next + 1..first_slot(ranks, ranks[start] + 1) {
    item_at(ranks, slot) > start
  } by {
    counting.items_rise(ranks, next, slot)
    counting.pile_has_key(ranks, ranks[start] + 1, slot)
  }
}

proof fn stretch_has_codes(
  sketch: Sketch,
  table: [Int],
  pile: Pile,
  rungs: [Code],
  start: Int,
  end: Int,
) {
  spec ranks = sketch.ranks[0]

  require can_deal(sketch, table), sketch.is_stretch(start, end), sketch.has_blank_followers()
  require is_pile(pile, sketch, ranks, ranks[start], start),
    rungs == [Code.duplicate()] + sketch.marks_before(start + 1)

  claim every slot in pile.next + 1..pile.next + end - start {
    slot_code(sketch, ranks, slot) == Code.duplicate()
  }

  claim if pile.next != first_slot(ranks, ranks[start]) {
    slot_code(sketch, ranks, pile.next) == combined(rungs[pile.marks + 1..])
  } by {
    counting.follower_has_a_tie(ranks, pile.next)
    sketch.marks_grow(start + 1, sketch.size())
  }

  stretch_takes_next_slots(sketch, table, start, end)
}

proof fn piles_move_on(
  sketch: Sketch,
  table: [Int],
  before: [Pile],
  after: [Pile],
  number: Int,
  start: Int,
  end: Int,
) {
  require can_deal(sketch, table),
    sketch.is_stretch(start, end),
    table.get(number) == sketch.rank(0, start)
  require are_piles(before, sketch, table, start), after.size == before.size
  require every other, pile in after {
    if other == number {
      pile.next == before[other].next + end - start
        and pile.end == before[other].end
        and pile.marks == sketch.marks_before(start + 1).size
    } else {
      pile == before[other]
    }
  }

  claim are_piles(after, sketch, table, end)

  stretch_takes_next_slots(sketch, table, start, end)
  sketch.stretch_is_even(start, end, end - 1)
  prove every other, pile in after {
    is_pile(pile, sketch, sketch.ranks[0], table[other], end)
  } by {
    counting.equal_keys_are_tallied(sketch.ranks[0], table[other], start, end)
  }
}

proof fn stretch_is_tallied(sketch: Sketch, table: [Int], start: Int, end: Int) {
  spec ranks = sketch.ranks[0]

  require can_deal(sketch, table), sketch.is_stretch(start, end)

  claim every rank in 0..table.size {
    tally(ranks, rank, end)
      == tally(ranks, rank, start) + if rank == ranks[start] { end - start } else { 0 }
  } by {
    counting.equal_keys_are_tallied(ranks, rank, start, end)
  }
}

spec fn uses_every_rank(sketch: Sketch) -> Bool {
  sketch.rankings.size == 1
    and sketch.ranks.size == 1
    and every rank in 0..sketch.rankings[0].codes.size { sketch.ranks[0].has(rank) }
}

proof fn pile_starts_with_its_code(sketch: Sketch, table: [Int], rank: Int) {
  spec ranks = sketch.ranks[0]
  spec slot = first_slot(ranks, rank)

  require can_deal(sketch, table),
    uses_every_rank(sketch),
    0 <= rank < sketch.rankings[0].codes.size

  claim slot < ranks.size and ranks[item_at(ranks, slot)] == rank
  claim if slot > 0 {
    slot_code(sketch, ranks, slot) == sketch.rankings[0].codes[rank]
  } by {
    counting.pile_is_filled(ranks, rank - 1)
    code.combined_grows(sketch.rankings[0].codes, rank, rank + 1)
  }
}

proof fn piles_are_in_order(sketch: Sketch, table: [Int]) {
  spec ranks = sketch.ranks[0]

  require can_deal(sketch, table)

  claim first_slot(ranks, 0) == 0

  claim every slot in 1..ranks.size {
    sketch.may_follow(item_at(ranks, slot - 1), item_at(ranks, slot))
  } by {
    (base, at) = (item_at(ranks, slot - 1), item_at(ranks, slot))
    counting.items_rise(ranks, slot - 1, slot)
    counting.slots_are_filled(ranks)
    counting.slots_rise(ranks, base, at - 1)
  }
}

internal spec fn suits_dealing(sketch: Sketch) -> Bool {
  uses_every_rank(sketch) and sketch.rankings[0].ranks is [table] and can_deal(sketch, table)
}
