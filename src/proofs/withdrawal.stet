// Why a ranking shows the first repeat, and why the codes are right once the gaps are closed.

part of withdrawal

spec fn is_ranking(ranking: [Int], positions: [Int]) -> Bool {
  is_shuffle(ranking, positions.size) and every later in 0..ranking.size {
    every rank in 0..later {
      (a, b) = (ranking[rank], ranking[later])
      positions[a] < positions[b] or (positions[a] == positions[b] and a < b)
    }
  }
}

// `least` is the list's end or a repeat's index, and the first `done` ranks show no earlier repeat.
spec fn is_least_repeat(positions: [Int], ranking: [Int], done: Int, least: Int) -> Bool {
  require is_shuffle(ranking, positions.size)

  0 <= least <= positions.size
    and (least == positions.size
      or any earlier in 0..least { positions[earlier] == positions[least] })
    and every rank in 1..min(done, ranking.size) {
      if positions[ranking[rank]] == positions[ranking[rank - 1]] { least <= ranking[rank] }
    }
}

proof fn repeats_are_neighbors(positions: [Int], ranking: [Int], least: Int) {
  require is_ranking(ranking, positions), is_least_repeat(positions, ranking, ranking.size, least)
  claim every later in 0..least {
    every at in 0..later { positions[at] != positions[later] }
  }
}

// A record's code, if its base is the last record before it that stays.
internal spec fn mended_code(codes: [Code], gaps: [Int], at: Int) -> Code {
  decreases at

  own = codes.get(at) else Code.duplicate()
  if at > 0 and gaps.has(at - 1) { mended_code(codes, gaps, at - 1).then(own) } else { own }
}

internal spec fn mended(codes: [Code], gaps: [Int]) -> [Code] {
  range_list(0, codes.size).map(at => mended_code(codes, gaps, at))
}

// The gaps before this rank are closed, and the code at this one is mended.
spec fn is_closed_before(after: [Code], codes: [Code], gaps: [Int], rank: Int) -> Bool {
  end = gaps.get(rank) else codes.size
  0 <= rank <= end <= codes.size
    and after.size == codes.size
    and after[..end - rank] == remaining(mended(codes, gaps), gaps, end)
    and (end == codes.size or after[end] == mended_code(codes, gaps, end))
    and every at in end + 1..codes.size { after[at] == codes[at] }
}

proof fn only_members_matter(codes: [Code], positions: [Int], gaps: [Int]) {
  require every at in 0..codes.size { positions.has(at) == gaps.has(at) }
  claim rules.unlisted(positions, codes.size) == rules.unlisted(gaps, codes.size)
  claim mended(codes, positions) == mended(codes, gaps)
}

internal proof fn rest_is_coded<R: Record>(
  records: [R],
  codes: [Code],
  keys: [SortKey<R.Field>],
  gaps: [Int],
  end: Int,
) {
  spec rest = remaining(records, gaps, end)
  spec next = mended_code(codes, gaps, end)

  require keys.size <= max_keys, is_coded(records, codes, keys), 0 <= end <= records.size
  decreases end

  claim is_coded(rest, remaining(mended(codes, gaps), gaps, end), keys)
  claim if end < records.size {
    if rest.is_empty() {
      next == code.first_code(records[end], keys, 0)
    } else {
      code.is_link(rest[rest.size - 1], records[end], next, keys)
    }
  }

  if end > 0 {
    rest_is_coded(records, codes, keys, gaps, end - 1)
    earlier = remaining(records, gaps, end - 1)
    if end < records.size {
      code.first_codes_combine(records[end - 1], records[end], keys)
      if not earlier.is_empty() {
        code.codes_combine(earlier[earlier.size - 1], records[end - 1], records[end], keys)
        rules.order_is_transitive(earlier[earlier.size - 1], records[end - 1], records[end], keys)
      }
    }
  }
}
