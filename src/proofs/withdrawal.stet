// Why a lineup shows the first repeat, and why the codes are right once the gaps are closed.

part of withdrawal

spec fn is_lined_up(lineup: [Int], positions: [Int]) -> Bool {
  is_shuffle(lineup, positions.size) and every later in 0..lineup.size {
    every index in 0..later {
      (a, b) = (lineup[index], lineup[later])
      positions[a] < positions[b] or (positions[a] == positions[b] and a < b)
    }
  }
}

// `least` is the list's end or a repeat's index, and `lineup[..done]` shows no earlier repeat.
spec fn is_least_repeat(positions: [Int], lineup: [Int], done: Int, least: Int) -> Bool {
  require is_shuffle(lineup, positions.size)

  0 <= least <= positions.size
    and (least == positions.size
      or any earlier in 0..least { positions[earlier] == positions[least] })
    and every index in 1..min(done, lineup.size) {
      if positions[lineup[index]] == positions[lineup[index - 1]] { least <= lineup[index] }
    }
}

proof fn repeats_are_neighbors(positions: [Int], lineup: [Int], least: Int) {
  require is_lined_up(lineup, positions), is_least_repeat(positions, lineup, lineup.size, least)
  claim every later in 0..least {
    every at in 0..later { positions[at] != positions[later] }
  }
}

// A record's code, if its base is the last record before it that stays.
internal spec fn mended_code(codes: [Code], gaps: [Int], at: Int) -> Code {
  decreases at

  own = codes.get(at) else Code.duplicate()
  if at > 0 and gaps.has(at - 1) { mended_code(codes, gaps, at - 1).then(own) } else { own }
}

internal spec fn mended(codes: [Code], gaps: [Int]) -> [Code] {
  range_list(0, codes.size).map(at => mended_code(codes, gaps, at))
}

// The gaps before this index are closed, and the code at this one is mended.
spec fn is_closed_before(after: [Code], codes: [Code], gaps: [Int], index: Int) -> Bool {
  end = gaps.get(index) else codes.size
  0 <= index <= end <= codes.size
    and after.size == codes.size
    and after[..end - index] == remaining(mended(codes, gaps), gaps, end)
    and (end == codes.size or after[end] == mended_code(codes, gaps, end))
    and every at in end + 1..codes.size { after[at] == codes[at] }
}

proof fn only_members_matter(codes: [Code], positions: [Int], gaps: [Int]) {
  require every at in 0..codes.size { positions.has(at) == gaps.has(at) }
  claim rules.unlisted(positions, codes.size) == rules.unlisted(gaps, codes.size)
  claim mended(codes, positions) == mended(codes, gaps)
}

internal proof fn rest_is_coded<R: Record>(
  records: [R],
  codes: [Code],
  keys: [SortKey<R.Field>],
  gaps: [Int],
  end: Int,
) {
  spec rest = remaining(records, gaps, end)
  spec next = mended_code(codes, gaps, end)

  require keys.size <= max_keys, is_coded(records, codes, keys), 0 <= end <= records.size
  decreases end

  claim is_coded(rest, remaining(mended(codes, gaps), gaps, end), keys)
  claim if end < records.size {
    if rest.is_empty() {
      next == code.first_code(records[end], keys, 0)
    } else {
      code.is_link(rest[rest.size - 1], records[end], next, keys)
    }
  }

  if end > 0 {
    rest_is_coded(records, codes, keys, gaps, end - 1)
    earlier = remaining(records, gaps, end - 1)
    if end < records.size {
      code.first_codes_combine(records[end - 1], records[end], keys)
      if not earlier.is_empty() {
        code.codes_combine(earlier[earlier.size - 1], records[end - 1], records[end], keys)
        rules.order_is_transitive(earlier[earlier.size - 1], records[end - 1], records[end], keys)
      }
    }
  }
}
