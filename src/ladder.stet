// The codes of some sorted records, from which any one's code can be found with any earlier one as
// its base. It's like a Trail, but forgets nothing, so it can be asked in any order.

import ./code { Code, combined, is_peak, peak_is_combined }

// `parent` is the latest earlier rung whose code has a smaller offset, or else 0.
data Rung { code: Code, parent: Int }

// Rung 0 is a duplicate, so that asking about a tie needs no branch.
internal type Ladder { rungs: List<Rung>, internal readonly codes: ProofOnly<List<Code>> }
  claim @codes.size == @rungs.size and @rungs.first() == Rung { code: Code.duplicate(), parent: 0 }
  claim every at in 1..@rungs.size {
    Rung { code, parent } = @rungs[at]
    code == @codes[at]
      and parent >= 0
      and is_peak(@codes, parent + 1, at, at + 1)
      and (parent == 0 or @codes[parent].differs_sooner(code))
  }

internal fn Ladder.new() -> Ladder {
  claim result.codes == [Code.duplicate()]

  Ladder {
    rungs: [Rung { code: Code.duplicate(), parent: 0 }],
    codes: proof_only([Code.duplicate()]),
  }
}

internal fn Ladder.size(self) -> Size { @rungs.size }

// Adds a rung, whose code has the rung before as its base.
internal inline fn Ladder.push(edit self, code: Code) {
  claim @codes == old @codes + [code]

  var parent = @rungs.size - 1
  while parent > 0 and not @rungs[parent].code.differs_sooner(code) {
    invariant 0 <= parent < @rungs.size
      and every at in parent + 1..@codes.size { not @codes[at].differs_sooner(code) }

    parent = @rungs[parent].parent
  }

  @rungs.push(Rung { code, parent })
  @codes = proof_only(@codes + [code])
}

internal inline fn Ladder.code_between(self, base: Int, rung: Int) -> Code {
  proved require 0 <= base < rung < @codes.size or (base == 0 and rung == 0)
  claim result == combined(@codes[base + 1..rung + 1])

  @code_below(base, rung, proof_only(rung + 1))
}

// Goes on down from `rung`, whose code stands for those from it to `end`.
inline fn Ladder.code_below(self, base: Int, rung: Int, end: ProofOnly<Int>) -> Code {
  proved require (0 <= base < rung and is_peak(@codes, rung, rung, end))
    or (base == 0 and rung == 0 and end == 1)
  claim result == combined(@codes[base + 1..end])

  var at = rung
  while @rungs[at].parent > base { at = @rungs[at].parent }

  proof if rung > 0 { peak_is_combined(@codes, base + 1, at, end) }
  @rungs[at].code
}

// Rung 0, and then the top rung, its parent and so on.
internal type Top { rungs: [Int; 5] }

internal spec fn Ladder.is_top(self, top: Top) -> Bool {
  top.rungs[0] == 0
    and top.rungs[1] == @rungs.size - 1
    and every at in 2..5 { @rungs.get(top.rungs[at - 1])?.parent == top.rungs[at] }
}

internal inline fn Ladder.top(self) -> Top {
  claim @is_top(result)

  var rungs = [0, @rungs.size - 1, 0, 0, 0]
  for at in 2..5 { rungs[at] = @rungs[rungs[at - 1]].parent }
  Top { rungs }
}

// The top rung's code, or a duplicate if it's the base. How far down to go is hard to predict, so
// the first few steps are counted without a branch.
internal inline fn Ladder.code_of_top(self, top: Top, base: Int) -> Code {
  proved require @is_top(top), 0 <= base < @codes.size
  claim result == combined(@codes[base + 1..])

  rungs = top.rungs
  proof @top_has_peaks(top, base)
  if rungs[4] > base { return @code_below(base, rungs[4], proof_only(@codes.size)) }
  @rungs[rungs[Int(rungs[1] > base) + Int(rungs[2] > base) + Int(rungs[3] > base)]].code
}

proof fn Ladder.top_has_peaks(self, top: Top, base: Int) {
  spec rungs = top.rungs

  require @is_top(top), 0 <= base < @codes.size

  claim 0 <= rungs[4] <= rungs[3] <= rungs[2] <= rungs[1]
  claim rungs[4] == 0 or is_peak(@codes, rungs[4], rungs[4], @codes.size)
  claim every at in 1..4 {
    if rungs[at + 1] <= base < rungs[at] { combined(@codes[base + 1..]) == @codes[rungs[at]] }
  }

  prove every at in 1..4 {
    if top.rungs[at + 1] <= base < top.rungs[at] {
      combined(@codes[base + 1..]) == @codes[top.rungs[at]]
    }
  } by {
    peak_is_combined(@codes, base + 1, top.rungs[at], @codes.size)
  }
}
