// The codes of some sorted records, from which any one's code can be found with any earlier one as
// its base. It's like a Trail, but forgets nothing, so it can be asked in any order.

import ./code { Code }

// `parent` is the latest earlier rung whose code has a smaller offset, or else 0.
data Rung { code: Code, parent: Int }

// Rung 0 is a duplicate, so that asking about a tie needs no branch.
internal type Ladder { rungs: List<Rung> }

internal fn Ladder.new() -> Ladder {
  Ladder { rungs: [Rung { code: Code.duplicate(), parent: 0 }] }
}

internal fn Ladder.size(self) -> Size { @rungs.size }

// Adds a rung, whose code has the rung before as its base.
internal inline fn Ladder.push(edit self, code: Code) {
  var parent = @rungs.size - 1
  while parent > 0 and not @rungs[parent].code.differs_sooner(code) {
    parent = @rungs[parent].parent
  }

  @rungs.push(Rung { code, parent })
}

// `base` has to be below `rung`, unless both are 0.
internal inline fn Ladder.code_between(self, base: Int, rung: Int) -> Code {
  var at = rung
  while @rungs[at].parent > base { at = @rungs[at].parent }
  @rungs[at].code
}

// Rung 0, and then the top rung, its parent and so on.
internal type Top { rungs: [Int; 5] }

internal inline fn Ladder.top(self) -> Top {
  var rungs = [0, @rungs.size - 1, 0, 0, 0]
  for at in 2..5 { rungs[at] = @rungs[rungs[at - 1]].parent }
  Top { rungs }
}

// The top rung's code, or a duplicate if it's the base. How far down to go is hard to predict, so
// the first few steps are counted without a branch.
internal inline fn Ladder.code_of_top(self, top: Top, base: Int) -> Code {
  rungs = top.rungs
  if rungs[4] > base { return @code_between(base, rungs[4]) }
  @rungs[rungs[Int(rungs[1] > base) + Int(rungs[2] > base) + Int(rungs[3] > base)]].code
}
