// Follows sorted records, and finds the latest one's code with any earlier one as its base, without
// reading either.
//
// Two sorted records first differ at the smallest offset of the codes between them, and the last
// code with that offset has the later record's value. So a code can be forgotten once a later one
// has an offset that's no larger.

import ./code { Code, combined, is_peak, peak_is_combined }

data Mark { code: Code, position: Int }

// The marks' positions and offsets both rise, so there's at most one for each word of a record, and
// one for a duplicate.
internal type Trail { marks: List<Mark>, internal readonly codes: ProofOnly<List<Code>> }
  claim @codes.size == if @marks.last() is some(last) { last.position + 1 } else { 0 }
  claim are_marks(@marks, @codes)

// Each mark stands for all the codes since the mark before it.
spec fn are_marks(marks: [Mark], codes: [Code]) -> Bool {
  every at, mark in marks {
    start = if at == 0 { 0 } else { marks[at - 1].position + 1 }
    is_peak(codes, start, mark.position, codes.size) and mark.code == codes[mark.position]
  }
}

internal fn Trail.new() -> Trail { Trail { marks: [], codes: proof_only([]) } }

internal fn Trail.clear(edit self) {
  claim @codes.is_empty()

  @marks.clear()
  @codes = proof_only([])
}

// Moves on to the next record, whose code has its predecessor as the base.
internal inline fn Trail.push(edit self, code: Code, position: Int) {
  proved require position == @codes.size
  claim @codes == old @codes + [code]

  while @marks.last() is some(last) and not last.code.differs_sooner(code) {
    invariant are_marks(@marks, @codes)
    invariant every at in (@marks.last()?.position else -1) + 1..@codes.size {
      not @codes[at].differs_sooner(code)
    }

    _ = @marks.pop()
  }

  @marks.push(Mark { code, position })
  @codes = proof_only(@codes + [code])
}

// `base` is the position of a record before the latest.
internal inline fn Trail.code_since(self, base: Int) -> Code {
  proved require 0 <= base < @codes.size - 1
  claim result == combined(@codes[base + 1..])

  var at = @marks.size - 1
  while at > 0 and @marks[at - 1].position > base { at -= 1 }
  proof peak_is_combined(@codes, base + 1, @marks[at].position, @codes.size)
  @marks[at].code
}
