// Follows sorted records, and finds the latest one's code with any earlier one as its base, without
// reading either.
//
// Two sorted records first differ at the smallest offset of the codes between them, and the last
// code with that offset has the later record's value. So a code can be forgotten once a later one
// has an offset that's no larger.

import ./code { Code }

data Mark { code: Code, position: Int }

// The marks' positions and offsets both rise, so there's at most one for each word of a record, and
// one for a duplicate.
internal type Trail { marks: List<Mark> }

internal fn Trail.new() -> Trail { Trail { marks: [] } }

internal fn Trail.clear(edit self) { @marks.clear() }

// Moves on to the next record, whose code has its predecessor as the base.
internal inline fn Trail.push(edit self, code: Code, position: Int) {
  while @marks.last() is some(last) and not last.code.differs_sooner(code) { _ = @marks.pop() }
  @marks.push(Mark { code, position })
}

// `base` is the position of a record before the latest.
internal inline fn Trail.code_since(self, base: Int) -> Code {
  var at = @marks.size - 1
  while at > 0 and @marks[at - 1].position > base { at -= 1 }
  @marks[at].code
}
