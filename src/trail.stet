// Follows sorted records, and finds the latest one's code with any earlier one as its base, without
// reading either.
//
// Two sorted records first differ at the smallest offset of the codes between them, and the last
// code with that offset has the later record's value. So a code can be forgotten once a later one
// has an offset that's no larger.

import ./code { Code, combined, is_peak, peak_is_combined }

// A code that's remembered, since every later one has a larger offset.
data Peak { code: Code, position: Int }

// The peaks' positions and offsets both rise, so there's at most one for each word of a record, and
// one for a duplicate.
internal type Trail { peaks: List<Peak>, internal readonly codes: ProofOnly<List<Code>> }
  claim @codes.size == if @peaks.last() is some(last) { last.position + 1 } else { 0 }
  claim are_peaks(@peaks, @codes)

// Each peak stands for all the codes since the peak before it.
spec fn are_peaks(peaks: [Peak], codes: [Code]) -> Bool {
  every at, peak in peaks {
    start = if at == 0 { 0 } else { peaks[at - 1].position + 1 }
    is_peak(codes, start, peak.position, codes.size) and peak.code == codes[peak.position]
  }
}

internal fn Trail.new() -> Trail { Trail { peaks: [], codes: proof_only([]) } }

internal fn Trail.clear(edit self) {
  claim @codes.is_empty()

  @peaks.clear()
  @codes = proof_only([])
}

// Moves on to the next record, whose code has its predecessor as the base.
internal inline fn Trail.push(edit self, code: Code, position: Int) {
  proved require position == @codes.size
  claim @codes == old @codes + [code]

  while @peaks.last() is some(last) and not last.code.differs_sooner(code) {
    invariant are_peaks(@peaks, @codes)
    invariant every at in (@peaks.last()?.position else -1) + 1..@codes.size {
      not @codes[at].differs_sooner(code)
    }

    _ = @peaks.pop()
  }

  @peaks.push(Peak { code, position })
  @codes = proof_only(@codes + [code])
}

// `base` is the position of a record before the latest.
internal inline fn Trail.code_since(self, base: Int) -> Code {
  proved require 0 <= base < @codes.size - 1
  claim result == combined(@codes[base + 1..])

  var at = @peaks.size - 1
  while at > 0 and @peaks[at - 1].position > base { at -= 1 }
  proof peak_is_combined(@codes, base + 1, @peaks[at].position, @codes.size)
  @peaks[at].code
}
