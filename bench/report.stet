// Times go to standard error, and digests of the answers to standard output. So two builds agree if
// their outputs do.
import reorder { Code, Reordering }
import unix { Stderr }

pub fn milliseconds(time: Duration) -> Text {
  "{(F64(time.micros()) / 1000.0).to_fixed(1).pad_start(8)} ms"
}

pub fn log_time(title: Str, time: Duration) { _ = Stderr.write("{milliseconds(time)}  {title}\n") }

pub fn mix(digest: u64, n: u64) -> u64 { (digest.rotate_left(23) ^ n) *% 0x9e37_79b9_7f4a_7c15 }

pub fn codes_digest(codes: [Code]) -> u64 {
  var digest: u64 = 0
  for code in codes {
    digest = mix(digest, u64.wrap(code.offset() else -1))
    digest = mix(digest, u64.wrap(code.word_offset() else -1))
    digest = mix(digest, code.value())
  }

  digest
}

pub fn print_answer<F: Key + Copy>(title: Str, found: Reordering<F>) {
  var digest = codes_digest(found.codes)
  for position in found.positions { digest = mix(digest, u64(position)) }
  work = found.explanation.work
  Console.print("{digest.hex(16)} {title}: {work.runs} runs in {work.groups} groups")
}
