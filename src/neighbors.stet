// Writes the new positions and codes of old neighbors that stay together, as those of a ranked
// group's stretch or a reversal's run do.

import ./code { Code }
import ./plan { Plan }

// A small size is hard to predict, so this may write too many positions. Whatever comes next in
// `room` has to write over the extra ones.
internal inline fn write_positions(edit room: [Int], start: Size, size: Int) {
  claim size <= room.size and every at in 0..size { room[at] == start + at }

  if size <= 4 and room.size >= 4 {
    for at in 0..4 { room[at] = start + at }
  } else {
    for at in 0..size { room[at] = start + at }
  }
}

internal inline fn keep_codes<F: Key + Copy>(codes: [Code], plan: Plan<F>, edit new_codes: [Code]) {
  require codes.size == new_codes.size
  claim every at, code in new_codes { code == plan.kept_code(codes[at]) }

  for at, code in codes { new_codes[at] = plan.kept_code(code) }
}
