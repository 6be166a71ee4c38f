test "sorting by some bits is a stable sort by them" (numbers: List<u64>, a: u8, b: u8) {
  (start, end) = (Int(min(a % 64, b % 64)), Int(max(a % 64, b % 64)))
  var sorted = copy numbers
  sort_by_bits(edit sorted, Bits.between(start, end))
  expect sorted == numbers.sorted_by(n => n % (u64(1) << end) / (u64(1) << start))
}

test "each bucket has its own numbers, in their old order" {
  buckets = Buckets([0x31, 0x02, 0x30, 0x15], Bits.between(4, 6))
  expect List.filled_by(4, digit => buckets.get(digit).list()) == [[0x02], [0x15], [], [0x31, 0x30]]
}

test "bits are refused if they'd reach the top of the number" {
  expect Bits.holding(0, 63) == Bits { shift: 63, mask: 0 }
  expect Bits.holding(7, 60) == Bits { shift: 60, mask: 7 }
  expect Bits.holding(8, 60) is none
}
