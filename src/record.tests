fn words(value: Value) -> List<(u8, u64)> {
  var found = List<(u8, u64)>()
  loop {
    word = value.word(found.size)
    found.push((word.kind, word.bits))
    if word.is_last() { return found }
  }
}

test "numbers sort as their words do" (a: Int, b: Int) {
  expect (words(:int(a)) < words(:int(b))) == (a < b)
}

test "texts sort as their words do" (stem: List<u8>, a: List<u8>, b: List<u8>) {
  expect (words(:text(stem + a)) < words(:text(stem + b))) == (a < b)
}

test "padding isn't mistaken for zeros, at any length" {
  byte = each(u8(0), 8, 255)
  size = each(0..24)
  expect words(:text(List.filled(size, byte))) < words(:text(List.filled(size + 1, byte)))
}

test "absent values come before numbers, and numbers before text" {
  expect words(:absent) < words(:int(Int.min_value()))
  expect words(:int(Int.max_value())) < words(:text(""))
}

test "a text's last word may be full" {
  expect words(:text("Burke")) == [(2, 0x4275_726b_6500_0005)]
  expect words(:text("Walpole")) == [(2, 0x5761_6c70_6f6c_6507)]
  expect words(:text("Disraeli")) == [(2, 0x4469_7372_6165_6c08), (2, 0x6900_0000_0000_0001)]
}

// The plain version, which packs one byte at a time.
fn plain_words(bytes: [u8]) -> List<(u8, u64)> {
  var bits: u64 = 0
  for at in 0..7 { bits = bits * 256 + (bytes.get(at) else 0) }
  if bytes.size <= 7 { return [(2, bits * 256 + u64(bytes.size))] }
  [(u8(2), bits * 256 + 8)].list() + plain_words(bytes[7..])
}

test "texts of every length are packed as the plain version packs them" {
  bytes = List.filled_by(each(0..32), at => u8(255 - at))
  expect words(:text(bytes)) == plain_words(bytes)
}

test "the first unequal word is found wherever a text changes or ends" {
  for size in 0..24 {
    whole = List.filled(size, u8(0))
    expect first_unequal_word(:text(whole), :text(whole), 0) is none
    for at in 0..size {
      var changed = copy whole
      changed[at] = 1
      for other in [changed[..], whole[..at]] {
        expected = plain_words(whole).common_prefix(plain_words(other)).size
        for start in 0..=expected {
          expect first_unequal_word(:text(whole), :text(other), start) == expected
          expect first_unequal_word(:text(other), :text(whole), start) == expected
        }
      }
    }
  }
}

test "two texts are the same only if every byte is, at any length" {
  for size in 0..40 {
    whole = List.filled(size, u8(0))
    expect is_same_text(whole, whole)
    for at in 0..size {
      var changed = copy whole
      changed[at] = 1
      expect not is_same_text(whole, changed) and not is_same_text(whole, whole[..at])
    }
  }
}
