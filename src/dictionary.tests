import random
import ./model

const inverse: u64 = 0xf1de_83e1_9937_733d
expect inverse *% golden_ratio == 1

test "equal values share a number, and new ones take the next" (seed: u32) {
  var rng = random.new(seed)
  rows =
    model.random_rows(edit rng, 60, 1) + List.filled_by(200, _ => model.numbers([rng.below(150)]))
  var dictionary = Dictionary.new(), seen = List<model.Row>()
  for row in rows {
    seen.push_unique(row)
    expect dictionary.number(row.value(0)) == seen.find(row)
  }
}

test "texts with the same hash are still told apart" {
  // Eight bytes undo the difference that the eight before them made. In the longer texts, all of
  // those are outside the outline.
  size = each(32, 48)
  zeros = if size == 32 { 2 } else { 3 }
  var before = u64(size)
  for _ in 0..zeros + Int(size > max_outlined) { before = mix(before, 0) }
  texts = [u64(1), 2].map(piece => {
    var text = concat([
      List.filled(8 * zeros, u8(0)),
      piece.le_bytes(),
      (mix(before, piece) *% inverse).le_bytes(),
    ])
    text.grow_to(size, 0)
    text
  })

  hashes = texts.map(text => text_hash(Outline.of(text), text))
  expect hashes[0] == hashes[1]

  var dictionary = Dictionary.new()
  for at in [0, 1, 0, 1] { expect dictionary.number(:text(texts[at])) == at }
}

test "it gives up on numbers that were chosen to collide" {
  var dictionary = Dictionary.new()
  for n in 0..=max_probes {
    expected = if n < max_probes { some(n) } else { none }
    expect dictionary.number(:int(Int.wrap(u64(n) *% inverse))) == expected
  }
}
