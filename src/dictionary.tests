import random
import ./model

test "equal values share a number, and new ones take the next" (seed: u32) {
  var rng = random.new(seed)
  rows =
    model.random_rows(edit rng, 60, 1) + List.filled_by(200, _ => model.numbers([rng.below(150)]))
  var dictionary = Dictionary.new(), seen = List<model.Row>()
  for row in rows {
    seen.push_unique(row)
    expect dictionary.number(row.value(0)) == seen.find(row)
  }
}

test "texts with the same hash are still told apart" {
  // The last eight bytes undo the difference that the first eight made.
  texts = [u64(1), 2].map(first => {
    hash = mix(mix(mix(32, first), 0), 0)
    concat([first.le_bytes(), [0; 16], hash.le_bytes()])
  })

  expect text_hash(texts[0]) == text_hash(texts[1])

  var dictionary = Dictionary.new()
  for at in [0, 1, 0, 1] { expect dictionary.number(:text(texts[at])) == at }
}

test "it gives up on numbers that were chosen to collide" {
  inverse: u64 = 0xf1de_83e1_9937_733d
  expect inverse *% golden_ratio == 1

  var dictionary = Dictionary.new()
  for n in 0..=max_probes {
    expected = if n < max_probes { some(n) } else { none }
    expect dictionary.number(:int(Int.wrap(u64(n) *% inverse))) == expected
  }
}
