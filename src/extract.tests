import random

test "items leave from first, between, together and last" {
  var items: List<Text> = ["3", "a", "1", "4", "b", "c", "2"]
  expect extract(edit items, [0, 2, 3, 6], [2, 0, 3, 1]) == ["1", "2", "3", "4"]
  expect items == ["a", "b", "c"]
}

test "any list can be split in two" (is_gap: List<Bool>, seed: u32) {
  all = List.filled_by(is_gap.size, at => at)
  gaps = all.filter(at => is_gap[at])
  var items = copy all, targets = copy all[..gaps.size], rng = random.new(seed)
  rng.shuffle(edit targets)
  extracted = extract(edit items, gaps, targets)
  expect extracted.size == gaps.size and targets.map(at => extracted[at]) == gaps
  expect items == all.filter(at => not is_gap[at])
}
