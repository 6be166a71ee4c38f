test "items leave from first, between, together and last" {
  var items: List<Text> = ["1", "a", "2", "3", "b", "c", "4"]
  expect extract(edit items, [0, 2, 3, 6]) == ["1", "2", "3", "4"]
  expect items == ["a", "b", "c"]
}

test "any list can be split in two" (is_gap: List<Bool>) {
  all = List.filled_by(is_gap.size, at => at)
  gaps = all.filter(at => is_gap[at])
  var items = copy all
  expect extract(edit items, gaps) == gaps
  expect items == all.filter(at => not is_gap[at])
}
