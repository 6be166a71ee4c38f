test "newcomers go first, between, together and last" {
  var items: List<Text> = ["a", "b", "c"]
  interleave(edit items, ["1", "2", "3", "4"], [0, 2, 3, 6])
  expect items == ["1", "a", "2", "3", "b", "c", "4"]
}

test "any list can be split in two and put together again" (is_new: List<Bool>) {
  all = List.filled_by(is_new.size, at => at)
  slots = all.filter(at => is_new[at])
  var items = all.filter(at => not is_new[at])
  interleave(edit items, slots, slots)
  expect items == all
}
