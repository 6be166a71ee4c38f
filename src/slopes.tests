test "a tie is neither a fall nor a rise" {
  ranks: List<u64> = [3, 1, 1, 2, 5, 0, 4]
  var slopes = Slopes {}
  for at in 1..ranks.size { slopes.count(ranks[at - 1], ranks[at]) }
  expect slopes == Slopes { falls: 2, rises: 3 }
}
