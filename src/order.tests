type Column = session | speaker | date

test "a field that's named again is dropped, and keeps its first direction" {
  order = Order<Column>.of([
    SortKey.descending(:date),
    SortKey.ascending(:speaker),
    SortKey.ascending(:date),
  ])

  expect describe(order.keys) == "date descending, speaker"
}

test "fields can be named by numbers or by headings" {
  expect describe(Order.by([2, 0, 2]).keys) == "2, 0"
  expect describe(Order<Text>.by(["party", "seat"]).keys) == "party, seat"
}
