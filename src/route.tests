import ./helpers { down, up }
import ./order { Order, SortKey }

// The fields are the session, the chamber and the time.
fn route_to(keys: [SortKey<Int>]) -> Route<Int> {
  Route.of(Plan(Order.by([0, 1, 2]), Order.of(keys)))
}

test "each route is taken by its example" {
  (session, time) = (down(0), down(2))
  expect route_to([session]) is :reversal
  expect route_to([up(2)]) is :forward
  expect route_to([time]) is :twin_is_alike(_)
  expect route_to([time, session]) is :twin_has_fewer_keys(_)
  expect route_to([session, time]) is :twin_has_smaller_groups(_)
}
