// A script for the joins that are too large for a plain test.
import reorder { JoinWork, Order, Record, SortKey, Sorted, Work }
import /support/check { check }
import /support/small_speech { Field, Speech, unshared }

// Joins two lists that are both in this order. Newcomer n has to land at `landing(n)`.
fn check_join<R: Record + Copy + Equal>(
  held: [R],
  added: [R],
  order: Order<R.Field>,
  landing: fn(Int) -> Int,
) -> JoinWork {
  var archive = Sorted(copy held, order)
  batch = Sorted(copy added, order)
  found = archive.joining(batch)
  joined = archive.join(batch)
  check(
    joined.landings == List.filled_by(added.size, n => landing(n)),
    "each newcomer lands in its place",
  )
  check(
    archive.records
      == found.positions.map(at => if at < held.size { held[at] } else { added[at - held.size] }),
    "the preview has the join's records",
  )
  check(
    found.codes == archive.codes and found.explanation == joined.explanation,
    "the preview has the join's codes and explanation",
  )
  check(archive.codes == Sorted(archive.records, order).codes, "the codes are right")

  work = joined.explanation.work
  check(work.ties == 0, "none ties")
  check(work.field_comparisons < 25_000, "there are few field comparisons")
  check(work.settled_by_codes * 2 > work.merge_comparisons, "codes settle most comparisons")
  work
}

fn thousand_a_session(count: Size, first_time: Int) -> List<Speech> {
  List.filled_by(count, n => Speech { source: n / 1000, time: 2 * n + first_time })
}

fn join_a_small_batch() {
  added = List.filled_by(400, n => Speech { source: 10 * n, time: 20_000 * n + 1 })
  _ = check_join(
    thousand_a_session(5_000_000, 0),
    added,
    Order<Field>.by([:source, :time]),
    n => 10_001 * n + 1,
  )
}

fn join_two_archives() {
  (held, added) = (thousand_a_session(1_000_000, 0), thousand_a_session(1_000_000, 1))
  order = Order<Field>.by([:source, :time])
  work = check_join(held, added, order, n => 2 * n + 1)
  unshared_work = check_join(unshared(held), unshared(added), order, n => 2 * n + 1)
  check(work == unshared_work, "sharing changes no count")
}

fn join_at_the_end() {
  order = Order<Field>.by([:time])
  var archive = Sorted(List.filled_by(5_000_000, time => Speech { time }), order)
  start = Clock.monotonic()
  for first in 5_000_000..5_100_000 by 10 {
    times = List.filled_by(10, n => first + n)
    joined = archive.join(Sorted(times.map(time => Speech { time }), order))
    check(joined.landings == times, "each newcomer lands at its time")
  }

  elapsed = Clock.monotonic() - start
  Console.print("10,000 joins at the end took {elapsed.ms()} ms")
  check(elapsed < 2s, "joins at the end take under two seconds")

  work = archive.resort(Order.of([SortKey.descending(:time)])).work
  check(work == Work { groups: 1, runs: 5_100_000 }, "the reversal compares nothing")
  check(
    archive.records == List.filled_by(5_100_000, n => Speech { time: 5_099_999 - n }),
    "all are reversed",
  )
}

fn main() {
  join_a_small_batch()
  join_two_archives()
  join_at_the_end()
}
