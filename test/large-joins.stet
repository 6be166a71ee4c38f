// A script for the joins that are too large for a plain test.
import reorder { JoinWork, Order, Record, SortKey, Sorted, Value, Work }
import /support/check { check }

type Field = session | date
data Speech { session: Int = 0, date: Int }

Speech is Record {
  Field = Field
  is_shareable = true

  fn value(self, field: Field) -> Value {
    match field {
      :session => :int(@session)
      :date => :int(@date)
    }
  }
}

data UnsharedSpeech { speech: Speech }

UnsharedSpeech is Record {
  Field = Field

  fn value(self, field: Field) -> Value { @speech.value(field) }
}

// Joins two lists that are both in this order. Newcomer n has to land at `landing(n)`.
fn check_join<R: Record + Copy + Equal>(
  held: [R],
  added: [R],
  order: Order<R.Field>,
  landing: fn(Int) -> Int,
) -> JoinWork {
  var archive = Sorted(copy held, order)
  batch = Sorted(copy added, order)
  found = archive.joining(batch)
  joined = archive.join(batch)
  check(
    joined.landings == List.filled_by(added.size, n => landing(n)),
    "each newcomer lands in its place",
  )
  check(
    archive.records
      == found.positions.map(at => if at < held.size { held[at] } else { added[at - held.size] }),
    "the preview has the join's records",
  )
  check(
    found.codes == archive.codes and found.explanation == joined.explanation,
    "the preview has the join's codes and explanation",
  )
  check(archive.codes == Sorted(archive.records, order).codes, "the codes are right")

  work = joined.explanation.work
  check(work.ties == 0, "none ties")
  check(work.field_comparisons < 25_000, "there are few field comparisons")
  check(work.settled_by_codes * 2 > work.merge_comparisons, "codes settle most comparisons")
  work
}

fn thousand_a_session(count: Size, first_date: Int) -> List<Speech> {
  List.filled_by(count, n => Speech { session: n / 1000, date: 2 * n + first_date })
}

fn join_a_small_batch() {
  added = List.filled_by(400, n => Speech { session: 10 * n, date: 20_000 * n + 1 })
  _ = check_join(
    thousand_a_session(5_000_000, 0),
    added,
    Order<Field>.by([:session, :date]),
    n => 10_001 * n + 1,
  )
}

fn join_two_archives() {
  (held, added) = (thousand_a_session(1_000_000, 0), thousand_a_session(1_000_000, 1))
  order = Order<Field>.by([:session, :date])
  work = check_join(held, added, order, n => 2 * n + 1)
  unshared_work = check_join(unshared(held), unshared(added), order, n => 2 * n + 1)
  check(work == unshared_work, "sharing changes no count")
}

fn unshared(speeches: [Speech]) -> List<UnsharedSpeech> {
  speeches.map(speech => UnsharedSpeech { speech })
}

fn join_at_the_end() {
  order = Order<Field>.by([:date])
  var archive = Sorted(List.filled_by(5_000_000, date => Speech { date }), order)
  start = Clock.monotonic()
  for first in 5_000_000..5_100_000 by 10 {
    dates = List.filled_by(10, n => first + n)
    joined = archive.join(Sorted(dates.map(date => Speech { date }), order))
    check(joined.landings == dates, "each newcomer lands at its time")
  }

  time = Clock.monotonic() - start
  Console.print("10,000 joins at the end took {time.ms()} ms")
  check(time < 2s, "joins at the end take under two seconds")

  work = archive.resort(Order.of([SortKey.descending(:date)])).work
  check(work == Work { groups: 1, runs: 5_100_000 }, "the reversal compares nothing")
  check(
    archive.records == List.filled_by(5_100_000, n => Speech { date: 5_099_999 - n }),
    "all are reversed",
  )
}

fn main() {
  join_a_small_batch()
  join_two_archives()
  join_at_the_end()
}
