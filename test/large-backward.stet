// A script for the backward requests that are too large for a plain test.
import reorder { Order, Record, SortKey, Sorted, Value, Work }
import /support/check { check }

const count = 5_000_000

// A speech's source is its chamber or its speaker.
type Field = source | time
data Speech { source: Int, time: Int }

Speech is Record {
  Field = Field

  fn value(self, field: Field) -> Value {
    match field {
      :source => :int(@source)
      :time => :int(@time)
    }
  }
}

fn newest_first() -> Order<Field> { Order.of([SortKey.descending(:time)]) }

// Speech n has time n.
fn by_source(source: fn(Int) -> Int) -> Sorted<Speech> {
  var speeches = List.filled_by(count, time => Speech { source: source(time), time })
  speeches.sort_by_int(speech => speech.source)
  Sorted(speeches, Order<Field>.by([:source, :time]))
}

fn plain_positions(speeches: [Speech]) -> List<Int> {
  var positions = List.filled_by(speeches.size, position => position)
  positions.sort_by(position => -speeches[position].time)
  positions
}

// Checks the preview and the move against a plain sort.
fn check_newest_first(take archive: Sorted<Speech>) -> Work {
  found = archive.reordering(newest_first())
  check(found.positions == plain_positions(archive.records), "the positions are a stable sort's")

  afresh = Sorted(found.positions.map(position => archive.records[position]), newest_first())
  check(found.codes == afresh.codes, "the codes are right")
  check(archive.resort(newest_first()) == found.explanation, "moving does the preview's work")
  check(archive.records == afresh.records and archive.codes == afresh.codes, "all are moved")
  found.explanation.work
}

// Each side's best time is taken, since other scripts run beside this one.
fn race(archive: Sorted<Speech>) {
  var preview = 1h, plain = 1h
  for _ in 0..7 {
    start = Clock.monotonic()
    found = archive.reordering(newest_first())
    middle = Clock.monotonic()
    expected = plain_positions(archive.records)
    preview = min(preview, middle - start)
    plain = min(plain, Clock.monotonic() - middle)
    check(found.positions == expected, "the positions are a stable sort's")
  }

  Console.print("The preview took {preview.ms()} ms, and the standard sort {plain.ms()}")
  check(preview <= plain * 3, "the preview takes at most three times as long")
}

fn check_two_chambers(take archive: Sorted<Speech>) {
  race(archive)
  work = check_newest_first(archive)
  check(work.field_comparisons <= 100, "two chambers take few field comparisons")
  check(work.merge_comparisons <= 10_000_000, "two chambers are merged once")
}

fn main() {
  alternating = by_source(n => n % 2)
  check(
    alternating.reordering(newest_first()).positions[..4]
      == [4_999_999, 2_499_999, 4_999_998, 2_499_998],
    "the chambers take turns",
  )
  check_two_chambers(alternating)
  check_two_chambers(by_source(n => Int(n % 12_500 == 0)))

  speakers = by_source(n => n % 650)
  twin = speakers.reordering(Order.by([:time])).explanation.work
  check(twin.field_comparisons == 649, "oldest first compares only where two speakers meet")
  check(check_newest_first(speakers).field_comparisons <= 2000, "so does newest first, about")
}
