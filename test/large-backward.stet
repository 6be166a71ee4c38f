// A script for the backward requests that are too large for a plain test.
import reorder { Order, SortKey, Sorted, Work }
import /support/check { check }
import /support/race { plain_positions, race }
import /support/small_speech { Field, Speech, UnsharedSpeech, unshared }

const count = 5_000_000

fn newest_first() -> Order<Field> { Order.of([SortKey.descending(:time)]) }

// The same order, for the plain sort.
fn age(held: UnsharedSpeech) -> Int { -held.speech.time }

// Speech n has time n.
fn by_source(source: fn(Int) -> Int) -> Sorted<UnsharedSpeech> {
  var speeches = List.filled_by(count, time => Speech { source: source(time), time })
  speeches.sort_by_int(speech => speech.source)
  Sorted(unshared(speeches), Order<Field>.by([:source, :time]))
}

// Checks the preview and the move against a plain sort.
fn check_newest_first(take archive: Sorted<UnsharedSpeech>) -> Work {
  found = archive.reordering(newest_first())
  expected = plain_positions(archive.records, age)
  check(found.positions == expected, "the positions are a stable sort's")

  afresh = Sorted(found.positions.map(position => archive.records[position]), newest_first())
  check(found.codes == afresh.codes, "the codes are right")
  check(archive.resort(newest_first()) == found.explanation, "moving does the preview's work")
  check(archive.records == afresh.records and archive.codes == afresh.codes, "all are moved")
  found.explanation.work
}

fn check_two_chambers(take archive: Sorted<UnsharedSpeech>) {
  times = race(archive, newest_first(), age)
  Console.print("Beside the standard sort, the preview took {times}")
  check(times.preview <= times.plain * 3, "the preview takes at most three times as long")

  work = check_newest_first(archive)
  check(work.field_comparisons <= 100, "two chambers take few field comparisons")
  check(work.merge_comparisons <= 10_000_000, "two chambers are merged once")
}

fn main() {
  alternating = by_source(n => n % 2)
  check(
    alternating.reordering(newest_first()).positions[..4]
      == [4_999_999, 2_499_999, 4_999_998, 2_499_998],
    "the chambers take turns",
  )
  check_two_chambers(alternating)
  check_two_chambers(by_source(n => Int(n % 12_500 == 0)))

  speakers = by_source(n => n % 650)
  twin = speakers.reordering(Order.by([:time])).explanation.work
  check(twin.field_comparisons == 649, "oldest first compares only where two speakers meet")
  check(check_newest_first(speakers).field_comparisons <= 2000, "so does newest first, about")
}
