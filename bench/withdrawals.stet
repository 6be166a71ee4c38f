// Times withdrawals beside dropping the records and coding the rest afresh, and fails if the two
// ever disagree. Its one argument is the number of speeches.
import random
import reorder { Order, Sorted }
import /support/check { check }
import ./report { log_time }
import ./speeches { Field, Speech, made_up_archive, requested_count }

fn race(title: Str, whole: Sorted<Speech>, positions: [Int]) {
  var archive = copy whole, rest = copy whole.records
  var is_listed = List.filled(rest.size, false)
  for at in positions { is_listed[at] = true }

  start = Clock.monotonic()
  withdrawn = archive.withdraw(positions)
  middle = Clock.monotonic()
  rest.retain(speech => not is_listed[speech.words])
  afresh = Sorted(rest, whole.order)
  end = Clock.monotonic()

  check(archive.records == afresh.records, "{title}: just the others remain")
  check(archive.codes == afresh.codes, "{title}: the codes are right")
  check(withdrawn == positions.map(at => whole.records[at]), "{title}: they come back as listed")

  log_time(title, middle - start)
  log_time("{title}, afresh", end - middle)
}

fn main() -> u8 {
  count = requested_count(5_000_000) else {
    Log.line("usage: withdrawals [NUMBER OF SPEECHES]")
    return 2
  }

  // Each speech's `words` is its position, so that `retain` can tell which to drop.
  var speeches = made_up_archive(count)
  speeches.sort_by(speech => (speech.speaker[..], speech.date))
  for at, edit speech in speeches { speech.words = at }
  archive = Sorted(speeches, Order<Field>.by([:speaker, :date]))

  var rng = random.new(2), positions = List.filled_by(count, at => at)
  race("the last 400", archive, positions.last_items(400))
  rng.shuffle(edit positions)
  race("400 from anywhere", archive, positions.first_items(400))
  race("50,000 from anywhere", archive, positions.first_items(50_000))
  race("a random half", archive, positions[..count / 2])
  0
}
