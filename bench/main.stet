// Times re-sorts of a made-up archive of speeches beside a plain stable sort, and fails if the two
// ever disagree. Its one argument is the number of speeches.
import reorder { Order, SortKey, Sorted }
import /support/check { check }
import ./report { milliseconds }
import ./speeches { Field, Speech, down, made_up_archive, requested_count, up }

// `key` is the same order as `keys`, for the plain sort.
fn race<K: Ordered>(archive: Sorted<Speech>, keys: [SortKey<Field>], key: fn(Speech) -> K) {
  order = Order.of(keys)
  title = keys.map(key_name).join(", ")
  start = Clock.monotonic()
  found = archive.reordering(order)
  middle = Clock.monotonic()
  var expected = List.filled_by(archive.records.size, position => position)
  expected.sort_by(position => key(archive.records[position]))
  end = Clock.monotonic()
  check(found.positions == expected, "{title}: the positions are a stable sort's")

  afresh = Sorted(expected.map(position => archive.records[position]), order)
  check(found.codes == afresh.codes, "{title}: the codes are right")

  times = "{milliseconds(middle - start)} against {milliseconds(end - middle)}"
  print_row(title, "{times}, {found.explanation.work.field_comparisons} field comparisons")
}

fn key_name(key: SortKey<Field>) -> Text {
  if key.direction is :descending { "{key.field} descending" } else { "{key.field}" }
}

fn print_row(title: Str, figures: Str) { Console.print("{title.pad_end(34)}{figures}") }

fn race_all(archive: Sorted<Speech>) {
  race(archive, [up(:session), up(:date), up(:speaker)], s => (s.session, s.date, s.speaker[..]))
  race(archive, [up(:session), down(:date), up(:speaker)], s => (s.session, -s.date, s.speaker[..]))
  race(archive, [up(:session), up(:date)], s => (s.session, s.date))
  race(archive, [up(:session), up(:speaker)], s => (s.session, s.speaker[..]))
  race(archive, [up(:speaker), up(:session), up(:date)], s => (s.speaker[..], s.session, s.date))
  race(archive, [up(:date), up(:speaker)], s => (s.date, s.speaker[..]))
  race(archive, [up(:session), up(:speaker), up(:words)], s => (s.session, s.speaker[..], s.words))
  race(archive, [up(:words), up(:speaker)], s => (s.words, s.speaker[..]))
  race(archive, [down(:words), up(:speaker)], s => (-s.words, s.speaker[..]))
  race(archive, [up(:session), up(:speaker), down(:date)], s => (s.session, s.speaker[..], -s.date))
  race(archive, [down(:session), up(:speaker), up(:date)], s => (-s.session, s.speaker[..], s.date))
}

fn move_there_and_back(archive: Sorted<Speech>) {
  var moved = copy archive
  start = Clock.monotonic()
  _ = moved.resort(Order.by([:session, :date, :speaker]))
  _ = moved.resort(archive.order)
  print_row("moving there and back", milliseconds(Clock.monotonic() - start))
  check(moved.records == archive.records and moved.codes == archive.codes, "all are moved back")
}

fn main() -> u8 {
  count = requested_count(1_000_000) else {
    Log.line("usage: bench [NUMBER OF SPEECHES]")
    return 2
  }

  records = made_up_archive(count)
  start = Clock.monotonic()
  archive = Sorted(records, Order<Field>.by([:session, :speaker, :date]))
  print_row("checking and coding", milliseconds(Clock.monotonic() - start))
  race_all(archive)
  move_there_and_back(archive)
  0
}
