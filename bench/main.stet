// Times re-sorts of a made-up archive of speeches beside a plain stable sort, and fails if the two
// ever disagree. Its one argument is the number of speeches.
import reorder { Order, Sorted }
import ./speeches { Field, Speech, made_up_archive, requested_count }

data Disagreement { title: Text }

// `key` is the same order as `fields`, for the plain sort.
fn race<K: Ordered>(archive: Sorted<Speech>, fields: [Field], key: fn(Speech) -> K) {
  title = fields.map(field => field.name).join(", ")
  start = Clock.monotonic()
  found = archive.reordering(Order.by(fields))
  middle = Clock.monotonic()
  var expected = List.filled_by(archive.records.size, position => position)
  expected.sort_by(position => key(archive.records[position]))
  end = Clock.monotonic()
  if found.positions != expected { fail Disagreement { title } }

  times = "{milliseconds(middle - start)} against {milliseconds(end - middle)}"
  Console.print(
    "{title.pad_end(26)}{times}, {found.explanation.work.field_comparisons} field comparisons"
  )
}

fn milliseconds(time: Duration) -> Text { "{time.ms()} ms".pad_start(9) }

fn race_all(archive: Sorted<Speech>) {
  race(archive, [:session, :date, :speaker], s => (s.session, s.date, s.speaker[..]))
  race(archive, [:session, :date], s => (s.session, s.date))
  race(archive, [:session, :speaker], s => (s.session, s.speaker[..]))
  race(archive, [:speaker, :session, :date], s => (s.speaker[..], s.session, s.date))
  race(archive, [:date, :speaker], s => (s.date, s.speaker[..]))
  race(archive, [:session, :speaker, :words], s => (s.session, s.speaker[..], s.words))
  race(archive, [:words, :speaker], s => (s.words, s.speaker[..]))
}

fn move_there_and_back(archive: Sorted<Speech>) {
  var moved = copy archive
  start = Clock.monotonic()
  _ = moved.resort(Order.by([:session, :date, :speaker]))
  _ = moved.resort(archive.order)
  Console.print("{"moving there and back".pad_end(26)}{milliseconds(Clock.monotonic() - start)}")
  if moved.records != archive.records or moved.codes != archive.codes {
    fail Disagreement { title: "there and back" }
  }
}

fn main() -> u8 {
  count = requested_count(1_000_000) else {
    Log.line("usage: bench [NUMBER OF SPEECHES]")
    return 2
  }

  records = made_up_archive(count)
  start = Clock.monotonic()
  archive = Sorted(records, Order<Field>.by([:session, :speaker, :date]))
  Console.print("{"checking and coding".pad_end(26)}{milliseconds(Clock.monotonic() - start)}")
  race_all(archive)
  move_there_and_back(archive)
  0
}
