// Times re-sorts of a made-up archive of speeches beside a plain stable sort, and fails if the two
// ever disagree. Its one argument is the number of speeches.
import random
import reorder { Order, Record, Sorted, Value }

const speeches_per_session = 50_000
const members = 650
const sitting_days = 160

type Field = session | speaker | date | words

data Speech { session: Int, speaker: Text, date: Int, words: Int }

Speech is Record {
  Field = Field

  fn value(self, field: Field) -> Value {
    match field {
      :session => :int(@session)
      :speaker => :text(@speaker)
      :date => :int(@date)
      :words => :int(@words)
    }
  }
}

fn made_up_archive(count: Size) -> List<Speech> {
  var rng = random.new(1)
  surnames = ["Burke", "Cavendish-Bentinck", "Fox", "Gladstone", "Pitt", "Walpole", "Wilberforce"]
  names = List.filled_by(members, n => "{surnames[n % surnames.size]}, member {n}")
  var speeches = List.filled_by(count, n => {
    session = n / speeches_per_session
    Speech {
      session,
      speaker: names[rng.below(1 + rng.below(members))],  // Some members speak far more often.
      date: session * 365 + rng.below(sitting_days),
      words: rng.below(5000),
    }
  })

  speeches.sort_by(speech => (speech.session, speech.speaker[..], speech.date))

  // Copying lays the names out in memory in order, as reading a sorted file would.
  speeches.map(speech => copy speech)
}

data Disagreement { title: Text }

// `key` is the same order as `fields`, for the plain sort.
fn race<K: Ordered>(archive: Sorted<Speech>, fields: [Field], key: fn(Speech) -> K) {
  title = fields.map(field => field.name).join(", ")
  start = Clock.monotonic()
  found = archive.reordering(Order.by(fields))
  middle = Clock.monotonic()
  var expected = List.filled_by(archive.records.size, position => position)
  expected.sort_by(position => key(archive.records[position]))
  end = Clock.monotonic()
  if found.positions != expected { fail Disagreement { title } }

  times = "{milliseconds(middle - start)} against {milliseconds(end - middle)}"
  Console.print(
    "{title.pad_end(26)}{times}, {found.explanation.work.field_comparisons} field comparisons"
  )
}

fn milliseconds(time: Duration) -> Text { "{time.ms()} ms".pad_start(9) }

fn race_all(archive: Sorted<Speech>) {
  race(archive, [:session, :date, :speaker], s => (s.session, s.date, s.speaker[..]))
  race(archive, [:session, :date], s => (s.session, s.date))
  race(archive, [:session, :speaker], s => (s.session, s.speaker[..]))
  race(archive, [:speaker, :session, :date], s => (s.speaker[..], s.session, s.date))
  race(archive, [:date, :speaker], s => (s.date, s.speaker[..]))
  race(archive, [:session, :speaker, :words], s => (s.session, s.speaker[..], s.words))
  race(archive, [:words, :speaker], s => (s.words, s.speaker[..]))
}

fn move_there_and_back(archive: Sorted<Speech>) {
  var moved = copy archive
  start = Clock.monotonic()
  _ = moved.resort(Order.by([:session, :date, :speaker]))
  _ = moved.resort(archive.order)
  Console.print("{"moving there and back".pad_end(26)}{milliseconds(Clock.monotonic() - start)}")
  if moved.records != archive.records or moved.codes != archive.codes {
    fail Disagreement { title: "there and back" }
  }
}

fn requested_count() -> Size? {
  match Env.args() {
    [] => 1_000_000
    [word] => Size.of(try word.to_int())
    else => none
  }
}

fn main() -> u8 {
  count = requested_count() else {
    Log.line("usage: bench [NUMBER OF SPEECHES]")
    return 2
  }

  speeches = made_up_archive(count)
  start = Clock.monotonic()
  archive = Sorted(speeches, Order<Field>.by([:session, :speaker, :date]))
  Console.print("{"checking and coding".pad_end(26)}{milliseconds(Clock.monotonic() - start)}")
  race_all(archive)
  move_there_and_back(archive)
  0
}
