// Times the merge of one large group of numbers beside a plain stable sort, for the shapes that
// README.md gives figures for. It fails if the two ever disagree.
import random
import reorder { Order, Record, SortKey, Sorted, Value }
import /support/check { check }

const count = 5_000_000

// A speech's source is its chamber or its speaker.
type Field = source | time
data Speech { source: Int = 0, time: Int }

Speech is Record {
  Field = Field
  is_shareable = true

  fn value(self, field: Field) -> Value {
    match field {
      :source => :int(@source)
      :time => :int(@time)
    }
  }
}

// Prints each side's best of five times.
fn race(title: Str, archive: Sorted<Speech>, key: SortKey<Field>) {
  sign = if key.direction is :ascending { 1 } else { -1 }
  var preview = 1h, plain = 1h
  for _ in 0..5 {
    start = Clock.monotonic()
    found = archive.reordering(Order.of([key]))
    middle = Clock.monotonic()
    var expected = List.filled_by(count, position => position)
    expected.sort_by(position => sign * archive.records[position].time)
    preview = min(preview, middle - start)
    plain = min(plain, Clock.monotonic() - middle)
    check(found.positions == expected, "{title}: the positions are a stable sort's")
  }

  ratio = (F64(preview.micros()) / F64(plain.micros())).to_fixed(1)
  Console.print("{title.pad_end(52)}{preview.ms()} ms against {plain.ms()}, or {ratio} times")
}

// Asks for oldest first and for newest first.
fn race_both(title: Str, old_fields: [Field], speech: fn(Int) -> Speech) {
  var archive = Sorted(List.filled_by(count, n => speech(n)), Order<Field>.by([]))
  _ = archive.resort(Order.by(old_fields))
  race("{title}, to time", archive, SortKey.ascending(:time))
  race("{title}, to time descending", archive, SortKey.descending(:time))
}

fn main() {
  race_both("two chambers in turn", [:source, :time], n => Speech { source: n % 2, time: n })
  race_both("400 in the second chamber", [:source, :time], n => Speech {
    source: Int(n % 12_500 == 0),
    time: n,
  })

  race_both("650 speakers in turn", [:source, :time], n => Speech { source: n % 650, time: n })

  var rng = random.new(1)
  race_both("random times", [], _ => Speech { time: rng.below(1 << 60) })
  race_both("rising times", [], n => Speech { time: n })
  race_both("rising, but each pair swaps", [], n => Speech { time: n ^ 1 })
  race_both("rising, but the last is 17", [], n => Speech {
    time: if n == count - 1 { 17 } else { n },
  })

  race_both("rising, but 1 in 100 is random", [], n => Speech {
    time: if n % 100 == 0 { rng.below(count) } else { n },
  })
}
