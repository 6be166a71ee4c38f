// Times a preview beside the standard library's stable sort.
import reorder { Order, Record, Sorted }
import ./check { check }

pub data Times { preview: Duration, plain: Duration }

pub Times is Shown {
  fn text(self) -> Text {
    ratio = (F64(@preview.micros()) / F64(@plain.micros())).to_fixed(1)
    "{@preview.ms()} ms against {@plain.ms()}, or {ratio} times"
  }
}

pub fn plain_positions<R>(records: [R], key: fn(R) -> Int) -> List<Int> {
  var positions = List.filled_by(records.size, position => position)
  positions.sort_by(position => key(records[position]))
  positions
}

// `key` is the same order, for the plain sort, and it fails if the two disagree. Each side's best
// time is taken, since other programs may run beside this one.
pub fn race<R: Record>(archive: Sorted<R>, order: Order<R.Field>, key: fn(R) -> Int) -> Times {
  var preview = 1h, plain = 1h
  for _ in 0..7 {
    start = Clock.monotonic()
    found = archive.reordering(order)
    middle = Clock.monotonic()
    expected = plain_positions(archive.records, key)
    preview = min(preview, middle - start)
    plain = min(plain, Clock.monotonic() - middle)
    check(found.positions == expected, "the positions are a stable sort's")
  }

  Times { preview, plain }
}
