// Times the merge of one large group of numbers beside a plain stable sort, for the shapes that
// README.md gives figures for. It fails if the two ever disagree.
import random
import reorder { Order, SortKey, Sorted }
import /support/race { race }
import /support/small_speech { Field, Speech }

const count = 5_000_000

// Asks for oldest first and for newest first.
fn race_both(title: Str, old_fields: [Field], speech: fn(Int) -> Speech) {
  var archive = Sorted(List.filled_by(count, n => speech(n)), Order<Field>.by([]))
  _ = archive.resort(Order.by(old_fields))
  rising = race(archive, Order.by([Field.time]), held => held.time)
  Console.print("{"{title}, to time".pad_end(52)}{rising}")
  falling = race(archive, Order.of([SortKey.descending(Field.time)]), held => -held.time)
  Console.print("{"{title}, to time descending".pad_end(52)}{falling}")
}

fn main() {
  race_both("two chambers in turn", [:source, :time], n => Speech { source: n % 2, time: n })
  race_both("400 in the second chamber", [:source, :time], n => Speech {
    source: Int(n % 12_500 == 0),
    time: n,
  })

  race_both("650 speakers in turn", [:source, :time], n => Speech { source: n % 650, time: n })

  var rng = random.new(1)
  race_both("random times", [], _ => Speech { time: rng.below(1 << 60) })
  race_both("rising times", [], n => Speech { time: n })
  race_both("rising, but each pair swaps", [], n => Speech { time: n ^ 1 })
  race_both("rising, but the last is 17", [], n => Speech {
    time: if n == count - 1 { 17 } else { n },
  })

  race_both("rising, but 1 in 100 is random", [], n => Speech {
    time: if n % 100 == 0 { rng.below(count) } else { n },
  })
}
