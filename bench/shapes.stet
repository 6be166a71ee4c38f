// Times inputs that are nothing like the archive of speeches, so that tuning for one doesn't
// quietly slow down the others.
import random
import reorder { Order, Record, SortKey, Sorted, Value }
import ./report { log_time, print_answer }

const count = 1_000_000

type Field = a | b | c | name

data Item { a: Int = 0, b: Int = 0, c: Int = 0, name: Text = "" }

Item is Record {
  Field = Field
  is_shareable = true

  fn value(self, field: Field) -> Value {
    match field {
      :a => :int(@a)
      :b => :int(@b)
      :c => :int(@c)
      :name => :text(@name)
    }
  }
}

fn time(title: Str, old_fields: [Field], new_order: Order<Field>, item: fn(Int) -> Item) {
  var sorted = Sorted(List.filled_by(count, n => item(n)), Order<Field>.by([]))
  _ = sorted.resort(Order.by(old_fields))
  start = Clock.monotonic()
  found = sorted.reordering(new_order)
  middle = Clock.monotonic()
  _ = sorted.resort(new_order)
  end = Clock.monotonic()
  log_time(title, middle - start)
  log_time("  and moving them", end - middle)
  print_answer(title, found)
}

fn time_small(size: Size) {
  var rng = random.new(2)
  items = List.filled_by(size, _ => Item { a: rng.below(2), b: rng.below(20), c: rng.below(20) })
  var sorted = Sorted(items, Order<Field>.by([])), runs = 0
  start = Clock.monotonic()
  for _ in 0..count / size / 2 {
    runs += sorted.resort(Order.by([:a, :b, :c])).work.runs
    runs += sorted.resort(Order.by([:a, :c, :b])).work.runs
  }

  log_time("{count / size} re-sorts of {size} records", Clock.monotonic() - start)
  Console.print("{runs} runs")
}

fn main() {
  for size in [5, 100, 5000] { time_small(size) }

  var rng = random.new(1)
  huge = 1 << 60
  time("groups of 4", [:a, :b, :c], Order.by([:a, :c, :b]), n => Item {
    a: n / 4,
    b: n,
    c: rng.below(99),
  })

  time("groups of 1,000 with no ties", [:a, :b, :c], Order.by([:a, :c, :b]), n => {
    Item { a: n / 1000, b: n / 100, c: rng.below(huge) }
  })

  time("two long runs", [:a, :b], Order.by([:b, :a]), n => Item { a: n % 2, b: rng.below(huge) })
  time("already in order", [:a], Order.by([:b]), n => Item { a: n, b: n })
  time("a reversal", [:a], Order.of([SortKey.descending(:a)]), n => Item { a: n })
  time("all alike", [], Order.by([:a, :name]), _ => Item { name: "Hear, hear!" })
  time("random numbers", [], Order.by([:a]), _ => Item { a: rng.below(huge) })
  time("three keys with many ties", [], Order.by([:a, :b, :c]), _ => {
    Item { a: rng.below(100), b: rng.below(100), c: rng.below(100) }
  })

  time("a few ties, then random numbers", [], Order.by([:a, :b]), _ => Item {
    a: rng.below(100),
    b: rng.below(huge),
  })

  time("long texts that start alike", [], Order.by([:name]), _ => {
    Item { name: "Questions to the Secretary of State, number {rng.below(huge)}" }
  })

  time("falling by chance", [:a], Order.by([:b]), n => Item { a: n, b: -n })
  newest_first = Order.of([SortKey.descending(Field.a), SortKey.descending(Field.b)])
  time("a reversal, with seven values", [:a, :b], newest_first, n => Item { a: n % 7 })
  time("a reversal, with short runs", [:a, :b], newest_first, _ => Item {
    a: rng.below(500),
    b: rng.below(500),
  })
}
