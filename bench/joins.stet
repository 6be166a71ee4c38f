// Times joins beside appending the batch and sorting everything afresh, and fails if the two ever
// disagree. Its one argument is the number of speeches.
import random
import reorder { Order, Sorted }
import /support/check { check }
import ./report { milliseconds }
import ./speeches { Field, Speech, made_up_archive, requested_count }

fn race(title: Str, held: [Speech], added: [Speech], fields: [Field]) {
  order = Order.by(fields)
  var archive = in_order(held, order), afresh = copy archive
  (batch, newcomers) = (in_order(added, order), in_order(added, order).into_records())

  start = Clock.monotonic()
  found = archive.joining(batch)
  previewed = Clock.monotonic()
  work = archive.join(batch).explanation.work
  joined = Clock.monotonic()
  var all = afresh.into_records()
  all.append(newcomers)
  afresh = Sorted(all, Order<Field>.by([]))
  plain_work = afresh.resort(order).work
  end = Clock.monotonic()

  check(archive.records == afresh.records, "{title}: the records are a stable sort's")
  check(archive.codes == afresh.codes, "{title}: the join's codes are right")
  check(found.codes == afresh.codes, "{title}: the preview's codes are right")

  Console.print("{title}, by ({fields.map(field => "{field}").join(", ")})")
  Console.print("  preview {milliseconds(previewed - start)}")
  Console.print(
    "  join    {milliseconds(joined - previewed)}, {work.field_comparisons} field comparisons"
  )
  Console.print(
    "  afresh  {milliseconds(end - joined)}, {plain_work.field_comparisons} field comparisons"
  )
}

fn in_order(speeches: [Speech], order: Order<Field>) -> Sorted<Speech> {
  var sorted = Sorted(copy speeches, Order<Field>.by([]))
  _ = sorted.resort(order)
  sorted
}

fn main() -> u8 {
  count = requested_count(5_000_000) else {
    Log.line("usage: joins [NUMBER OF SPEECHES]")
    return 2
  }

  // Each speech has a time of its own, in no relation to its speaker.
  var rng = random.new(2), speeches = made_up_archive(count)
  rng.shuffle(edit speeches)
  for time, edit speech in speeches { speech.date = time }

  held = max(count - 400, 0)
  race("a sitting", speeches[..held], speeches[held..], [:speaker, :date])
  race("a sitting", speeches[..held], speeches[held..], [:date])

  rng.shuffle(edit speeches)
  race("400 from any time", speeches[..held], speeches[held..], [:date])
  race("two halves", speeches[..count / 2], speeches[count / 2..], [:speaker, :date])
  race("two halves", speeches[..count / 2], speeches[count / 2..], [:date])
  0
}
