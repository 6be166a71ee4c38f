// Times a records office's day: it codes its archive, re-sorts it to and fro, and then asks for
// five other orders. Its one argument is the number of speeches.
import reorder { Order, SortKey, Sorted }
import ./report { codes_digest, log_time, mix, print_answer }
import ./speeches { Field, Speech, down, made_up_archive, requested_count, up }

fn move_to(edit archive: Sorted<Speech>, fields: [Field]) -> Duration {
  start = Clock.monotonic()
  work = archive.resort(Order.by(fields)).work
  time = Clock.monotonic() - start

  var digest = codes_digest(archive.codes)
  for speech in archive.records { digest = mix(digest, u64(speech.words)) }
  Console.print("{digest.hex(16)} moved: {work.runs} runs in {work.groups} groups")
  time
}

fn ask(archive: Sorted<Speech>, title: Str, keys: [SortKey<Field>]) -> Duration {
  start = Clock.monotonic()
  found = archive.reordering(Order.of(keys))
  time = Clock.monotonic() - start
  log_time(title, time)
  print_answer(title, found)
  time
}

fn main() -> u8 {
  count = requested_count(5_000_000) else {
    Log.line("usage: office [NUMBER OF SPEECHES]")
    return 2
  }

  records = made_up_archive(count)
  start = Clock.monotonic()
  var archive = Sorted(records, Order<Field>.by([:session, :speaker, :date]))
  var total = Clock.monotonic() - start, there = 0s, back = 0s
  log_time("checking and coding", total)

  for _ in 0..5 {
    there += move_to(edit archive, [:session, :date, :speaker])
    back += move_to(edit archive, [:session, :speaker, :date])
  }

  log_time("5 moves to session, date, speaker", there)
  log_time("5 moves back", back)
  total += there + back

  total += ask(archive, "session, speaker", [up(:session), up(:speaker)])
  total += ask(archive, "speaker, session, date", [up(:speaker), up(:session), up(:date)])
  total += ask(archive, "session, date descending, speaker", [
    up(:session),
    down(:date),
    up(:speaker),
  ])
  total += ask(archive, "date, speaker", [up(:date), up(:speaker)])
  total += ask(archive, "words descending, speaker", [down(:words), up(:speaker)])
  log_time("in all", total)
  0
}
