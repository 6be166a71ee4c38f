// A script for the withdrawals that are too large for a plain test.
import random
import reorder { BadPosition, Order, Sorted }
import /support/check { check }
import /support/small_speech { Field, Speech, UnsharedSpeech, unshared }

const count = 5_000_000

fn archive_of(times: [Int]) -> Sorted<UnsharedSpeech> {
  Sorted(unshared(times.map(time => Speech { time })), Order<Field>.by([:time]))
}

fn times_below(end: Size) -> List<Int> { List.filled_by(end, time => time) }

fn check_holds(archive: Sorted<UnsharedSpeech>, times: [Int]) {
  afresh = archive_of(times)
  check(archive.records == afresh.records, "just the others remain")
  check(archive.codes == afresh.codes, "the codes are right")
}

// Each of these records has to be at the position that's its time.
fn withdraw_times(edit archive: Sorted<UnsharedSpeech>, times: [Int]) {
  check(archive.withdraw(times).map(held => held.speech.time) == times, "they come back as listed")
}

fn withdraw_from_the_end() {
  var archive = archive_of(times_below(count))
  start = Clock.monotonic()
  for _ in 0..10_000 {
    first = archive.records.size - 10
    withdraw_times(edit archive, List.filled_by(10, n => first + n))
  }

  time = Clock.monotonic() - start
  Console.print("10,000 withdrawals from the end took {time.ms()} ms")
  check(time < 2s, "withdrawals from the end take under two seconds")
  check_holds(archive, times_below(4_900_000))
}

// Taking these out one at a time, or searching the list for each repeat, would take hours.
fn withdraw_shuffled(is_listed: fn(Int) -> Bool) {
  all = times_below(count)
  var archive = archive_of(all), listed = all.filter(time => is_listed(time)), rng = random.new(1)
  rng.shuffle(edit listed)

  var refusal: BadPosition? = none
  _ = archive.withdraw(listed + [listed[7], listed[0], count]) catch bad { refusal = bad }
  check(refusal == :repeated(listed[7]), "the first repeat is refused")
  check_holds(archive, all)

  withdraw_times(edit archive, listed)
  check_holds(archive, all.filter(time => not is_listed(time)))
}

fn main() {
  withdraw_from_the_end()
  withdraw_shuffled(time => time % 2 == 0)
  withdraw_shuffled(_ => true)
}
