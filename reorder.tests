// Tests of the public calls. Most of those of joins and withdrawals are beside their modules.
import io
import random
import ./src/helpers { by, check_stable_sort, coded, down, offsets, up }
import ./src/model { Row, number_rows, numbers }

// ---- Records and helpers ----

// Its text is borrowed, as it would be from a file that was read whole.
data Line { text: Str }

Line is Record {
  Field = Text

  fn value(self, _field: Text) -> Value { :text(@text) }
}

// An open file has to stay on its own thread.
type Volume { number: Int, file: io.File? = none }

Volume is Record {
  Field = Int

  fn value(self, _field: Int) -> Value { :int(@number) }
}

// In order of session, date and speaker.
fn six_speeches() -> Sorted<Row> {
  speeches = [
    (1, 2, "Adeyemi"),
    (1, 2, "Brandt"),
    (1, 4, "Adeyemi"),
    (2, 3, "Brandt"),
    (2, 9, "Adeyemi"),
    (2, 9, "Adeyemi"),
  ]
  rows = speeches.map(((session, date, speaker)) => {
    Row { cells: [:number(session), :number(date), model.text(speaker)] }
  })

  coded(rows, by([0, 1, 2]))
}

// In order of session, chamber and time.
fn two_sessions() -> Sorted<Row> {
  rows = number_rows([[1, 1, 1], [1, 1, 4], [1, 2, 2], [1, 2, 3], [2, 1, 6], [2, 2, 5], [2, 2, 7]])
  coded(rows, by([0, 1, 2]))
}

// Three sessions, in each of which 32 speakers give 10 speeches on any of 20 days.
fn three_sessions() -> List<Row> {
  var rng = random.new(1)
  var cells = List.filled_by(960, n => [n / 320, n / 10 % 32, rng.below(20)].list())
  cells.sort()
  number_rows(cells)
}

// Sorts the rows by the old keys, re-sorts them by the new ones, and checks the rules in NOTES.md.
fn check_against_model(rows: [Row], old_keys: [SortKey<Int>], new_keys: [SortKey<Int>]) {
  before = model.sorted(rows, old_keys)
  found = Sorted(before, Order.of(old_keys)).reordering(Order.of(new_keys))
  after = check_stable_sort(before, new_keys, found.positions, found.codes)

  common = old_keys.common_prefix(new_keys)
  for at, row in after {
    expect model.first_difference(row, before[at], common) is none
  }
}

// How many field comparisons the standard library's stable sort makes.
fn plain_comparisons(rows: [Row], keys: [SortKey<Int>]) -> Int {
  var count = 0
  _ = rows.sorted_indexes((a, b) => {
    count += 1 + (model.first_difference(a, b, keys) else (keys.size - 1))
    model.sorts_before(a, b, keys)
  })

  count
}

fn expect_most_are_skipped(rows: [Row], old_keys: [SortKey<Int>], new_keys: [SortKey<Int>]) {
  before = model.sorted(rows, old_keys)
  plain = plain_comparisons(before, new_keys)
  work = Sorted(before, Order.of(old_keys)).reordering(Order.of(new_keys)).explanation.work
  expect work.field_comparisons * 2 < plain
}

// ---- Coding and refusing records ----

test "each code says where a record first differs from its predecessor" {
  rows = number_rows([[1, 1, 5], [1, 1, 7], [1, 2, 3], [1, 2, 3], [2, 1, 1]])
  sorted = Sorted(rows, Order.by([0, 1, 2]))
  expect offsets(sorted.codes) == [some(0), 2, 1, none, 0]
  expect sorted.into_records() == rows
}

test "a code's value is the word that NOTES.md describes" {
  cells = [model.Cell.blank, :number(7), model.text("Walpole"), model.text("Walpoles")]
  words: List<u64> = [0, (1 << 63) + 7, 0x5761_6c70_6f6c_6507, 0x5761_6c70_6f6c_6508]
  var sorted = Sorted(cells.map(cell => Row { cells: [cell] }), Order.by([0]))
  expect sorted.codes.all(code => code.word_offset() == 0)
  expect sorted.codes.map(code => code.value()) == words

  _ = sorted.resort(Order.of([SortKey.descending(0)]))
  expect sorted.codes.map(code => ~code.value()) == words.reversed()
}

test "a field that's named twice is left out of the keys and the offsets" {
  rows = number_rows([[1, 9], [1, 4], [2, 7]])
  sorted = Sorted(rows, Order.of([up(0), down(0), down(1)]))
  expect sorted.order.keys.size == 2 and offsets(sorted.codes) == [some(0), 1, 0]
}

test "records that aren't in the stated order are refused" {
  rows = number_rows([[1, 1], [1, 3], [1, 2], [0, 0]])
  expect Sorted(rows, Order.by([0, 1])) fails OutOfOrder { position: 2 }
  expect "{OutOfOrder { position: 2 }}" == "record 2 sorts before the one ahead of it"
}

test "swapping two neighbors is noticed unless they tie" (seed: u32) {
  var rng = random.new(seed)
  keys = model.random_keys(edit rng, 4)
  var rows = model.sorted(model.random_rows(edit rng, 20, 4), keys)
  position = 1 + rng.below(rows.size - 1)
  rows.swap(position - 1, position)
  if model.first_difference(rows[position - 1], rows[position], keys) is none {
    expect Sorted(rows, Order.of(keys)).records == rows
  } else {
    expect Sorted(rows, Order.of(keys)) fails OutOfOrder { position }
  }
}

// ---- A re-sort is a stable sort ----

test "speeches go from session, speaker and date to session, date and speaker" {
  rows = number_rows([[1, 1, 3], [1, 1, 9], [1, 2, 3], [1, 2, 3], [1, 2, 5], [2, 1, 2], [2, 2, 1]])
  found = Sorted(rows, Order.by([0, 1, 2])).reordering(Order.by([0, 2, 1]))
  expect found.positions == [0, 2, 3, 4, 1, 6, 5]
  expect offsets(found.codes) == [some(0), 2, none, 1, 1, 0, 1]
  expect "{found.explanation}" == """
    From (0, 1, 2) to (0, 2, 1):
    - Records with the same (0) are a group, which is handled separately.
    - In a group, records with the same (1) are already a sorted run.
    - Runs are merged by (2).
    - Ties keep their old order, which already sorts them by (1).
    Found 4 runs in 2 groups. Codes settled 3 of 3 merge comparisons. Made 2 field comparisons.
    """
}

test "no records, one record and empty orders" {
  rows = [numbers([2, 1]), numbers([1, 1])][..each(0..=2)]
  orders: List<List<Int>> = [[], [0], [1], [1, 0]]
  check_against_model(rows, Order.by(orders[each(0..4)]).keys, Order.by(orders[each(0..4)]).keys)
}

test "any two orders agree with the model" (seed: u32) {
  var rng = random.new(seed)
  for _ in 0..10 {
    rows = model.random_rows(edit rng, rng.below(80), 4)
    check_against_model(rows, model.random_keys(edit rng, 4), model.random_keys(edit rng, 4))
  }
}

// Two orders that are drawn separately seldom have much to reuse.
test "related orders agree with the model" (seed: u32) {
  var rng = random.new(seed)
  for _ in 0..10 {
    var old_keys = List.filled_by(5, field => SortKey { ..model.random_key(edit rng, 5), field })
    var new_keys = copy old_keys
    for _ in 0..rng.below(3) {
      moved = new_keys.remove(rng.below(5))
      new_keys.insert(rng.below(5), moved)
    }

    old_keys.truncate(3 + rng.below(3))
    new_keys.truncate(2 + rng.below(4))
    check_against_model(model.random_rows(edit rng, rng.below(120), 5), old_keys, new_keys)
  }
}

test "a prefix of the order moves nothing, and compares nothing" (seed: u32) {
  var rng = random.new(seed)
  keys = model.random_keys(edit rng, 4)
  rows = model.sorted(model.random_rows(edit rng, 40, 4), keys)
  for size in 0..=keys.size {
    found = Sorted(rows, Order.of(keys)).reordering(Order.of(keys[..size]))
    expect found.positions == List.filled_by(40, position => position)
    expect found.explanation.work.merge_comparisons == 0
      and found.explanation.work.field_comparisons == 0
    check_against_model(rows, keys, keys[..size])
  }
}

test "one re-sort after another matches one stable sort after another" (seed: u32) {
  var rng = random.new(seed)
  var rows = model.random_rows(edit rng, rng.below(80), 4)
  var sorted = Sorted(rows, Order<Int>.by([]))
  for _ in 0..12 {
    kept = sorted.order.keys.first_items(rng.below(3))
    keys = kept + model.random_keys(edit rng, 4)
    _ = sorted.resort(Order.of(keys))
    rows = model.sorted(rows, keys)
    expect sorted.records == rows
    expect sorted.order.keys == Order.of(keys).keys
    expect sorted.codes == Sorted(rows, Order.of(keys)).codes
  }
}

test "a tie remembers earlier re-sorts" {
  rows = [numbers([1, 2, 5]), numbers([2, 1, 5])].list()
  var direct = Sorted(rows, Order.by([0])), indirect = copy direct
  _ = direct.resort(Order.by([2]))
  expect direct.records == rows and offsets(direct.codes) == [some(0), none]

  _ = indirect.resort(Order.by([1]))
  _ = indirect.resort(Order.by([2]))
  expect indirect.records == rows.reversed() and offsets(indirect.codes) == [some(0), none]
}

// ---- Merges skip field comparisons ----

test "going to session, date and speaker compares only the dates at the ends of runs" {
  found = Sorted(three_sessions(), Order.by([0, 1, 2])).reordering(Order.by([0, 2, 1]))
  work = found.explanation.work
  expect work.field_comparisons == 3 * 31
  expect work.merge_comparisons > 960 and work.settled_by_codes == work.merge_comparisons
}

test "even with no old order to reuse, codes skip most of a plain sort's field comparisons" {
  var rng = random.new(1)
  rows = List.filled_by(4000, _ => numbers(List.filled_by(4, _ => rng.below(8))))
  work = Sorted(rows, Order<Int>.by([])).reordering(Order.by([0, 1, 2, 3])).explanation.work
  expect work.field_comparisons <= 4 * rows.size
  expect work.settled_by_codes * 2 > work.merge_comparisons
  expect work.field_comparisons * 2 < plain_comparisons(rows, Order.by([0, 1, 2, 3]).keys)
}

test "merging two chambers' speeches by four keys skips most field comparisons" {
  var rng = random.new(1)
  rows = List.filled_by(each(1023, 1024), _ => numbers([2, 200, 30, 30, 30].map(n => rng.below(n))))
  expect_most_are_skipped(rows, Order.by([0, 1, 2, 3, 4]).keys, Order.by([1, 2, 3, 4, 0]).keys)
}

// The groups are large enough to be ranked, and usually repeat their values enough too.
test "a merge skips most field comparisons, however many runs and keys it has" (seed: u32) {
  var rng = random.new(seed)
  runs = 1 + rng.below(1 << rng.below(10))
  choices = [runs].list() + List.filled_by(1 + rng.below(9), _ => 2 + rng.below(2 << rng.below(8)))
  rows = List.filled_by(1024, _ => numbers(choices.map(n => rng.below(n))))
  keys = List.filled_by(choices.size, field => SortKey { ..model.random_key(edit rng, 1), field })
  expect_most_are_skipped(rows, keys, keys[1..] + keys[..rng.below(2)])
}

test "in a large group with many runs, only the distinct values are merged" {
  var rng = random.new(1)
  cells = List.filled_by(2000, n => [n / 40, rng.below(20), rng.below(5)].list()).sorted()
  sorted = Sorted(number_rows(cells), Order.by([0, 1, 2]))
  work = sorted.reordering(Order.by([1, 2][..each(1, 2)])).explanation.work
  expect work.runs == 50

  // 20 values take five levels of merging, and 5 take three.
  expect work.merge_comparisons <= 20 * 5 + 5 * 3
}

// ---- Reversals ----

test "newest first compares nothing, and nor does going back" {
  oldest_first = Sorted([10, 20, 30, 40, 50].map(time => numbers([time])), Order.by([0]))
  found = oldest_first.reordering(Order.of([down(0)]))
  expect found.positions == [4, 3, 2, 1, 0]
  expect found.codes.all(code => code.offset() == 0)
  expect found.explanation.work == Work { groups: 1, runs: 5 }

  var sorted = copy oldest_first
  expect sorted.resort(Order.of([down(0)])) == found.explanation
  expect sorted.resort(Order.by([0])).work == Work { groups: 1, runs: 5 }
  expect sorted.records == oldest_first.records and sorted.codes == oldest_first.codes
}

test "each session's dates are reversed, and each day's speakers stay in order" {
  found = six_speeches().reordering(Order.of([up(0), down(1), up(2)]))
  expect found.positions == [2, 0, 1, 4, 5, 3]
  expect offsets(found.codes) == [some(0), 1, 2, 0, none, 1]
  expect "{found.explanation}" == """
    From (0, 1, 2) to (0, 1 descending, 2):
    - Records with the same (0) are a group, which is handled separately.
    - In a group, records with the same (1) are already a sorted run.
    - Runs are reversed by (1 descending).
    - Ties keep their old order, which already sorts them by (2).
    Found 4 runs in 2 groups. Codes settled 0 of 0 merge comparisons. Made 0 field comparisons.
    """
}

test "two keys are reversed together, and their ties keep their old order" {
  found = six_speeches().reordering(Order.of([down(0), down(1)]))
  expect found.positions == [4, 5, 3, 2, 0, 1]
  expect offsets(found.codes) == [some(0), none, 1, 0, 1, none]
  expect found.explanation.work == Work { groups: 1, runs: 4 }
}

test "two turned keys with an unchanged one between them are merged" {
  found = six_speeches().reordering(Order.of([down(0), up(1), down(2)]))
  expect found.positions == [3, 4, 5, 1, 0, 2]
  expect "{found.explanation.plan}".contains("Runs are merged by (0 descending, 1, 2 descending).")
  expect "{found.explanation.work}"
    == "Found 3 runs in 1 group. Codes settled 3 of 4 merge comparisons. Made 4 field comparisons."
}

test "a reversal's codes name the word in which two values differ" {
  names = ["Walpole", "Walpoles", "Walpoles, Ann"].map(name => model.text(name))
  rows = ([model.Cell.blank, :number(7)].list() + names).map(cell => Row { cells: [cell] })
  found = Sorted(rows, Order.by([0])).reordering(Order.of([down(0)]))
  expect found.positions == [4, 3, 2, 1, 0]
  expect found.codes.map(code => code.word_offset()) == [some(0), 1, 0, 0, 0]
  expect found.codes == Sorted(rows.reversed(), Order.of([down(0)])).codes
  expect found.explanation.work == Work { groups: 1, runs: 5 }
}

test "300 sessions' dates are reversed with no comparison, shareable or not" {
  rows = List.filled_by(300_000, n => numbers([n / 1000, n / 2]))
  newest_first = Order.of([up(0), down(1)])
  found = Sorted(rows, Order.by([0, 1])).reordering(newest_first)
  expect found.positions[..4] == [998, 999, 996, 997]
  expect found.explanation.work == Work { groups: 300, runs: 150_000 }
  expect Sorted(model.unshared(rows), Order.by([0, 1])).reordering(newest_first) == found
}

// ---- Backward requests ----

test "newest first across two chambers compares only where the chambers meet" {
  archive = coded(number_rows([[1, 10], [1, 30], [1, 50], [2, 20], [2, 40]]), by([0, 1]))
  found = archive.reordering(Order.of([down(1)]))
  expect found.positions == [2, 4, 1, 3, 0]
  expect found.codes.all(code => code.offset() == 0)
  expect "{found.explanation}" == """
    From (0, 1) to (1 descending):
    - The orders start differently, so all of the records are one group.
    - In a group, records with the same (0, 1) are already a sorted run.
    - Those with the same (0) are a backward run, and count as one.
    - Runs are merged by (1 descending).
    - Ties keep their old order.
    Found 2 runs in 1 group. Codes settled 4 of 4 merge comparisons. Made 1 field comparison.
    """
  expect "{archive.reordering(Order.by([1])).explanation.work}"
    == "Found 2 runs in 1 group. Codes settled 4 of 4 merge comparisons. Made 1 field comparison."
}

test "newest first across two chambers keeps ties in their old order" {
  archive = coded(number_rows([[1, 10], [1, 20], [1, 20], [2, 10], [2, 20], [2, 30]]), by([0, 1]))
  found = archive.reordering(Order.of([down(1)]))
  expect found.positions == [5, 1, 2, 4, 0, 3]
  expect offsets(found.codes) == [some(0), 0, none, none, 0, none]

  by_chamber = archive.reordering(Order.of([down(1), up(0)]))
  expect by_chamber.positions == found.positions
  expect offsets(by_chamber.codes) == [some(0), 0, none, 1, 0, 1]
}

test "newest first within each session has a group for each" {
  found = two_sessions().reordering(Order.of([up(0), down(2)]))
  expect found.positions == [1, 3, 2, 0, 6, 4, 5]
  expect offsets(found.codes) == [some(0), 1, 1, 1, 0, 1, 1]
  expect found.explanation.work.groups == 2
}

test "newest first with the newest session first is one group" {
  found = two_sessions().reordering(Order.of([down(0), down(2)]))
  expect found.positions == [6, 4, 5, 1, 3, 2, 0]
  expect offsets(found.codes) == [some(0), 1, 1, 0, 1, 1, 1]
  expect found.explanation.work.groups == 1 and found.explanation.work.runs == 4
}

test "two chambers that happen to be backward together are one run" {
  archive = coded(number_rows([[1, 10], [1, 20], [2, 30], [2, 40]]), by([0, 1]))
  found = archive.reordering(Order.of([down(1)]))
  expect found.positions == [3, 2, 1, 0]
  expect "{found.explanation.work}"
    == "Found 1 run in 1 group. Codes settled 0 of 0 merge comparisons. Made 1 field comparison."
}

test "backward runs that the twin has in different groups are counted apart" {
  archive = coded(number_rows([[1, 1, 10], [1, 2, 20], [2, 1, 30], [2, 2, 40]]), by([0, 1, 2]))
  found = archive.reordering(Order.of([down(0), down(2)]))
  expect found.positions == [3, 2, 1, 0] and offsets(found.codes) == [some(0), 1, 0, 1]
  expect found.explanation.work.runs == 2 and found.explanation.work.groups == 1
}

test "a backward request puts absent values last, and keeps their ties in order" {
  held: List<(Int, model.Cell)> = [
    (1, :blank),
    (1, model.text("Walpole")),
    (2, :blank),
    (2, :number(7)),
    (2, model.text("Walpoles")),
  ]
  rows = held.map(((chamber, speaker)) => Row { cells: [:number(chamber), speaker] })
  found = coded(rows, by([0, 1])).reordering(Order.of([down(1)]))
  expect found.positions == [4, 1, 3, 0, 2] and offsets(found.codes) == [some(0), 0, 0, 0, none]
}

test "turning four texts that start alike skips most field comparisons" {
  rows = List.filled_by(20_000, n => Row {
    cells: [n % 5, n / 5 % 100, 7 * n % 299, n].map(
      number => model.text("Member of somewhere, " + "{number}".pad_start(9))
    ),
  })

  (old_keys, new_keys) = ([0, 1, 2, 3].map(up), [1, 0, 2, 3].map(down))
  check_against_model(rows, old_keys, new_keys)

  var archive = Sorted(rows, Order<Int>.by([]))
  _ = archive.resort(Order.of(old_keys))
  expect archive.resort(Order.of(new_keys)).work.field_comparisons <= 5000
}

test "a request that turns only some of its merge keys isn't backward" {
  held = [(1, 10, "Brandt"), (1, 20, "Brandt"), (2, 10, "Adeyemi"), (2, 20, "Chen")]
  rows = held.map(((chamber, time, speaker)) => {
    Row { cells: [:number(chamber), :number(time), model.text(speaker)] }
  })

  found = Sorted(rows, Order.by([0, 1])).reordering(Order.of([down(1), up(2)]))
  expect found.positions == [1, 3, 2, 0] and offsets(found.codes) == [some(0), 1, 0, 1]
  expect not "{found.explanation.plan}".contains("backward run")
  expect found.explanation.work.runs == 3 and found.explanation.work.groups == 1
}

// ---- Records that borrow, or can't be copied or shared ----

test "records may borrow their text" {
  file: Text = "aye\naye\nno"
  sorted = Sorted(file.lines().map(text => Line { text }), Order<Text>.by(["vote"]))
  expect offsets(sorted.codes) == [some(0), none, 0]
}

test "records that borrow their text may be joined" {
  (file, other): (Text, Text) = ("aye\nno", "no\nabstain")
  var archive = Sorted(file.lines().map(text => Line { text }), Order<Text>.by(["vote"]))
  batch = Sorted(other.lines().map(text => Line { text }), Order<Text>.by([]))
  expect archive.join(batch).landings == [3, 0]
  expect archive.records.map(line => line.text) == ["abstain", "aye", "no", "no"]
}

test "records that borrow their text may be withdrawn" {
  file: Text = "abstain\naye\nno"
  var archive = Sorted(file.lines().map(text => Line { text }), Order<Text>.by(["vote"]))
  withdrawn = archive.withdraw([2, 0])
  expect archive.records.map(line => line.text) == ["aye"]
  expect archive.join(Sorted(withdrawn, Order<Text>.by([]))).landings == [2, 0]
}

test "records may hold what cores can't share" {
  var sorted = Sorted([2, 3, 1].map(number => Volume { number }), Order<Int>.by([]))
  expect sorted.reordering(Order.by([0])).positions == [2, 0, 1]
  _ = sorted.resort(Order.by([0]))
  expect sorted.records.map(volume => volume.number) == [1, 2, 3]
}

test "records that can't be copied or shared may be joined" {
  var archive = Sorted([1, 3].map(number => Volume { number }), Order.by([0]))
  batch = Sorted([4, 0, 2].map(number => Volume { number }), Order<Int>.by([]))
  expect archive.joining(batch).positions == [3, 0, 4, 1, 2]
  expect archive.join(batch).landings == [4, 0, 2]
  expect archive.records.map(volume => volume.number) == [0, 1, 2, 3, 4]
}

test "records that can't be copied or shared may be withdrawn" {
  var archive = Sorted([0, 1, 2, 3, 4].map(number => Volume { number }), Order.by([0]))
  expect archive.withdraw([1, 5]) fails BadPosition.out_of_range(5)
  expect archive.withdraw([3, 0]).map(volume => volume.number) == [3, 0]
  expect archive.records.map(volume => volume.number) == [1, 2, 4]
}

// ---- The most keys, and long texts ----

test "an order may have as many keys as a code can name" {
  fields = List.filled_by(orders.max_keys, field => field)
  rows = List.filled_by(4, n => {
    var cells = List.filled(fields.size, 0)
    cells[0] = n / 2
    cells[fields.size - 1] = n % 2
    numbers(cells)
  })

  var sorted = Sorted(rows, Order.by(fields))
  expect offsets(sorted.codes) == [some(0), 65_534, 0, 65_534]
  _ = sorted.resort(Order.by(fields.reversed()))
  expect sorted.records == [rows[0], rows[2], rows[1], rows[3]]
  expect offsets(sorted.codes) == [some(0), 65_534, 0, 65_534]
}

test "as many keys as a code can name may be reversed" {
  keys = List.filled_by(orders.max_keys, field => up(field))
  rows = List.filled_by(4, n => numbers([n / 2].list() + List.filled(keys.size - 2, 0) + [n % 2]))
  found = Sorted(rows, Order.of(keys)).reordering(Order.of(keys.map(model.turned)))
  expect found.positions == [3, 2, 1, 0] and offsets(found.codes) == [some(0), 65_534, 0, 65_534]
  expect found.explanation.work == Work { groups: 1, runs: 4 }
}

test "a backward request may have as many keys as a code can name" {
  keys = List.filled_by(orders.max_keys, field => up(field))
  rows = List.filled_by(4, n => numbers([n / 2].list() + List.filled(keys.size - 2, 0) + [n % 2]))
  var sorted = Sorted(rows, Order.of(keys))
  work = sorted.resort(Order.of(keys.reversed().map(model.turned))).work
  expect sorted.records == [rows[3], rows[1], rows[2], rows[0]]
  expect offsets(sorted.codes) == [some(0), 65_534, 0, 65_534] and work.runs == 2
}

test "texts that differ only after a megabyte are told apart" {
  stem = "hear, hear! ".repeat(100_000)
  rows = ["c", "a", "", "b", "a"].map(end => Row { cells: [model.text(stem + end)] })
  found = Sorted(rows, Order<Int>.by([])).reordering(Order.by([0]))
  expect found.positions == [2, 1, 4, 3, 0]
  expect found.codes.map(code => code.word_offset()) == [some(0), 171_428, none, 171_428, 171_428]
}
