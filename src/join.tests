import random
import ./explanation { JoinWork, Work }
import ./helpers { by, check_stable_sort, coded, offsets }
import ./model { Row, number_rows, numbers, single_numbers, speeches, text }
import ./order { Order }
import ./sorted { Sorted }

// Checks a join and its preview against a plain stable sort, and returns the preview.
fn check(archive: Sorted<Row>, batch: Sorted<Row>) -> Joining<Int> {
  keys = archive.order.keys
  found = archive.joining(batch)
  after = check_stable_sort(archive.records + batch.records, keys, found.positions, found.codes)

  var alone = copy batch
  expect found.explanation.batch == alone.resort(archive.order)

  work = found.explanation.work
  expect work.held == archive.records.size and work.added == batch.records.size
  expect work.ties == model.count_ties(archive.records, batch.records, keys)
  if work.held == 0 or work.added == 0 {
    expect work == JoinWork { held: work.held, added: work.added }
  }

  var joined = copy archive
  done = joined.join(batch)
  expect joined.records == after and joined.codes == found.codes
  expect joined.order.keys == keys and done.explanation == found.explanation
  expect done.landings.map(at => found.positions[at] - work.held)
    == List.filled_by(work.added, position => position)

  // Without `is_shareable`, every answer and every count is the same.
  var unshared = Sorted(model.unshared(archive.records), archive.order)
  unshared_batch = Sorted(model.unshared(batch.records), batch.order)
  expect unshared.joining(unshared_batch) == found
  expect unshared.join(unshared_batch) == done
  expect unshared.records == model.unshared(after) and unshared.codes == found.codes
  found
}

fn landings(take archive: Sorted<Row>, batch: Sorted<Row>) -> List<Int> {
  archive.join(batch).landings
}

test "a batch in the archive's order is merged as it stands" {
  held = speeches([(1, "Adeyemi", 2), (1, "Brandt", 4), (2, "Adeyemi", 3), (2, "Brandt", 9)])
  added = speeches([(1, "Adeyemi", 7), (2, "Brandt", 1), (3, "Adeyemi", 1)])
  (archive, batch) = (coded(held, by([0, 1, 2])), coded(added, by([0, 1, 2])))
  found = check(archive, batch)
  expect landings(archive, batch) == [1, 4, 6]
  expect found.positions == [0, 4, 1, 2, 5, 3, 6]
  expect offsets(found.codes) == [some(0), 2, 1, 0, 1, 2, 0]

  // The search compares 1, 2 and 3 fields. Then the second newcomer has the same code as two of the
  // three records that it meets, and the last newcomer's code settles its one comparison.
  expect "{found.explanation}" == """
    The batch is brought into the archive's order.
    From (0, 1, 2) to (0, 1, 2):
    - The new order is a prefix of the old one, so nothing moves.
    Found 3 runs in 3 groups. Codes settled 0 of 0 merge comparisons. Made 0 field comparisons.
    Held 4 records and added 3, of which 0 tie with a record held.
    Codes settled 2 of 7 merge comparisons. Made 8 field comparisons.
    """
}

fn five_by_speaker() -> Sorted<Row> {
  added = [(1, "Adeyemi", 4), (1, "Brandt", 2), (1, "Chen", 4), (1, "Diaz", 1), (1, "Evans", 1)]
  coded(speeches(added), by([1]))
}

test "among ties, the records held come first, and newcomers keep the batch's order" {
  held = speeches([2, 4, 4, 9].map(date => (1, "Walpole"[..], date)))
  found = check(coded(held, by([2])), five_by_speaker())
  expect landings(coded(held, by([2])), five_by_speaker()) == [6, 3, 7, 0, 1]
  expect found.positions == [7, 8, 0, 5, 1, 2, 4, 6, 3]
  expect offsets(found.codes) == [some(0), none, 0, none, 0, none, none, none, 0]
  expect found.explanation.work.ties == 3
}

test "a batch in the opposite order is reversed with no comparison" {
  archive = coded(single_numbers([50, 30, 10]), [SortKey.descending(0)])
  batch = coded(single_numbers([20, 30, 60]), by([0]))
  found = check(archive, batch)
  expect landings(archive, batch) == [4, 3, 0]
  expect found.positions == [5, 0, 1, 4, 3, 2] and found.explanation.work.ties == 1
  expect "{found.explanation}".contains("Runs are reversed by (0 descending).")
  expect found.explanation.batch.work == Work { groups: 1, runs: 3 }
}

test "a batch by chamber and time is brought to newest first as it would be alone" {
  held = [45, 15].map(time => numbers([1, time]))
  added = number_rows([[1, 10], [1, 30], [1, 50], [2, 20], [2, 40]])
  (archive, batch) = (coded(held, [SortKey.descending(1)]), coded(added, by([0, 1])))
  found = check(archive, batch)
  expect landings(archive, batch) == [6, 3, 0, 4, 2] and found.explanation.work.ties == 0
  expect found.explanation.batch == batch.reordering(archive.order).explanation
  expect found.explanation.batch.work.field_comparisons <= 2
}

test "a join's codes name the word in which two values differ" {
  held =
    [model.Cell.blank, text("Walpole"), text("Walpoles, Ann")].map(cell => Row { cells: [cell] })
  added = [text("Walpoles"), :number(7)].map(cell => Row { cells: [cell] })
  found = check(coded(held, by([0])), coded(added, []))
  expect landings(coded(held, by([0])), coded(added, [])) == [3, 1]
  expect found.positions == [0, 4, 1, 3, 2] and found.explanation.work.ties == 0
  expect found.codes.map(code => code.word_offset()) == [some(0), 0, 0, 0, 1]
}

test "an empty batch changes nothing" {
  archive = five_by_speaker()
  found = check(archive, coded([], by([each(1, 2)])))
  expect found.positions == [0, 1, 2, 3, 4] and found.codes == archive.codes
  expect found.explanation.work == JoinWork { held: 5 }
}

test "an empty archive just sorts the batch" {
  found = check(coded([], by([2])), five_by_speaker())
  expect found.positions == [3, 4, 1, 0, 2] and found.explanation.work == JoinWork { added: 5 }
}

test "in the empty order, every newcomer ties and goes last" {
  found =
    check(coded(single_numbers([3, 1]), []), coded(single_numbers([2, 5]), by([0][..each(0, 1)])))
  expect found.positions == [0, 1, 2, 3] and found.explanation.work.ties == 2
}

// Both sides draw on the same few cells, so that they tie with each other.
fn random_sides(edit rng: random.Rng) -> (Sorted<Row>, Sorted<Row>) {
  var held = model.random_rows(edit rng, rng.below(2 << rng.below(6)), 4)
  var added = held.split_off(rng.below(held.size + 1))
  keys = model.random_keys(edit rng, 4)
  batch_keys = keys.first_items(rng.below(5)) + model.random_keys(edit rng, 4)
  (coded(model.sorted(held, keys), keys), coded(model.sorted(added, batch_keys), batch_keys))
}

test "any join agrees with the model" (seed: u32) {
  var rng = random.new(seed)
  for _ in 0..10 {
    (archive, batch) = random_sides(edit rng)
    _ = check(archive, batch)
  }
}

test "joins and re-sorts, one after another, match stable sorts" (seed: u32) {
  var rng = random.new(seed)
  var unused = model.random_rows(edit rng, 120, 4), rows = List<Row>(), archive = coded([], [])
  for _ in 0..12 {
    if rng.chance(0.3) {
      _ = archive.resort(Order.of(model.random_keys(edit rng, 4)))
    } else {
      added = unused.split_off(unused.size - rng.below(11))
      rows.extend(added)
      _ = archive.join(coded(added, []))
    }

    rows = model.sorted(rows, archive.order.keys)
    expect archive.records == rows and archive.codes == coded(rows, archive.order.keys).codes
  }
}

// The counts can't show which records were compared. So each held record keeps its code, and loses
// the cells that no newcomer has to be compared with. Reading one of those panics.
test "a held record is only read as far as some newcomer agrees with it" (seed: u32) {
  var rng = random.new(seed)
  keys = by([0, 1, 2, 3])
  var held = model.random_rows(edit rng, 60, 4)
  batch = coded(held.split_off(60 - rng.below(4)), [])
  archive = coded(model.sorted(held, keys), keys)

  var cut = archive.records.map(row => {
    needed = batch.records.map(newcomer => 1 + (model.first_difference(row, newcomer, keys) else 3))
    Row { cells: row.cells[..needed.max() else 0] }
  })

  sorted = batch.reordering(archive.order)
  expected = archive.joining(batch)
  expect preview(cut, archive.codes, batch.records, sorted, keys) == expected

  var codes = copy archive.codes
  expect run(edit cut, edit codes, batch.records, sorted, keys).explanation == expected.explanation
}

test "a small batch takes few field comparisons, whatever the archive is like" (seed: u32) {
  var rng = random.new(seed)
  choices = List.filled_by(1 + rng.below(5), _ => 1 + rng.below(1 << rng.below(11)))
  var cells = List.filled_by(1024 + 8, _ => choices.map(n => rng.below(n)))
  added = number_rows(cells.split_off(1024))
  archive = coded(number_rows(cells.sorted()), by(List.filled_by(choices.size, n => n)))

  // The search takes up to 11 comparisons, and each other newcomer compares a key at most once.
  expect archive.joining(coded(added, [])).explanation.work.field_comparisons
    <= (11 + 7) * choices.size
}

test "a batch that belongs at the end takes one comparison" {
  archive = coded(single_numbers([1, 2, 3, 4, 4]), by([0]))
  work = check(archive, coded(single_numbers([6, each(4, 5), 7]), [])).explanation.work
  expect work.merge_comparisons == 1 and work.field_comparisons == 1
}

test "a join may have as many keys as a code can name" {
  keys = by(List.filled_by(order.max_keys, field => field))
  rows = List.filled_by(4, n => numbers(List.filled(keys.size - 1, 0) + [n]))
  found = check(coded([rows[0], rows[2]], keys), coded(rows[1..], keys))
  expect found.positions == [0, 2, 1, 3, 4] and found.explanation.work.ties == 1
  expect offsets(found.codes) == [some(0), 65_534, 65_534, none, 65_534]
}
