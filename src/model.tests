// Records for the tests, and slow, plain versions of what the package does with them. These are
// written from SPEC.md, and use none of the package's comparing, coding or planning.
import random
import ./order { SortKey }
import ./record { Record, Value }

pub type Cell = blank | number(Int) | words(List<u8>)

// A field is named by its column's number.
pub data Row { cells: List<Cell> }

pub Row is Record {
  Field = Int
  is_shareable = true

  fn value(self, field: Int) -> Value {
    match @cells[field] {
      :blank => :absent
      :number(n) => :int(n)
      :words(bytes) => :text(bytes)
    }
  }
}

// A row that doesn't say `is_shareable`, so that all the work on it stays on one core.
pub data UnsharedRow { row: Row }

pub UnsharedRow is Record {
  Field = Int

  fn value(self, field: Int) -> Value { @row.value(field) }
}

pub fn unshared(rows: [Row]) -> List<UnsharedRow> { rows.map(row => UnsharedRow { row }) }

pub fn numbers(cells: [Int]) -> Row { Row { cells: cells.map(n => Cell.number(n)) } }

pub fn text(words: Str) -> Cell { :words(copy words.bytes) }

// The fields are the session, the speaker and the date.
pub fn speeches(cells: [(Int, Str, Int)]) -> List<Row> {
  cells.map(((session, speaker, date)) => Row {
    cells: [:number(session), text(speaker), :number(date)],
  })
}

pub fn number_rows(rows: [List<Int>]) -> List<Row> { rows.map(cells => numbers(cells)) }

pub fn single_numbers(cells: [Int]) -> List<Row> { cells.map(n => numbers([n])) }

fn is_less(a: Cell, b: Cell) -> Bool {
  match (a, b) {
    (_, :blank) => false
    (:blank, _) => true
    (:number(x), :number(y)) => x < y
    (:number(_), :words(_)) => true
    (:words(_), :number(_)) => false
    (:words(x), :words(y)) => x < y
  }
}

pub fn first_difference(a: Row, b: Row, keys: [SortKey<Int>]) -> Int? {
  keys.find_where(key => a.cells[key.field] != b.cells[key.field])
}

pub fn sorts_before(a: Row, b: Row, keys: [SortKey<Int>]) -> Bool {
  SortKey { field, direction } = keys[first_difference(a, b, keys) else return false]
  match direction {
    :ascending => is_less(a.cells[field], b.cells[field])
    :descending => is_less(b.cells[field], a.cells[field])
  }
}

// The rows' positions, in the order that a stable sort gives.
pub fn stable_order(rows: [Row], keys: [SortKey<Int>]) -> List<Int> {
  rows.sorted_indexes((a, b) => sorts_before(a, b, keys))
}

pub fn sorted(rows: [Row], keys: [SortKey<Int>]) -> List<Row> {
  stable_order(rows, keys).map(position => rows[position])
}

// How many of the added rows tie on every key with one that's held.
pub fn count_ties(held: [Row], added: [Row], keys: [SortKey<Int>]) -> Int {
  added.count(row => held.any(other => first_difference(other, row, keys) is none))
}

pub fn turned(key: SortKey<Int>) -> SortKey<Int> {
  SortKey { ..key, direction: if key.direction is :ascending { :descending } else { :ascending } }
}

// Every reversal of an order that names no field twice.
pub fn reversals(keys: [SortKey<Int>]) -> List<List<SortKey<Int>>> {
  var found = List<List<SortKey<Int>>>()
  for start in 0..keys.size {
    for end in start + 1..=keys.size {
      for size in end..=keys.size {
        found.push(keys[..start] + keys[start..end].map(turned) + keys[end..size])
      }
    }
  }

  found
}

// The new order with its merge keys turned back, or none if the request isn't backward.
pub fn twin(
  old_keys: [SortKey<Int>],
  new_keys: [SortKey<Int>],
  merge_keys: [SortKey<Int>],
) -> List<SortKey<Int>>? {
  if merge_keys.is_empty() or reversals(old_keys).any(keys => keys == new_keys) { return none }
  if not merge_keys.all(key => old_keys.has(turned(key))) { return none }
  new_keys.map(key => if merge_keys.has(key) { turned(key) } else { key })
}

// Cells that are easy to confuse: the ends of each kind, and texts that differ around a word's end.
fn awkward_cells() -> List<Cell> {
  ints = [Int.min_value(), -1, 0, 1, 8, 247, Int.max_value()]
  texts = ["", "a", "Walpol", "Walpole", "Walpole\0", "Walpole, H", "Walpole, R", "Walpoles", "é"]
  long = ["", "n", "nce", "nce Pitt the Elder", "nce Pitt the Younger"].map(
    end => "Walpole, R, the{end}"
  )
  [Cell.blank].list() + ints.map(n => Cell.number(n)) + texts.map(text) + long.map(end => text(end))
}

// Each column draws on a few cells, so that ties and runs are common.
pub fn random_rows(edit rng: random.Rng, count: Int, columns: Int) -> List<Row> {
  all = awkward_cells()
  pools = List.filled_by(columns, _ => rng.sample(all, 1 + rng.below(1 + rng.below(all.size))))
  List.filled_by(count, _ => Row { cells: pools.map(pool => pool[rng.below(pool.size)]) })
}

pub fn random_key(edit rng: random.Rng, columns: Int) -> SortKey<Int> {
  field = rng.below(columns)
  if rng.chance(0.2) { SortKey.descending(field) } else { SortKey.ascending(field) }
}

pub fn random_keys(edit rng: random.Rng, columns: Int) -> List<SortKey<Int>> {
  List.filled_by(rng.below(2 * columns), _ => random_key(edit rng, columns))
}
