// Sort orders: which fields decide, and in which direction.

// A code has 16 bits to say which key differs, and keeps one value for "none of them".
pub const max_keys = 65_535

pub type Direction = ascending | descending

// F is anything that names a field, such as a variant's case, a column number or a heading.
pub data SortKey<F: Key + Copy> { field: F, direction: Direction }

pub fn SortKey.ascending(take field: F) -> SortKey<F> { SortKey { field, direction: :ascending } }

pub fn SortKey.descending(take field: F) -> SortKey<F> { SortKey { field, direction: :descending } }

internal fn SortKey.turned(self) -> SortKey<F> {
  SortKey { ..self, direction: if @direction is :ascending { :descending } else { :ascending } }
}

internal fn SortKey.is_opposite(self, other: SortKey<F>) -> Bool {
  @field == other.field and @direction != other.direction
}

// The first key decides, and each later one breaks the ties that are left.
pub type Order<F: Key + Copy> { pub readonly keys: List<SortKey<F>> } where keys.size <= max_keys
  // No field appears twice.
  claim every i in 0..@keys.size {
    every j in 0..i { @keys[j].field != @keys[i].field }
  }

// A field that's named again can't break a tie, so only its first key is kept.
pub fn Order.of(keys: [SortKey<F>]) -> Order<F> {
  require keys.size <= max_keys
  claim result.keys == first_keys(keys)

  var kept = List<SortKey<F>>(), seen = Set<F>()
  for done, key in keys {
    invariant every other in keys {
      seen.has(other.field) == has_field(keys[..done], other.field)
    }

    if not seen.has(key.field) {
      seen.add(key.field)
      kept.push(key)
    }
  }

  Order { keys: kept }
}

pub spec fn first_keys<F: Key + Copy>(keys: [SortKey<F>]) -> [SortKey<F>] {
  last = keys.last() else return []
  earlier = keys[..keys.size - 1]
  if has_field(earlier, last.field) { first_keys(earlier) } else { first_keys(earlier) + [last] }
}

spec fn has_field<F: Key + Copy>(keys: [SortKey<F>], field: F) -> Bool {
  keys.any(key => key.field == field)
}

// An order in which every field ascends.
pub fn Order.by(fields: [F]) -> Order<F> {
  require fields.size <= max_keys
  claim result.keys == first_keys(fields.map(field => SortKey { field, direction: :ascending }))

  Order.of(fields.map(field => SortKey.ascending(field)))
}

// The same order, but with the keys from `start` to `end` in the opposite direction.
internal fn Order.turned(self, start: Int, end: Int) -> Order<F> {
  claim result.keys.size == @keys.size and every at, key in result.keys {
    key.field == @keys[at].field and (key.direction != @keys[at].direction) == (start <= at < end)
  }

  Order {
    keys: List.filled_by(@keys.size, at => if start <= at < end {
      @keys[at].turned()
    } else {
      @keys[at]
    }),
  }
}

// Lists keys for a reader, as in "session, date descending".
pub fn describe<F: Key + Copy + Shown>(keys: [SortKey<F>]) -> Text {
  keys
    .map(key => match key.direction {
      :ascending => "{key.field}"
      :descending => "{key.field} descending"
    })
    .join(", ")
}
