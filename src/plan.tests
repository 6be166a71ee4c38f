import ./model { numbers }
import ./order { describe }

// Each letter is a field, and a capital one descends.
fn order_of(letters: Str) -> Order<Char> {
  Order.of(letters.char_list().map(letter => {
    field = letter.lower_ascii()
    if field == letter { SortKey.ascending(field) } else { SortKey.descending(field) }
  }))
}

// The group keys, the run keys, the merge keys and the kept keys.
fn parts(old_letters: Str, new_letters: Str) -> Text {
  plan = Plan(order_of(old_letters), order_of(new_letters))
  runs = if plan.run_keys() is some(keys) { describe(keys) } else { "?" }
  [describe(plan.group_keys()), runs, describe(plan.merge_keys()), describe(plan.kept_keys())].join(
    "|"
  )
}

test parts {
  "ab", "a"      => "a|||"
  "ab", "ab"     => "a, b|||"
  "ab", ""       => "|||"
  "", "a"        => "|?|a|"
  "a", "ab"      => "a|?|b|"
  "ab", "b"      => "|a|b|"
  "ab", "ba"     => "|a|b|a"
  "ab", "bc"     => "|?|b, c|"
  "abc", "ac"    => "a|b|c|"
  "abc", "acb"   => "a|b|c|b"
  "abc", "cba"   => "|a, b|c, b|a"
  "abcd", "acd"  => "a|b|c, d|"
  "abcd", "acbd" => "a|b|c|b, d"
  "abcd", "acdb" => "a|b|c, d|b"
  "ab", "Ab"     => "|a|a descending|b"
  "abc", "aB"    => "a|b|b descending|"
  "aBcd", "Abc"  => "|a, b descending|a descending, b|c"
  "aab", "AaB"   => "|a, b|a descending, b descending|"
  "abc", "Ac"    => "|a, b|a descending, c|"
  "aB", "Ba"     => "|a|b descending|a"
  "ab", "bA"     => "|a|b, a descending|"
}

// Every order of up to three of the fields 0, 1 and 2, in every mix of directions.
fn small_orders() -> List<Order<Int>> {
  var orders: List<Order<Int>> = [Order.by([])], at = 0
  while at < orders.size {
    keys = copy orders[at].keys
    for field in 0..3 {
      if keys.any(key => key.field == field) { continue }
      for direction in order.Direction.all {
        orders.push(Order.of(keys + [SortKey { field, direction }]))
      }
    }

    at += 1
  }

  orders
}

test "what a plan says holds for every pair of rows, in every pair of small orders" {
  orders = small_orders()
  expect orders.size == 79

  rows = List.filled_by(8, n => numbers([n & 1, (n >> 1) & 1, n >> 2]))
  for old_order in orders {
    sorted = model.sorted(rows, old_order.keys)
    for new_order in orders {
      plan = Plan(old_order, new_order)
      for at, a in sorted {
        for b in sorted[at..] { expect is_right_about(plan, a, b) }
      }
    }
  }
}

// `a` comes before `b` in the old order.
fn is_right_about(plan: Plan<Int>, a: model.Row, b: model.Row) -> Bool {
  old_keys = plan.old_order.keys
  new_keys = plan.new_order.keys
  old_offset = model.first_difference(a, b, old_keys) else old_keys.size
  new_offset = model.first_difference(a, b, new_keys) else new_keys.size
  is_in_order = not model.sorts_before(b, a, new_keys)
  if plan.run_keys() is some(keys) and not is_in_order {
    if model.first_difference(a, b, plan.group_keys() + keys) is none { return false }
  }

  match plan.steps[old_offset] {
    :new_group => is_in_order and new_offset < plan.merge_start
    :tie => is_in_order and new_offset >= plan.merge_end
    :in_order(key) => is_in_order and new_offset == key
    :unknown(key) => new_offset >= key >= plan.merge_start
  }
}

test "a plan says that runs are reversed just for a reversal, in every pair of small orders" {
  orders = small_orders()
  for old_order in orders {
    reversals = model.reversals(old_order.keys)
    for new_order in orders {
      plan = Plan(old_order, new_order)
      keys = describe(plan.merge_keys())
      is_reversal = reversals.has(new_order.keys)
      is_merge = not is_reversal and not old_order.keys.starts_with(new_order.keys)
      expect "{plan}".contains("Runs are reversed by ({keys}).") == is_reversal
      expect "{plan}".contains("Runs are merged by ({keys}).") == is_merge
    }
  }
}

test "a plan names backward runs just for a backward request, in every pair of small orders" {
  orders = small_orders()
  for old_order in orders {
    for new_order in orders {
      plan = Plan(old_order, new_order)
      twin = model.twin(old_order.keys, new_order.keys, plan.merge_keys())
      expect "{plan}".contains("backward run") == (twin is not none)
      expect plan.detour()?.twin.new_order.keys == twin
    }
  }
}

fn backward_runs(old_letters: Str, new_letters: Str) -> Text {
  describe(Plan(order_of(old_letters), order_of(new_letters)).backward_run_keys() else [])
}

test backward_runs {
  "ab", "B"      => "a"
  "aB", "ba"     => "a"
  "ab", "BA"     => "a"
  "abc", "C"     => "a, b"
  "abc", "aCb"   => "b"
  "abc", "AC"    => "a, b"
  "abcd", "BACD" => "a"
  "abcd", "aBD"  => "b, c"
}

test "a prefix is explained in one line" {
  expect "{Plan(order_of("ab"), order_of("a"))}" == """
    From (a, b) to (a):
    - The new order is a prefix of the old one, so nothing moves.
    """
}

test "a plan admits it when there's nothing to reuse" {
  expect "{Plan(order_of("a"), order_of("B"))}" == """
    From (a) to (b descending):
    - The orders start differently, so all of the records are one group.
    - The old order promises no sorted runs, so any that happen to be there are used.
    - Runs are merged by (b descending).
    - Ties keep their old order.
    """
}
