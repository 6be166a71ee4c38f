test "every count is written the same way" {
  work = Work {
    groups: 1000,
    runs: 2000,
    merge_comparisons: 4000,
    settled_by_codes: 3000,
    field_comparisons: 5000,
  }

  expect "{work}"
    == "Found 2,000 runs in 1,000 groups. Codes settled 3,000 of 4,000 merge comparisons. "
      + "Made 5,000 field comparisons."
}

test "so is every count of a join" {
  work = JoinWork {
    held: 1000,
    added: 2000,
    ties: 1500,
    merge_comparisons: 4000,
    settled_by_codes: 3000,
    field_comparisons: 5000,
  }

  expect "{work}" == """
    Held 1,000 records and added 2,000, of which 1,500 tie with a record held.
    Codes settled 3,000 of 4,000 merge comparisons. Made 5,000 field comparisons.
    """
  expect "{JoinWork { held: 1, added: 1, ties: 1 }}".starts_with(
    "Held 1 record and added 1, of which 1 ties with"
  )
}
