test "every count is written the same way" {
  work = Work {
    groups: 1000,
    runs: 2000,
    merge_comparisons: 4000,
    settled_by_codes: 3000,
    field_comparisons: 5000,
  }

  expect "{work}"
    == "Found 2,000 runs in 1,000 groups. Codes settled 3,000 of 4,000 merge comparisons. "
      + "Made 5,000 field comparisons."
}
