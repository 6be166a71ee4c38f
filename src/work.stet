// Counts of what a re-sort found and did.

pub data Work {
  groups: Int = 0,

  // Runs are counted as they were found. Two that happened to be in order count as one.
  runs: Int = 0,

  // How often a merge chose between two records, and how often it needed no field to do so.
  merge_comparisons: Int = 0,
  settled_by_codes: Int = 0,

  // How often a field of one record was compared with another's, for any purpose.
  field_comparisons: Int = 0,
}
