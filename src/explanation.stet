// What a re-sort set out to do, and what it found and did.

import ./plan { Plan }

pub data Explanation<F: Key + Copy> { plan: Plan<F>, work: Work }

pub Explanation<F: Key + Copy + Shown> is Shown {
  fn text(self) -> Text { "{@plan}\n{@work}" }
}

pub data Work {
  groups: Int = 0,

  // Runs are counted as they were found. Two that happened to be in order count as one.
  runs: Int = 0,

  // How often a merge chose between two records, and how often it needed no field to do so. In a
  // group that's ranked, only one record with each value goes into a merge.
  merge_comparisons: Int = 0,
  settled_by_codes: Int = 0,

  // How often a field of one record was compared with another's, for any purpose.
  field_comparisons: Int = 0,
}

pub spec fn Work.has_no_comparisons(self) -> Bool {
  @merge_comparisons == 0 and @settled_by_codes == 0 and @field_comparisons == 0
}

pub Work is Shown {
  fn text(self) -> Text {
    found = "{@runs.with_noun("run", "runs")} in {@groups.with_noun("group", "groups")}"
    merged = @merge_comparisons.with_noun("merge comparison", "merge comparisons")
    compared = @field_comparisons.with_noun("field comparison", "field comparisons")
    "Found {found}. Codes settled {@settled_by_codes.with_commas()} of {merged}. Made {compared}."
  }
}

internal fn Work.plus(self, other: Work) -> Work {
  Work {
    groups: @groups + other.groups,
    runs: @runs + other.runs,
    merge_comparisons: @merge_comparisons + other.merge_comparisons,
    settled_by_codes: @settled_by_codes + other.settled_by_codes,
    field_comparisons: @field_comparisons + other.field_comparisons,
  }
}
