// What a re-sort or a join set out to do, and what it found and did.

import ./plan { Plan }

pub data Explanation<F: Key + Copy> { plan: Plan<F>, work: Work }

pub Explanation<F: Key + Copy + Shown> is Shown {
  fn text(self) -> Text { "{@plan}\n{@work}" }
}

pub data Work {
  groups: Int = 0,

  // Runs are counted as they were found. Two that happened to be in order count as one.
  runs: Int = 0,

  // How often a merge chose between two records, and how often it needed no field to do so. In a
  // group that's ranked, only one record with each value goes into a merge.
  merge_comparisons: Int = 0,
  settled_by_codes: Int = 0,

  // How often a field of one record was compared with another's, for any purpose.
  field_comparisons: Int = 0,
}

pub spec fn Work.has_no_comparisons(self) -> Bool {
  @merge_comparisons == 0 and @settled_by_codes == 0 and @field_comparisons == 0
}

pub Work is Shown {
  fn text(self) -> Text {
    found = "{@runs.with_noun("run", "runs")} in {@groups.with_noun("group", "groups")}"
    "Found {found}. {describe_comparisons(@merge_comparisons, @settled_by_codes, @field_comparisons)}"
  }
}

fn describe_comparisons(merges: Int, settled: Int, fields: Int) -> Text {
  merged = merges.with_noun("merge comparison", "merge comparisons")
  compared = fields.with_noun("field comparison", "field comparisons")
  "Codes settled {settled.with_commas()} of {merged}. Made {compared}."
}

internal fn Work.plus(self, other: Work) -> Work {
  Work {
    groups: @groups + other.groups,
    runs: @runs + other.runs,
    merge_comparisons: @merge_comparisons + other.merge_comparisons,
    settled_by_codes: @settled_by_codes + other.settled_by_codes,
    field_comparisons: @field_comparisons + other.field_comparisons,
  }
}

// `batch` is what re-sorting the batch alone would explain, and `work` is the rest.
pub data JoinExplanation<F: Key + Copy> { batch: Explanation<F>, work: JoinWork }

pub JoinExplanation<F: Key + Copy + Shown> is Shown {
  fn text(self) -> Text {
    "The batch is brought into the archive's order.\n{@batch}\n{@work}"
  }
}

pub data JoinWork {
  held: Int = 0,
  added: Int = 0,

  // How many newcomers tie on every key with a record that was already held.
  ties: Int = 0,

  // How often the join chose between a held record and a newcomer, and how often it needed no field
  // to do so.
  merge_comparisons: Int = 0,
  settled_by_codes: Int = 0,

  // How often a field of a held record was compared with a newcomer's.
  field_comparisons: Int = 0,
}

pub spec fn JoinWork.has_no_comparisons(self) -> Bool {
  @merge_comparisons == 0 and @settled_by_codes == 0 and @field_comparisons == 0
}

pub JoinWork is Shown {
  fn text(self) -> Text {
    joined = "Held {@held.with_noun("record", "records")} and added {@added.with_commas()}"
    tied = "{@ties.with_noun("ties", "tie")} with a record held"
    compared = describe_comparisons(@merge_comparisons, @settled_by_codes, @field_comparisons)
    "{joined}, of which {tied}.\n{compared}"
  }
}

internal inline fn JoinWork.count_comparison(edit self, fields_compared: Int) {
  @merge_comparisons += 1
  @settled_by_codes += Int(fields_compared == 0)
  @field_comparisons += fields_compared
}
