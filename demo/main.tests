import system { FakeLog, FakeStdout }

test "the demo explains its plan, lists the speeches day by day, joins two and withdraws one" {
  var stdout = FakeStdout.new()
  code = with Console = edit stdout, Log = FakeLog.new() { main() }
  expect code == 0
  expect stdout.out.utf8_lossy() == """
    From (session, speaker, date) to (session, date, speaker):
    - Records with the same (session) are a group, which is handled separately.
    - In a group, records with the same (speaker) are already a sorted run.
    - Runs are merged by (date).
    - Ties keep their old order, which already sorts them by (speaker).
    Found 4 runs in 2 groups. Codes settled 3 of 3 merge comparisons. Made 3 field comparisons.

    Session 1, 2026-03-02
      Adeyemi: Ferries
      Brandt: Ferries
      Brandt: Bridges
    Session 1, 2026-03-04
      Costa: Budget
    Session 1, 2026-03-09
      Adeyemi: Schools
    Session 2, 2026-10-12
      Costa: Housing
    Session 2, 2026-10-14
      Adeyemi: Housing

    Held 7 records and added 2, of which 1 ties with a record held.
    Codes settled 2 of 7 merge comparisons. Made 8 field comparisons.
    They landed at [8, 4].
    Withdrew Costa: Budget, leaving 8.

    """
}
