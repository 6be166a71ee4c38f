# Notes

## Open questions
None.

## Rules that must always hold
1. I get exactly what a stable sort by my new fields would give: no record is lost or repeated, and
   records that tie stay in the order that they had.
2. No record leaves its group, which is the records that agree on the leading fields common to both
   orders.
3. If I ask for a prefix of the order that I already have, nothing moves.
4. Every code says where its record first differs from the one before it, so I can re-sort a result
   again without coding it afresh.
5. If my records aren't in the order that I say they're in, I'm told, and don't get a wrong answer.
6. Merges skip most field comparisons, and the explanation tells me truthfully what was done.
7. A reversal, such as newest first after oldest first, compares nothing, and its explanation
   truthfully says so. README.md says which orders are reversals.
8. A join gives exactly a stable sort, by the archive's order, of its records followed by the batch's
   as they stood. Every code is right afterwards, and the preview agrees with the join.
9. In a join, the records that I already hold keep their order among themselves, and no two of them
   are compared.
10. In a withdrawal, just the records that I list leave, each is handed back once, and the rest keep
    their order among themselves. Rule 4 holds afterwards.
11. A withdrawal that's refused changes nothing.
12. A backward request, such as newest first across chambers, reuses the old order about as well as
    its twin does. README.md says which requests are backward, and what their twins are.

## Other rules
- "Stable" is relative to the order that the records are in now, so a tie remembers earlier re-sorts.
- A leading field is common to both orders, and an order is a prefix, only where the directions match
  too.
- A field that an order names twice keeps its first key, and `order.keys` and code offsets leave the
  repeat out.
- An order may list up to 65,535 keys, which is what a code can name. Listing more panics, even if
  some are repeats.
- A descending key reverses everything, so absent values come last. Ties still keep their old order.
- The first record has no predecessor, and its code has offset 0. In the empty order, every code is a
  tie.
- Codes can't be supplied from outside. Checking them would cost as much as making them.
- Codes can't skip a comparison that the old order says nothing about. Checking that records happen to
  be in order, or that two runs tie in every field, costs about what it does in a plain sort.
- Whether to rank a group is judged by the runs that the old order allows. So on records that only
  happen to be nearly in order, ranking needn't skip most comparisons, and may make more than a plain
  sort would.
- Apart from reversals, a large merged group may be slower than the standard sort. README.md says by
  how much, for the shapes that were measured.
- A request that turns only some of its merge keys isn't backward, and doesn't reuse backward runs.
  From (chamber, time), that's so of (time descending, speaker), since the speaker is a merge key too.
- Two runs that happen to be in order are counted and merged as one. So are two backward runs that
  happen to be backward together, unless the twin has them in different groups.
- The counts of comparisons are of the work that was done, so they depend on whether a group was
  ranked. If it was, merge comparisons are between its distinct values, and matching a value that was
  read from a record with a known one is a field comparison. No count depends on the number of cores.
- Other packages can't compare two plans or explanations with `==`, but can compare their texts.
- Work that touches no record may use several cores, even without `is_shareable`.
- A join's merge comparisons include those of its search for the first newcomer's place. Each held
  record that's passed after that is one more, so a small batch may make millions, nearly all settled
  by codes.
- A newcomer that ties with several held records counts as one tie. Two newcomers that tie with the
  same held record count as two.
- A withdrawal changes the code of a record that stays only if the record just before it leaves.
- A refusal holds the position itself, and not where it comes in my list. A position is "repeated" at
  its second appearance, so 1, 2, 2, 1 is refused for 2.
