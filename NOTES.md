# Notes

## Rules that must always hold
1. I get exactly what a stable sort would give: no record is lost or repeated, and records that tie
   stay in the order that they had. A re-sort sorts my records by my new fields. A join sorts the
   archive's records, followed by the batch's as they stood, by the archive's order. A preview of
   either agrees with it.
2. In a re-sort, no record leaves its group, which is the records that agree on the leading fields
   common to both orders.
3. If I ask for a prefix of the order that I already have, nothing moves.
4. Every code says where its record first differs from the one before it, after any re-sort, join or
   withdrawal. So I never have to code a result afresh.
5. If my records aren't in the order that I say they're in, I'm told, and don't get a wrong answer.
6. The old order is reused. A merge skips most field comparisons, a reversal compares nothing, and a
   backward request does about as well as its twin. README.md says which requests those are.
7. The explanation tells me truthfully what was done.
8. In a join, the records that I already hold keep their order among themselves, and no two of them
   are compared.
9. In a withdrawal, just the records that I list leave, each is handed back once, and the rest keep
   their order among themselves. One that's refused changes nothing.

## Other rules
Orders
- "Stable" is relative to the order that the records are in now, so a tie remembers earlier re-sorts.
- A leading field is common to both orders, and an order is a prefix, only where the directions match
  too.
- Where an order names a field twice, `order.keys` and code offsets leave the repeat out.
- An order may list up to 65,535 keys, which is what a code can name. Listing more panics, even if
  some are repeats.
- A descending key reverses everything, so absent values come last. Ties still keep their old order.

Codes
- The first record has no predecessor, and its code has offset 0. In the empty order, every code is a
  tie.
- A field is cut into *words*, each a u64 that sorts as its piece of the field does. A code's
  `word_offset()` is the number of the first word that differs, and its `value()` is that word.
- A number's word is the number plus 2^63, and an absent value's is 0. A text has a word for every seven
  bytes, whose last byte says how many of them there are, or is 8 if more follow. So "Walpole" and
  "Walpoles" differ in word 0. A descending key's words are inverted.
- Codes can't be supplied from outside. Checking them would cost as much as making them.
- Codes can't skip a comparison that the old order says nothing about. Checking that records happen to
  be in order, or that two runs tie in every field, costs about what it does in a plain sort.

The work, and its explanation
- Whether to rank a group is judged by the runs that the old order allows. So on records that only
  happen to be nearly in order, ranking needn't skip most comparisons, and may make more than a plain
  sort would.
- Work that touches no record may use several cores, even without `is_shareable`.
- Two runs that happen to be in order are counted and merged as one. So are two backward runs that
  happen to be backward together, unless the twin has them in different groups.
- The counts of comparisons are of the work that was done, so they depend on whether a group was
  ranked. If it was, merge comparisons are between its distinct values, and matching a value that was
  read from a record with a known one is a field comparison. No count depends on the number of cores.
- A backward request's plan says which records are a backward run, but its `run_keys()` are those of the
  runs that are already in the new order.
- In a ranked group of over 131,072 records, a backward request may make up to 255 more or fewer field
  comparisons than its twin, for each merge key.
- A reversal may read a field to make a fresh code, which isn't a comparison.
- Other packages can't compare two plans or explanations with `==`, but can compare their texts.

Joins and withdrawals
- A join's merge comparisons include those of its search for the first newcomer's place. Each held
  record that's passed after that is one more, so a small batch may make millions, nearly all settled
  by codes.
- A newcomer that ties with several held records counts as one tie. Two newcomers that tie with the
  same held record count as two.
- A withdrawal reads no field, and copies no record.
- A refusal holds the position itself, and not where it comes in my list. A position is "repeated" at
  its second appearance, so 1, 2, 2, 1 is refused for 2.
