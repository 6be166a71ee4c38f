# Reviews

## 2027-01-08, at 639e7b5
**No bug found.** I tried these from a separate project that adds the package.

- 22,050 generated archives of up to 400,000 records, each through twelve re-sorts, joins and
  withdrawals, against a plain model of my own. Records, codes, previews, landings, ties, refusals and
  counts of groups and runs all agreed. Sizes were on both sides of 128, 1,024 and 131,072. Values had
  many ties, the extreme Ints, mixed kinds, and texts of zeros and 255s. The 50 largest had the same
  total of comparisons on one core as on four.
- On five million records, distinct or all tied: joining an archive to itself, emptying it from the end
  one record at a time, and lists of five million repeated or wild positions. 10,000 joins at the end,
  each withdrawn again, took under 20 ms.
- Real open files, records of no bytes and of 8 KB, orders of 65,535 keys, 8,000 texts that are each a
  prefix of the next, and numbers whose hashes collide.
- README.md's three examples print what it shows. Its limits on how much slower a merge is than the
  standard `sort_by` held, roughly, on eight shapes of five million numbers.
- Editing an archive's records, codes or order from outside doesn't compile.

### For the owner to decide
- **Should stale landings be refused?** They withdraw the wrong record, with no failure. Hold 2, 4 and
  9, and join 5, which lands at 2. Join 1, and then withdraw the first join's landings. That gives
  back 4, and leaves 1, 2, 5 and 9. It's what the ticket asks for, and README.md warns of it. But an
  office that acts on a repeated sitting only after the next delivery would remove other speeches.

### Noticed
- Another package can't compare two explanations or plans with `==`, though the package's own scripts
  can. Nothing promises it, and their texts can be compared.
