# Reviews

## 2027-01-08, at 639e7b5
**No bug found.** I tried these from a separate project that adds the package.

- 22,050 generated archives of up to 400,000 records, each through twelve re-sorts, joins and
  withdrawals, against a plain model of my own. Records, codes, previews, landings, ties, refusals and
  counts of groups and runs all agreed. Sizes were on both sides of 128, 1,024 and 131,072. Values had
  many ties, the extreme Ints, mixed kinds, and texts of zeros and 255s. The 50 largest had the same
  total of comparisons on one core as on four.
- On five million records, distinct or all tied: joining an archive to itself, emptying it from the end
  one record at a time, and lists of five million repeated or wild positions. 10,000 joins at the end,
  each withdrawn again, took under 20 ms.
- Real open files, records of no bytes and of 8 KB, orders of 65,535 keys, 8,000 texts that are each a
  prefix of the next, and numbers whose hashes collide.
- README.md's three examples print what it shows. Its limits on how much slower a merge is than the
  standard `sort_by` held, roughly, on eight shapes of five million numbers.
- Editing an archive's records, codes or order from outside doesn't compile.

### For the owner to decide
- **Should stale landings be refused?** They withdraw the wrong record, with no failure. Hold 2, 4 and
  9, and join 5, which lands at 2. Join 1, and then withdraw the first join's landings. That gives
  back 4, and leaves 1, 2, 5 and 9. It's what the ticket asks for, and README.md warns of it. But an
  office that acts on a repeated sitting only after the next delivery would remove other speeches.

### Noticed
- Another package can't compare two explanations or plans with `==`, though the package's own scripts
  can. Nothing promises it, and their texts can be compared.

## 2027-01-08, at 3c5d724
**No bug found,** but one of README.md's figures for speed is too low (see below). I looked where the
review above didn't, again from a separate project.

- All 633 orders of four fields, on eight archives of numbers or texts, beside the standard sort.
  Every position agreed, and no re-sort counted more field comparisons than that sort made.
- 2,340 re-sorts by eight keys whose values take 0 to 64 bits in all, to cross the point where ranks
  no longer fit in a number, and six re-sorts of 40 million records. All were stable and rightly coded.
- Re-sorts, joins and withdrawals from 16 parallel callers, on helper threads, and in a task past its
  deadline, and 16 parallel previews of one archive. About 80 jobs were stopped midway, by a limit or
  a panic in `value`. Later answers were unchanged, and memory didn't build up in 300 rounds.
- Shareable records that hold a Map, a borrow, a Frozen or a unique Box. Fields named by texts, bytes,
  tuples and cases with values. Values that borrow from a constant, or from the field's name.
- A native build, a `--dev` build and JavaScript, on 1,000 rounds of a re-sort, a join and a
  withdrawal, with numbers around 2^32, 2^53 and 2^63. Records, codes and explanations were the same.
- Peak memory of large re-sorts and withdrawals, which is roughly as README.md says.
- slow/caller-proofs.sh, which the gate doesn't run. It passes, in 74 s.
- Moving an archive's records out with `take`, rebuilding it with `..`, and a `value` that's random or
  belongs to a shared type. None of them compiles.

### For the owner to decide
- **Should README.md's "up to three times as long as the standard sort" be raised, or this case be
  made quicker?** Take five million records, of which record n has chamber n % 2 and time n. Hold them
  in order of (chamber, time), and ask for (time descending). `reordering` takes about 380 ms, and
  `sort_by` of the positions, as the benchmark does it, takes 60. That's six times, and it's nearer
  seven with only 400 records in the second chamber. These records are neither in the new order nor
  exactly backward, which are README.md's exceptions, and NOTES.md takes its limit from that figure.
  I don't count it as a bug, since the answer is right, it takes under half a second, and you've
  accepted the speed of a large merged group. But you've also called newest first an everyday request.

### Noticed
- The tests take "skips most field comparisons" to mean fewer than half of the standard sort's, and
  try it on numbers. 48 of my 5,064 re-sorts made more than half, all on texts. For example, 20,000
  records with four 30-byte texts that start alike (drawn from 5, 100, 300 and a million values) went
  from (a, b, c, d) to (b, a, c, d), all descending. That made 101,594 against the sort's 144,115,
  where the same values as numbers made 61,188. Codes still settled 86% of the merge comparisons.
