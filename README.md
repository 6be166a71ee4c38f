# reorder
Re-sorts records from one multi-field order to another, reusing the groups and runs that the old
order left behind. The result is what a stable sort by the new fields would give. Each record has an
*offset-value code*, which says where it first differs from the record before it, so most
comparisons never read a record. New records can be *joined* to sorted ones, reusing the order and
codes of both, and any records can be *withdrawn*.

Add it to your project with `stet add PATH/TO/THIS/FOLDER office/reorder`.

```stet
import office/reorder { Order, Record, Sorted, Value }

type Field = session | speaker | date
data Speech { session: Int, speaker: Text, date: Int }

Speech is Record {
  Field = Field
  is_shareable = true

  fn value(self, field: Field) -> Value {
    match field {
      :session => :int(@session)
      :speaker => :text(@speaker)
      :date => :int(@date)
    }
  }
}

fn main() {
  speeches: List<Speech> = [
    Speech { session: 1, speaker: "Adeyemi", date: 20260302 },
    Speech { session: 1, speaker: "Adeyemi", date: 20260309 },
    Speech { session: 1, speaker: "Brandt", date: 20260304 },
  ]

  var archive = Sorted(speeches, Order<Field>.by([:session, :speaker, :date]))
  explanation = archive.resort(Order.by([:session, :date, :speaker]))
  Console.print("{explanation}")
  for speech in archive.records { Console.print("{speech.date} {speech.speaker}") }
}
```
```text
From (session, speaker, date) to (session, date, speaker):
- Records with the same (session) are a group, which is handled separately.
- In a group, records with the same (speaker) are already a sorted run.
- Runs are merged by (date).
- Ties keep their old order, which already sorts them by (speaker).
Found 2 runs in 1 group. Codes settled 2 of 2 merge comparisons. Made 1 field comparison.
20260302 Adeyemi
20260304 Brandt
20260309 Adeyemi
```
demo/main.stet goes on to use the fresh codes for headings, joins a batch and withdraws a speech.
Build it with `stet build demo/main.stet -o tmp/demo`, and run `tmp/demo`.

## Calls
| Call | What it does |
|-|-|
| `Order.by(fields)` | An order in which every field ascends. A field's name can be a variant's case, a number or a Text. |
| `Order.of(keys)` | An order made of `SortKey.ascending(field)` and `SortKey.descending(field)`. |
| `Sorted(records, order)` | Codes the records, or fails with `OutOfOrder { position }`. You can read its `records`, `codes` and `order`. **It doesn't give back records that it refuses,** so ones that can't be copied, such as open files, are lost. For records that may be unsorted, give the empty order, which never loses any, and then `resort`. |
| `sorted.resort(order)` | Moves the records into the new order, gives them fresh codes, and returns an `Explanation`. |
| `sorted.reordering(order)` | Moves nothing, and returns `positions`, `codes` and an `explanation`. The i-th record of the new order is `sorted.records[positions[i]]`. |
| `sorted.join(batch)` | Uses up another `Sorted`, in any order, and moves its records into this one. Returns `landings`, each newcomer's position as the batch stood, and an `explanation`. |
| `sorted.joining(batch)` | Changes neither, and returns `positions`, `codes` and the same `explanation`. Positions number the archive's records from 0, and the batch's after them. |
| `sorted.withdraw(positions)` | Takes out the records at those positions, and returns them as you listed them. Or it fails with a `BadPosition`, and changes nothing. |
| `sorted.into_records()` | Gives the records back. |
| `Plan(old_order, new_order)` | The plan alone. Print it, or ask for its `group_keys()`, `run_keys()`, `merge_keys()` and `kept_keys()`. An `Explanation` has a `plan`, and counts in `work`. |
| `code.offset()` | The position in `order.keys` of the first key that differs from the record before, or none for a tie. `word_offset()` says which word of that field differs, and `value()` is that word. |

A field's value is `:absent`, `:int(n)` or `:text(bytes)`, and they ascend in that order. Text is
compared byte by byte, so for alphabetical order in a language, store a collation key and return that.

A *word* is a u64 that sorts as its piece of the field does, so read the field itself from the record.
A number's word is the number plus 2^63, and an absent value's is 0. A text has a word for every seven
bytes, whose last byte says how many of them there are, or is 8 if more follow. So "Walpole" and
"Walpoles" differ in word 0. A descending key's words are inverted.

`is_shareable = true` lets every core read and move your records, and changes no answer. Leave it out
if a record holds an open file or a connection, which can't be shared.

## Reversals
A new order is a *reversal* if, after the leading keys common to both orders (perhaps none), it has
the old order's next one or more fields, each in the opposite direction, and then none, some or all of
the old keys that follow, unchanged and with no gap. From (session, date, speaker), both (session,
date descending, speaker) and (session descending, date descending) are reversals, but (session
descending, date, speaker descending) isn't.

The old order settles all of a reversal, so it makes no comparison of either kind, and its time grows
in step with the input (src/reversal.stet). Records that tie on the reversed keys keep their old
order. Its plan says "Runs are reversed by (date descending).", and those are its `merge_keys()`. A
field is only read to make a fresh code, which isn't a comparison.

## Backward requests
A request is *backward* if it isn't a reversal, and it has merge keys, each of which is a field that
the old order has in the opposite direction. Its *twin* is the same order with those keys turned back.
From (chamber, time), the request (time descending, chamber) is backward, and its twin is (time,
chamber).

Each group is sorted as it would be for the twin, and the result is reversed (src/backward.stet).
Records that tie keep their old order. So a backward request makes the comparisons that its twin does,
and takes about one reversal longer, in a preview, a re-sort or a join. Where a group is ranked (see
Speed) by the same keys as for the twin, only its distinct values are reversed. If such a group has
over 131,072 records, it may make up to 255 more or fewer field comparisons for each merge key.

Its explanation counts its own groups, and its twin's runs. So a stretch that the old order leaves
backward is one run, and the plan says so: "Those with the same (chamber) are a backward run, and count
as one." Its `run_keys()` are still those of the runs that are already in the new order.

## Joins
A join gives a stable sort, by the archive's order, of its own records followed by the batch's. So
among ties, the records already held come first, and newcomers keep the batch's order. It refuses
nothing. To go on from the example above:

```stet
sitting: List<Speech> = [
  Speech { session: 1, speaker: "Costa", date: 20260311 },
  Speech { session: 1, speaker: "Brandt", date: 20260304 },
]

joined = archive.join(Sorted(sitting, Order<Field>.by([])))  // Any records are in the empty order.
Console.print("{joined.explanation}\nThey landed at {joined.landings}.")
```
```text
The batch is brought into the archive's order.
From () to (session, date, speaker):
- The orders start differently, so all of the records are one group.
- The old order promises no sorted runs, so any that happen to be there are used.
- Runs are merged by (session, date, speaker).
- Ties keep their old order.
Found 2 runs in 1 group. Codes settled 0 of 1 merge comparison. Made 3 field comparisons.
Held 3 records and added 2, of which 1 ties with a record held.
Codes settled 1 of 3 merge comparisons. Made 5 field comparisons.
They landed at [4, 2].
```
The explanation's `batch` is what re-sorting the batch alone would explain. Its `work` has `held`,
`added` and `ties`, and the join's own `merge_comparisons`, `settled_by_codes` and
`field_comparisons`. A newcomer counts in `ties` if it ties on every key with a record already held,
which is how to notice a sitting that was delivered twice.

The first newcomer's place is found by a binary search that tries the end first, and the others' by
merging codes from there (src/slots.stet). Only the records after that place are moved
(src/interleave.stet). So a join's time follows the size of the batch, and the number of held records
after its first newcomer. A preview lists every record, so its time follows both sizes.

Build bench/joins.stet as under Speed, and run it. It ends with five million speeches, and starts with
each batch in the archive's order. "Afresh" is appending the batch and re-sorting from the empty order.
These are rough figures for four cores, from a shared server. On one, a join takes about a fifth longer.

| Batch | Order | Join | Preview | Afresh | Field comparisons, join and afresh |
|-|-|-:|-:|-:|-:|
| The latest 400 | speaker, time | 55 ms | 110 ms | 520 ms | 399 and 15 million |
| The latest 400 | time | 0.1 ms | 10 ms | 120 to 220 ms | 1 and 5 million |
| 400 from any time | time | 55 ms | 35 ms | 300 to 460 ms | 24 and 5 million |
| A random half | speaker, time | 260 ms | 95 ms | 610 ms | 880 and 15 million |
| A random half | time | 180 to 330 ms | 95 ms | 340 ms | 23 and 5 million |

Most of that is moving records, on one core, and getting new memory from the system. So a join gains
least, about 1.3 to 1.8 times, where the two sides are alike in size and the order is one number.
10,000 joins of ten records, each at the end of five million, take 10 to 20 ms in all.

Beside the archive's growth and the batch's re-sort, a join needs up to 50 bytes for each newcomer, and
room for at most one more record for each.

## Withdrawals
A withdrawal takes a list of positions, in any order, which all count from 0 in the archive as it
stands before the call. The other records close up, and keep their order. It copies no record. To take
out the sitting that was joined above:

```stet
withdrawn = archive.withdraw(joined.landings) catch bad {
  Console.print("Nothing was withdrawn, since {bad}.")
  return
}

for speech in withdrawn { Console.print("Withdrew {speech.date} {speech.speaker}") }
```
```text
Withdrew 20260311 Costa
Withdrew 20260304 Brandt
```
**Landings only hold until the archive next changes.** After another join, re-sort or withdrawal, the
same positions may name other records.

A list is refused for its first bad position. The `BadPosition` is `:out_of_range(position)` for one
that's negative or past the last record, or `:repeated(position)` for one that's already in the list.

The list is sorted, and only the records after the earliest one withdrawn are moved (src/extract.stet).
Their codes are mended from those of the records that left, so no field is read (src/withdrawal.stet).
So the time follows the length of the list, and the number of those records. A withdrawal needs about
50 bytes for each position, beside the records that it returns.

Build bench/withdrawals.stet as under Speed, and run it. It starts with five million speeches, by
speaker and date. "Afresh" is at its quickest here: it drops the records in place with `retain`, hands
none back, and codes the rest on four cores. These are rough figures from a shared server.

| List | Withdrawal | Afresh |
|-|-:|-:|
| The last 400 | under 0.1 ms | 40 to 100 ms |
| 400 from anywhere | 35 to 60 ms | 45 to 90 ms |
| 50,000 from anywhere | 60 to 105 ms | 60 to 110 ms |
| A random half, shuffled | 530 to 850 ms | 130 to 205 ms |

With a short list, the time goes to moving the later records, on one core. With a very long one, it
goes to sorting the list and handing its records back in order. 10,000 withdrawals of the last ten
records, from five million, take a few milliseconds in all.

## Speed
Other re-sorts merge. Where a group's merge keys repeat a lot, as dates and speakers do, only the first
appearance of each value is merged. That ranks the values, and the records follow them by counting
(src/ranked.stet). In other groups, the records themselves are merged (src/merger.stet). So are those
of a group with so few runs that looking up its values would take more than half of a plain merge's
comparisons.

Build the benchmark with `stet build bench/main.stet -o tmp/bench`, and run `tmp/bench 5000000`. It
starts from speeches in (session, speaker, date) order, and times `reordering` beside the standard
library's stable sort of their positions. These are rough figures from a shared server.

| New order | Four cores | One core | Standard sort | Field comparisons |
|-|-:|-:|-:|-:|
| session, date, speaker | 15 ms | 60 ms | 700 ms | 79,993 |
| speaker, session, date | 14 ms | 40 ms | 700 ms | 64,412 |
| date, speaker | 30 ms | 90 ms | 670 ms | 150,667 |
| words, speaker | 40 ms | 125 ms | 2,300 ms | 5,064,405 |
| session, speaker, date descending | 15 ms | 50 ms | 880 ms | 0 |
| session descending, speaker, date | 6 ms | 15 ms | 240 ms | 0 |

On four cores, coding the records takes 16 ms, which is paid once. A `resort` to the first of those
orders takes about 22 ms with the records moved, and about 33 ms back.

The last two rows are reversals. Turning five million distinct times to newest first takes about 10 ms
on four cores and 25 ms on one, where the standard sort takes 11. A `resort` takes 35 to 60 ms, since
one core moves a group's records.

A group that's neither reversed nor ranked is merged on one core. If it's large, and its fields are as
cheap to compare as numbers are, that's slower than the standard sort, by a factor that depends on the
records. bench/merges.stet times previews of these shapes, each of five million speeches whose times
are numbers that seldom repeat. They're rough figures for four cores, from a shared server, and aren't
limits for other shapes.

| Old order | The records | To (time) | To (time descending) |
|-|-|-:|-:|
| chamber, time | Two chambers take turns, or the second has just 400 | 1.5 times | 1.5 times |
| speaker, time | 650 speakers take turns | 2 times | 2 times |
| empty | The times are random | 2 to 3 times | 2 to 3 times |
| empty | They rise, but 1 in 100 is random | 2 to 3 times | 2 to 3 times |
| empty | They rise, but each pair is swapped | 5 to 6 times | 2 to 3 times |
| empty | They rise, but the last is 17 | 1.5 times | 5 to 6 times |
| empty | They rise | 8 to 12 times | 25 to 40 times |

So with runs to reuse, or on random records, expect up to three times. **Records that only happen to
be nearly in the new order, or nearly backward, can take about six times,** and far more if they're
exactly so. The standard sort is at its quickest on those, and the old order says nothing of them.

Codes take 16 bytes a record, and the result of `reordering` takes 24. Each group that's being worked
on needs about 5 to 60 bytes a record if it's ranked (the most where runs are short), up to 75 if it's
merged, or at most a few megabytes a core if it's reversed. A backward request may need 24 more a
record, for its twin's order, and `resort` needs 32 more to move the group.

Two more benchmarks are built in the same way. bench/office.stet codes five million speeches, moves
them ten times and asks for five other orders. That takes 0.4 s on four cores, or 1.2 s without
`is_shareable`. It peaks at 860 MB, of which the records and their codes are 715. bench/shapes.stet
times tiny and unusual inputs.

## What's proved, and what's tested
These are proved of every archive:
- `Sorted` refuses records just when they're out of order, and names the first one that is.
- Every record has a code, and the code is right. It names the first key and word in which the record
  differs from the one before it, and holds that word. That's true after any number of re-sorts, joins
  and withdrawals, and of the codes from `reordering` and `joining`.
- An order has the keys that you listed. If you name a field twice, it keeps just the first of those
  keys.
- A join or a withdrawal never changes which keys the archive is sorted by.

These are proved of re-sorts, backward ones included, however the work is divided and whether a group
is merged, ranked or reversed:
- `resort` gives exactly what a stable sort by the new order would, and `reordering` gives that
  sort's positions.
- `resort` never loses, repeats or changes a record, and `reordering` gives each position once.
- No record leaves its group.
- Asking for a prefix of the existing order moves nothing, and its `positions` are 0, 1, 2 and so on.
- An explanation's plan is for the two orders that were given. It groups by all of the leading keys
  that they have in common, and has keys to merge by unless the new order is a prefix of the old one.
- Records of a group that agree on the plan's `run_keys()` are already in the new order. So are those
  that agree on its `merge_keys()`. Those that it calls a backward run are already in the twin's order.
- A reversal's explanation counts no comparisons, from `resort` or from `reordering`.

These are proved of joins:
- `join` gives exactly a stable sort of the archive's records followed by the batch's, and `joining`
  gives that sort's positions. There's only one such order, so the two agree.
- `join` never loses, repeats or changes a record. The records that were held keep their order among
  themselves.
- When `join` returns, each newcomer is where `landings` says.
- The explanation's `held`, `added` and `ties` are right. If either side is empty, its `work` counts no
  comparisons.
- The explanation's `batch` has the plan from the batch's order to the archive's, and counts no
  comparisons if that's a reversal.

These are proved of withdrawals:
- `withdraw` returns just the records at the listed positions, in the list's order. All of the others
  stay, in the order that they had. No record is lost, repeated or changed.
- It refuses a list just when a position is out of range or repeated. It names the first such position,
  and says which of the two it is.
- A refusal changes nothing, and nor does an empty list.

The claims about records are in src/sorted.stet. Their terms are defined in src/rules.stet, by
`Value.is_less` in src/record.stet, by `code_between` and `is_coded` in src/code.stet, by
`BadPosition.is_first_in` in src/withdrawal.stet, and for words, at the top of src/proofs/record.stet.
Those about plans are in src/plan.stet. The reasoning is in src/proofs/.

`stet prove` checks them for a type of which it only knows that it's a `Record`, shareable or not, as
well as for the demo's and the benchmarks' types. If your own claims rely on these, your `stet prove`
proves them again for your type, which can take a few minutes the first time. A caller that claims
nothing has nothing to prove. slow/caller-proofs.sh tries both kinds of caller. The gate doesn't run
it, so run it from this folder after you change a proof.

Where the proofs stop:
- They're about calls that give an answer or a refusal. That a call ends and doesn't panic is only
  tested. Indexes and arithmetic that the compiler can't prove safe are checked at run time.
- One fact that they rest on is checked each time a ranked group is unpacked, and isn't proved: that
  its records fill the room that was counted for them. A miscount would panic (src/packing.stet).
- They assume that your `value` returns, that the standard library keeps its claims, and that work on
  several cores has the result that it would on one. A script compares one core and four with a plain
  sort, on a million speeches, and with sorting afresh, on joins of 400,000.
- That the calls accept records that can't be copied or shared, or that borrow their text, is only
  tested (reorder.tests).

Apart from the facts above, a re-sort's explanation is only tested:
- Its counts of groups and runs are compared with a plain model, on generated records and orders,
  with and without `is_shareable`.
- Its counts of comparisons are checked on examples that were worked by hand, for merged groups,
  ranked ones, and those where ranking is given up.
- That a reversal makes no comparison without counting it is tested on one and two keys of numbers, by
  making the records that it has no need to read unreadable. Its time is only measured.
- That a backward request makes its twin's comparisons is tested by those counts, on generated
  records and orders. test/large-backward.stet tries five million speeches, and fails if newest first
  across two chambers takes over three times as long as the standard sort. Other times are only
  measured.
- That merges skip most field comparisons is tested by those counts, against the standard sort's, on
  generated numbers in up to 512 runs with up to nine merge keys. NOTES.md has the exceptions.
- That a plan finds the runs and kept keys that there are to find is tested on examples, and so is its
  wording. Whether it says "reversed" or "merged", and whether it names backward runs, is tested on
  every pair of orders of three fields.

These are only tested of joins (src/join.tests and test/large-joins.stet):
- That no two held records are compared. Each comparison in src/slots.stet takes one record from each
  side, and a test makes a held record's fields unreadable past where any newcomer agrees with it.
- That `join` and `joining` count the same comparisons, with and without `is_shareable`, and that
  `batch` is all that re-sorting the batch alone would explain. Those are tested on generated records
  and orders.
- The counts of comparisons themselves, and the wording, on examples that were worked by hand.
- That a small batch takes few field comparisons, on generated numbers and on five million records,
  and that codes settle most comparisons, on two archives of a million.
- That 10,000 joins at the end of five million records take under two seconds. Other times are only
  measured.

These are only tested of withdrawals (src/withdrawal.tests and test/large-withdrawals.stet):
- The wording of a refusal.
- That 10,000 withdrawals from the end of five million records take under two seconds, and that a
  shuffled list of all five million can be withdrawn. Other times are only measured.
