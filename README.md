# reorder
This package re-sorts records from one multi-field order to another, and reuses what the old order has
already settled. A records office that keeps its speeches by session, speaker and date can ask for them
by session, date and speaker. It gets just what a stable sort would give, usually with far fewer
comparisons. It can also join new records to its archive, and withdraw old ones.

Three things save the work:
- A *group* is the records that agree on the leading fields common to both orders, such as one
  session's speeches. Each group is sorted separately.
- A *run* is some neighbors in a group that are already in the new order, such as one speaker's
  speeches in that session. Runs only have to be merged.
- Each record has an *offset-value code*, which says where it first differs from the record before it.
  A merge compares the codes, and so seldom has to read a record.

## How to re-sort
Add the package to your project with `stet add PATH/TO/THIS/FOLDER office/reorder`. Then put this in
src/main.stet, and run it with `stet run`.

```stet
import office/reorder { Order, Record, Sorted, Value }

type Field = session | speaker | date
data Speech { session: Int, speaker: Text, date: Int }

Speech is Record {
  Field = Field
  is_shareable = true

  fn value(self, field: Field) -> Value {
    match field {
      :session => :int(@session)
      :speaker => :text(@speaker)
      :date => :int(@date)
    }
  }
}

fn main() {
  speeches: List<Speech> = [
    Speech { session: 1, speaker: "Adeyemi", date: 20260302 },
    Speech { session: 1, speaker: "Adeyemi", date: 20260309 },
    Speech { session: 1, speaker: "Brandt", date: 20260304 },
  ]

  var archive = Sorted(speeches, Order<Field>.by([:session, :speaker, :date]))
  explanation = archive.resort(Order.by([:session, :date, :speaker]))
  Console.print("{explanation}")
  for speech in archive.records { Console.print("{speech.date} {speech.speaker}") }
}
```
```text
From (session, speaker, date) to (session, date, speaker):
- Records with the same (session) are a group, which is handled separately.
- In a group, records with the same (speaker) are already a sorted run.
- Runs are merged by (date).
- Ties keep their old order, which already sorts them by (speaker).
Found 2 runs in 1 group. Codes settled 2 of 2 merge comparisons. Made 1 field comparison.
20260302 Adeyemi
20260304 Brandt
20260309 Adeyemi
```
A field's value is `:absent`, `:int(n)` or `:text(bytes)`, and they ascend in that order. Text is
compared byte by byte, so return a collation key if you want a language's alphabetical order.

`is_shareable = true` lets every core read and move your records, and changes no answer. Leave it out
if a record holds an open file or a connection.

**`Sorted` doesn't give back records that it refuses** for being out of order, so ones that can't be
copied, such as open files, are lost. If yours may be unsorted, give the empty order, `Order.by([])`,
which refuses nothing, and then call `resort`.

## Calls
| Call | What it does |
|-|-|
| `Order.by(fields)` | Makes an order in which every field ascends. A field's name can be a variant's case, a number or a Text. |
| `Order.of(keys)` | Makes an order from `SortKey.ascending(field)` and `SortKey.descending(field)`. |
| `Sorted(records, order)` | Codes the records as an archive, or fails with `OutOfOrder { position }`. You can read its `records`, `codes` and `order`, and `into_records()` gives the records back. |
| `archive.resort(order)` | Moves the records into the new order, gives them fresh codes, and returns an `Explanation`. That has a `plan`, and counts in `work`. |
| `archive.reordering(order)` | Previews a re-sort, as `positions`, `codes` and an `explanation`. The i-th record of the new order is `archive.records[positions[i]]`. |
| `archive.join(batch)` | Moves in the records of another `Sorted`, in any order. It returns an `explanation`, and `landings`, which has each newcomer's position, listed as the batch stood. |
| `archive.joining(batch)` | Previews a join. Its `positions` number the archive's records from 0, and the batch's after them. |
| `archive.withdraw(positions)` | Takes out the records that are at those positions now, and returns them as you listed them. Or it fails with a `BadPosition`, which is `:out_of_range(position)` or `:repeated(position)`. |
| `Plan(old_order, new_order)` | Makes the plan alone. Print it, or ask for its `group_keys()`, `run_keys()`, `merge_keys()` and `kept_keys()`, which are the four lines of the plan above. |
| `code.offset()` | Gives the position in `order.keys` of the first key that differs, or none for a tie. NOTES.md explains `word_offset()` and `value()`. |

In a join, the records already held come first among ties. Its explanation has the batch's re-sort in
`batch`, and its own counts in `work`. There, `ties` counts the newcomers that tie on every key with a
record already held, which is how to notice a sitting that was delivered twice.

Withdrawing a join's landings undoes it. But **landings only hold until the archive next changes.**
After another join, re-sort or withdrawal, they may name other records, which would be withdrawn with
no failure.

To see a join and a withdrawal, read demo/main.stet, and run it with `stet run demo/main.stet`.

## Changing direction
A new order is a *reversal* if, after the leading keys common to both orders, it turns the old order's
next one or more keys the other way. It may then keep some of the old keys that follow, unchanged and
with no gap. From (session, date, speaker), both (session, date descending, speaker) and (session
descending, date descending) are reversals. The runs just trade places, so nothing is compared, and the
time grows in step with the input. The plan's merge keys are the turned ones.

Any other request is *backward* if it has merge keys, and the old order has every one of them in the
opposite direction. Its *twin* is the same order with those keys turned back. From (chamber, time), the
request (time descending, chamber) is backward, and its twin is (time, chamber). But (time descending,
speaker) isn't, since the speaker is a merge key too. A backward request is sorted as its twin and then
reversed, so its explanation counts its own groups, and its twin's runs and comparisons.

## What's proved, and what's only tested
These are proved of every archive:
- `Sorted` refuses records just when they're out of order, and names the first one that is.
- Every code is right, after any number of re-sorts, joins and withdrawals, and in any preview.
- An order has the keys that you listed. If you name a field twice, it keeps just the first.
- A join or a withdrawal never changes which keys the archive is sorted by.

These are proved of every re-sort, however the work is done:
- `resort` gives exactly what a stable sort would, and `reordering` gives that sort's positions. No
  record is lost, repeated or changed.
- No record leaves its group, and asking for a prefix of the existing order moves nothing.
- The plan is for the two orders that were given. It groups by all of their common leading keys, and
  has merge keys unless the new order is a prefix of the old one.
- Records of a group that agree on the plan's run keys, or on its merge keys, are already in the new
  order. Those that it calls a backward run are already in the twin's order.
- A reversal's explanation counts no comparisons.

These are proved of joins:
- `join` gives exactly a stable sort of the archive's records followed by the batch's, and `joining`
  gives that sort's positions. No record is lost, repeated or changed.
- The records that were held keep their order, and each newcomer is where `landings` says.
- The counts `held`, `added` and `ties` are right. If either side is empty, `work` counts no
  comparisons.
- `batch` has the plan from the batch's order to the archive's, and counts no comparisons if that's a
  reversal.

These are proved of withdrawals:
- `withdraw` returns just the listed records, in the list's order, and the others stay in their order.
  No record is lost, repeated or changed.
- It refuses a list just when a position is out of range or repeated, and names the first such position
  and its fault. A refusal changes nothing, and nor does an empty list.

The proofs assume that your `value` returns, that the standard library keeps its claims, and that work
on several cores has the result that it would on one. One fact that they rest on is checked as the code
runs: that the records of a ranked group (see below) fill the room that was counted for them. A
miscount would panic.

These are only tested:
- Calls end and don't panic. Indexes and arithmetic that the compiler can't prove safe are checked at
  run time.
- The calls accept records that borrow their text, or can't be copied or shared. Large re-sorts and
  joins give the same records and codes on one core as on four.
- The counts of groups and runs agree with a plain model, and those of comparisons with examples that
  were worked by hand. A preview counts what the real call does, with or without `is_shareable`, and a
  join's `batch` is what re-sorting the batch alone would explain.
- A merge skips most of the standard sort's field comparisons, apart from the exceptions in NOTES.md.
  A backward request makes its twin's comparisons, and a reversal makes none that it doesn't count.
- A join compares no two held records, and makes few field comparisons for a small batch.
- A plan finds the runs and kept keys that there are to find, and plans, counts and refusals are worded
  rightly.
- On five million records, newest first across two chambers takes at most three times as long as the
  standard sort, and 10,000 small joins or withdrawals at the end take under two seconds. Other times
  are only measured.

The claims are in src/sorted.stet, src/plan.stet and src/order.stet. Most of their terms are defined in
src/rules.stet, and the reasoning is in src/proofs/. They're proved for any `Record`. If your own claims
rely on them, your `stet prove` proves them again for your type, which can take a few minutes the first
time.

## Speed and memory
These are rough figures for five million speeches, on four cores of a shared server. Each benchmark is
built as in `stet build bench/main.stet -o tmp/bench`. Run that one as `tmp/bench 5000000`.

**Re-sorts** are quickest where a large group's merge keys repeat a lot, as dates and speakers do.
Unless it has very few runs, such a group is *ranked*: only its distinct values are merged, and the
records follow them by counting. bench/main.stet previews these orders from (session, speaker, date),
beside the standard library's stable sort of the positions. The last two are reversals.

| New order | Four cores | One core | Standard sort | Field comparisons |
|-|-:|-:|-:|-:|
| session, date, speaker | 15 ms | 60 ms | 700 ms | 79,993 |
| speaker, session, date | 14 ms | 40 ms | 700 ms | 64,412 |
| date, speaker | 30 ms | 90 ms | 670 ms | 150,667 |
| words, speaker | 40 ms | 125 ms | 2,300 ms | 5,064,405 |
| session, speaker, date descending | 15 ms | 50 ms | 880 ms | 0 |
| session descending, speaker, date | 6 ms | 15 ms | 240 ms | 0 |

Coding the records takes 16 ms, which is paid once. Moving them to the first of those orders takes
22 ms, and moving them back takes 33. Reversing distinct times takes 10 ms as a preview, and 35 to 60 ms
with the records moved. A backward request takes about one reversal longer than its twin. The fifteen
requests of bench/office.stet take 0.4 s in all, or 1.2 s without `is_shareable`.

**Some shapes are slower than the standard sort.** A large group that's neither reversed nor ranked is
merged on one core. bench/merges.stet compares previews with that sort, where the times are numbers
that seldom repeat. Its figures aren't limits for other shapes.

| Old order | The records | To (time) | To (time descending) |
|-|-|-:|-:|
| chamber, time | Two chambers take turns, or the second has just 400 | 1.5 times | 1.5 times |
| speaker, time | 650 speakers take turns | 2 times | 2 times |
| empty | The times are random | 2 to 3 times | 2 to 3 times |
| empty | They rise, but 1 in 100 is random | 2 to 3 times | 2 to 3 times |
| empty | They rise, but each pair is swapped | 5 to 6 times | 2 to 3 times |
| empty | They rise, but the last is 17 | 1.5 times | 5 to 6 times |
| empty | They rise | 8 to 12 times | 25 to 40 times |

So with runs to reuse, or on random records, expect up to three times. **Records that only happen to
be nearly in the new order, or nearly in its opposite, can take about six times,** and far more if
they're exactly so, since the standard sort is at its quickest on those.

**A join's** time follows the size of the batch, and the number of held records after its first
newcomer. A preview's follows both sizes. bench/joins.stet compares them with sorting everything afresh.

| Batch | Order | Join | Preview | Afresh |
|-|-|-:|-:|-:|
| The latest 400 | speaker, time | 55 ms | 110 ms | 520 ms |
| The latest 400 | time | 0.1 ms | 10 ms | 120 to 220 ms |
| 400 from any time | time | 55 ms | 35 ms | 300 to 460 ms |
| A random half | speaker, time | 260 ms | 95 ms | 610 ms |
| A random half | time | 180 to 330 ms | 95 ms | 340 ms |

Don't count on 0.1 ms for every join at the end, since one may have to get more memory for the archive.
A first such join has taken 53 ms, though 10,000 joins of ten records take 10 to 20 ms in all.

**A withdrawal's** time follows the length of the list, and the number of records after the earliest
one in it. bench/withdrawals.stet compares it with dropping the records and coding the rest afresh.

| List | Withdrawal | Afresh |
|-|-:|-:|
| The last 400 | under 0.1 ms | 40 to 100 ms |
| 400 from anywhere | 35 to 60 ms | 45 to 90 ms |
| 50,000 from anywhere | 60 to 105 ms | 60 to 110 ms |
| A random half, shuffled | 530 to 850 ms | 130 to 205 ms |

**Memory** is needed as follows, beside the records themselves. bench/office.stet re-sorts 715 MB of
records and codes to and fro, and peaks at 860 MB.

| For | It takes |
|-|-|
| The codes | 16 bytes a record |
| A preview's result | 24 bytes a record |
| A group while it's ranked | 5 to 60 bytes a record |
| A group while it's merged | up to 75 bytes a record |
| A group while it's reversed | at most a few megabytes a core |
| A group of a backward request | up to 24 more bytes a record |
| A group while it's moved | 32 more bytes a record |
| A join, beside the archive's growth and the batch's re-sort | up to 50 bytes and one more record for each newcomer |
| A withdrawal | about 50 bytes for each position |

## Working on the package
Start reading at src/sorted.stet, which has the calls, and src/route.stet, which lists the ways to sort
a group. The tests' plain model is src/model.tests. The scripts in test/ and the benchmarks in bench/
share the helpers in support/.

A change has to pass `stet prove --thorough` and `stet test --thorough --scripts`. After you change a
proof, also run slow/caller-proofs.sh from this folder. It checks that a caller can prove claims of its
own, and that one who claims nothing has nothing to prove.
