# reorder
Re-sorts records from one multi-field order to another, reusing the groups and runs that the old
order left behind. The result is what a stable sort by the new fields would give. Each record has an
*offset-value code*, which says where it first differs from the record before it, so most
comparisons never read a record.

Add it to your project with `stet add PATH/TO/THIS/FOLDER office/reorder`.

```stet
import office/reorder { Order, Record, Sorted, Value }

type Field = session | speaker | date
data Speech { session: Int, speaker: Text, date: Int }

Speech is Record {
  Field = Field
  is_shareable = true

  fn value(self, field: Field) -> Value {
    match field {
      :session => :int(@session)
      :speaker => :text(@speaker)
      :date => :int(@date)
    }
  }
}

fn main() {
  speeches: List<Speech> = [
    Speech { session: 1, speaker: "Adeyemi", date: 20260302 },
    Speech { session: 1, speaker: "Adeyemi", date: 20260309 },
    Speech { session: 1, speaker: "Brandt", date: 20260304 },
  ]

  var archive = Sorted(speeches, Order<Field>.by([:session, :speaker, :date]))
  explanation = archive.resort(Order.by([:session, :date, :speaker]))
  Console.print("{explanation}")
  for speech in archive.records { Console.print("{speech.date} {speech.speaker}") }
}
```
```text
From (session, speaker, date) to (session, date, speaker):
- Records with the same (session) are a group, which is handled separately.
- In a group, records with the same (speaker) are already a sorted run.
- Runs are merged by (date).
- Ties keep their old order, which already sorts them by (speaker).
Found 2 runs in 1 group. Codes settled 2 of 2 merge comparisons. Made 1 field comparison.
20260302 Adeyemi
20260304 Brandt
20260309 Adeyemi
```
demo/main.stet goes on to use the fresh codes for headings. Build it with
`stet build demo/main.stet -o tmp/demo`, and run `tmp/demo`.

## Calls
| Call | What it does |
|-|-|
| `Order.by(fields)` | An order in which every field ascends. A field's name can be a variant's case, a number or a Text. |
| `Order.of(keys)` | An order made of `SortKey.ascending(field)` and `SortKey.descending(field)`. |
| `Sorted(records, order)` | Codes the records, or fails with `OutOfOrder { position }`. For unsorted records, give the empty order. You can read its `records`, `codes` and `order`. |
| `sorted.resort(order)` | Moves the records into the new order, gives them fresh codes, and returns an `Explanation`. |
| `sorted.reordering(order)` | Moves nothing, and returns `positions`, `codes` and an `explanation`. The i-th record of the new order is `sorted.records[positions[i]]`. |
| `sorted.into_records()` | Gives the records back. |
| `Plan(old_order, new_order)` | The plan alone. Print it, or ask for its `group_keys()`, `run_keys()`, `merge_keys()` and `kept_keys()`. An `Explanation` has a `plan`, and counts in `work`. |
| `code.offset()` | The position in `order.keys` of the first key that differs from the record before, or none for a tie. `word_offset()` says which seven bytes of a text differ, and `value()` is that piece of the field as a u64. |

A field's value is `:absent`, `:int(n)` or `:text(bytes)`, and they ascend in that order. Text is
compared byte by byte, so for alphabetical order in a language, store a collation key and return that.

`is_shareable = true` lets every core read and move your records, and changes no answer. Leave it out
if a record holds an open file or a connection, which can't be shared.

## Speed
Where a group's merge keys repeat a lot, as dates and speakers do, only the first appearance of each
value is merged. That ranks the values, and the records follow them by counting (src/ranked.stet). In
other groups, the records themselves are merged (src/group.stet).

Build the benchmark with `stet build bench/main.stet -o tmp/bench`, and run `tmp/bench 5000000`. It
starts from speeches in (session, speaker, date) order, and times `reordering` beside the standard
library's stable sort of their positions. These are rough figures from a shared server.

| New order | Four cores | One core | Standard sort | Field comparisons |
|-|-:|-:|-:|-:|
| session, date, speaker | 15 ms | 60 ms | 700 ms | 79,993 |
| speaker, session, date | 14 ms | 40 ms | 700 ms | 64,412 |
| date, speaker | 30 ms | 90 ms | 670 ms | 150,667 |
| words, speaker | 40 ms | 125 ms | 2,300 ms | 5,064,405 |

On four cores, coding the records takes 16 ms, which is paid once. A `resort` to the first of those
orders takes about 22 ms with the records moved, and about 33 ms back. With no order to reuse and no
repeated values, the merge runs on one core, and can take twice as long as the standard sort.

Codes take 16 bytes a record, and the result of `reordering` takes 24. Each group that's being worked
on needs about 10 to 30 bytes a record if it's ranked, or 70 if it's merged, and `resort` needs 32
more to move it.

Two more benchmarks are built in the same way. bench/office.stet codes five million speeches, moves
them ten times and asks for five other orders. That takes 0.4 s on four cores, or 1.2 s without
`is_shareable`. It peaks at 860 MB, of which the records and their codes are 715. bench/shapes.stet
times tiny and unusual inputs.

## What's proved, and what's tested
Proved, for calls that return:
- Asking for a prefix of the existing order moves nothing, and its `positions` are 0, 1, 2 and so on.
- There's always one code for each record.
- A plan groups by all of the leading keys that the two orders have in common, and has keys to merge
  by unless the new order is a prefix of the old one.

These proofs are checked for the demo's and the benchmarks' record types, and not for every type.

The rest is only tested, against plain models on generated records and orders, and on a million
speeches:
- `resort` never loses, repeats or changes a record. That's proved of the step that moves them, but
  not of the code that divides the work.
- The result is in the new order, and ties keep their old order.
- No record leaves its group.
- The fresh codes are the ones that coding the result afresh would give.
- Records that aren't in their stated order are refused.
- The counts of groups and runs are right. Those of comparisons are tested on a few examples.

Indexes and arithmetic that the compiler can't prove safe are checked at run time.
