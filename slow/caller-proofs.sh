#!/bin/sh
# Adds the package to a new project, which proves claims about its own record type. Saved proofs
# aren't copied, so this also shows that a caller's prover can find all of the package's for itself.
set -e
package=$PWD
project=$(mktemp -d)
trap 'rm -rf "$project"' EXIT
cd "$project"
cp "$package/package.stet" .
mkdir src
stet add "$package" office/reorder

cat > src/main.stet <<'STET'
import office/reorder { Order, Record, SortKey, Sorted, Value }

type Field = year | title
data Bill { year: Int, title: Text? }

Bill is Record {
  Field = Field

  fn value(self, field: Field) -> Value {
    match field {
      :year => :int(@year)
      :title => if @title is some(title) { :text(title) } else { :absent }
    }
  }
}

// These claims are in the caller's own words, and use none of the package's terms.
fn put_newest_first(edit bills: Sorted<Bill>) {
  claim is_permutation(bills.records, old bills.records)
  claim every at in 1..bills.records.size { bills.records[at - 1].year >= bills.records[at].year }

  _ = bills.resort(Order.of([SortKey.descending(:year)]))
  prove bills.order.keys[0] == SortKey.descending(:year)
}

fn add_bills(edit bills: Sorted<Bill>, take more: Sorted<Bill>) {
  claim is_permutation(bills.records, old bills.records + (old more).records)

  _ = bills.join(more)
}

fn strike_first(edit bills: Sorted<Bill>) -> List<Bill> {
  claim fails == (old bills.records).is_empty()
  claim if succeeds { is_permutation(bills.records + result, old bills.records) }
  claim if fails { bills.records == old bills.records }

  bills.withdraw([0])
}

fn main() {
  var bills = Sorted([Bill { year: 1832, title: "Reform" }].list(), Order<Field>.by([:title]))
  put_newest_first(edit bills)
  add_bills(edit bills, Sorted([Bill { year: 1867, title: none }].list(), Order<Field>.by([])))
  _ = strike_first(edit bills)
}
STET

# A caller that claims nothing mustn't be made to prove the package's claims.
cp src/main.stet claims.txt
grep -v -E '^  (claim|prove) ' claims.txt > src/main.stet
stet prove > report.txt 2>&1
grep 'prove: passed' report.txt
if grep -E 'Proved|office/reorder' report.txt; then exit 1; fi

cp claims.txt src/main.stet
stet prove
