// contents/bulk_settling.tests compares drawn plans with settling their keys one at a time.
import ./layout { Split }

// The columns are customer, zip and city, and the table is split by zip -> city.
fn plan_for(cells: [Row], terms: Terms) -> List<Entry> {
  zips = Split { name: "zips", dependency: Dependency { key: [1], facts: [2] } }
  rows = List.filled_by(cells.size, at => FlatRow { id: at + 1, cells: cells[at] })
  plan(Layout.unsplit(3).with_split(zips), rows, terms)
}

// Each entry's reason, or the new rows that it writes.
fn summary(entries: [Entry]) -> List<Text> {
  entries.map(entry => match entry.outcome {
    :left(left) => "{left.reason.name}"
    :settled(settled) => settled.rewrites
      .map(rewrite => "{rewrite.id}: " + rewrite.after.map(cell => cell else "null").join(" "))
      .join(", ")
  })
}

fn choosing(key: Size, fact: Size, choices: [(Str, Str)]) -> Terms {
  var terms = Terms { dependency: Dependency { key: [key], facts: [fact] } }
  for (chosen, cell) in choices {
    terms.choices[[chosen]] = Map<Size, Cell>.of_pairs([(fact, cell)])
  }

  terms
}

const movers: List<Row> = [
  ["ann", "100", "Rye"],
  ["ann", "101", "Ely"],
  ["bo", "102", "Ayr"],
  ["bo", "103", "Ayr"],
]

test "a key that an earlier entry brought in gives its facts" {
  expect summary(plan_for(movers, choosing(0, 1, [("ann", "300"), ("bo", "300")])))
    == ["1: ann 300 Rye, 2: ann 300 Rye", "3: bo 300 Rye, 4: bo 300 Rye"]
}

test "a key that an earlier entry left unused has lost its facts" {
  expect summary(plan_for(movers, choosing(0, 1, [("ann", "100"), ("bo", "101")])))
    == ["2: ann 100 Rye", "3: bo 101 Ayr, 4: bo 101 Ayr"]
}

test "a key that's left brings in nothing for the later ones" {
  rows: List<Row> = [["ann", "100", "Rye"], ["bo", "101", "Rye"], ["bo", "102", "Ely"]]
  expect summary(plan_for(rows + [["ann", "103", "Ely"]], choosing(2, 1, [("Rye", "102")])))
    == ["changes_key", "no_majority"]
}

test "a fact may change if only the key's own rows show it" {
  rows: List<Row> = [["ann", "100", "Rye"], ["ann", "200", "Ely"], ["ann", "200", "Ely"]]
  terms = choosing(0, 2, [("ann", "Rye")])
  expect summary(plan_for(rows, terms)) == ["2: ann 200 Rye, 3: ann 200 Rye"]
  expect summary(plan_for(rows + [["bo", "200", "Ely"]], terms)) == ["affects_other_rows"]
}

test "a plan stops once its new rows are too large by themselves, unless they're to be left" {
  long = "x".repeat(1_000_000)
  rows = List<Row>.filled_by(40, at => ["{at % 2}", "{at}", "Rye"])
  expect plan_for(rows, choosing(0, 1, [("0", long)])).size == 2
  expect plan_for(rows, choosing(0, 1, [("0", long), ("1", long)])) fails error.Error {
    status: 413,
    ..,
  }

  expect plan_for(rows, choosing(2, 1, [("Rye", long)])) fails error.Error { status: 413, .. }
  expect summary(plan_for(rows + [["cy", long, "Ely"]], choosing(2, 1, [("Rye", long)])))
    == ["changes_key"]
}
