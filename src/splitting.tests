import ./layout { Split }

// The columns are item, customer and address.
fn by_customer() -> Layout {
  Layout.unsplit(3)
    .with_split(Split { name: "customers", dependency: Dependency { key: [1], facts: [2] } })
}

test "duplicate rows stay, and each row with a blank key has a record of its own" {
  rows: List<Row> = [
    ["tea", "ann", "Elm"],
    ["tea", "ann", "Elm"],
    ["jam", none, ""],
    ["jam", "", none],
    ["jam", "", none],
    ["jam", none, "Oak"],
  ]
  parts = divide(by_customer(), rows) else panic("refused")
  expect parts.base_rows.size == 6
  expect parts.collections[0].links == [0, 0, 1, 2, 3, 4]
}

test "a row contradicts a split even by a blank, a space or a capital" {
  address: Cell = each(none, "", "Elm ", "elm")
  customer: Cell = each(" ", "ann")
  expect divide(by_customer(), [["tea", customer, "Elm"], ["jam", customer, address]]) is none
}
