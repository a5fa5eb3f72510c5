import json
import ./layout { Layout, Split }
import ./samples { Value }
import ./splitting

test "the rows shown are just those that another row contradicts" (values: List<[Value; 3]>) {
  dependency = Dependency { key: [0, 1], facts: [2] }
  cells = values.map(row => samples.row_of(row))
  rows = List.filled_by(cells.size, at => FlatRow { id: at + 1, cells: cells[at] })
  contradicted = rows.filter(row => {
    cells.any(other => samples.share_key(other, row.cells, [0, 1]) and other[2] != row.cells[2])
  })

  found = find(dependency, rows)
  expect found.flat_map(version => version.rows).sorted() == contradicted.map(row => row.id)
  expect found.all(version => version.rows.all(id => cells[id - 1] == version.key + version.facts))

  split = Layout.unsplit(3).with_split(Split { name: "facts", dependency })
  expect found.is_empty() == (splitting.divide(split, cells) is not none)
}

test "each fact's rows to settle are those without their key's commonest value" (
  values: List<[Value; 3]>,
) {
  rows = values.map(row => FlatRow { id: 0, cells: samples.row_of(row) })
  found = find(Dependency { key: [0], facts: [1, 2] }, rows)
  for column in 1..=2 {
    agreeing = Value.all.sum(key => {
      counts = Value.all.map(fact => values.count(row => row[0] == key and row[column] == fact))
      if key is :null | :empty { counts.sum() } else { counts.max() else panic("there are values") }
    })

    expect rows_to_settle(found, column - 1) == values.size - agreeing
  }
}

// Callers may hold one from an earlier release.
test "a bookmark keeps its form" {
  cells: List<Row> = [["ann", "Oak"], ["bo", "Ash"], ["bo", "Elm"], ["bo", "Elm"]]
  rows = List.filled_by(cells.size, at => FlatRow { id: at + 1, cells: cells[at] })
  expect json.encode(page(Dependency { key: [0], facts: [1] }, rows, none, 1).next)
    == `{"place":[2,-1,2],"last_row":4,"passed":"RhSXiyeXWegHDuLF","waiting":"1-78GW7wI9pn3ZtS"}`
}
