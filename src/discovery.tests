import ./flat { pick }
import ./samples { Value }

fn table_of(size: Size, numbers: fn(Int) -> List<Int>) -> List<Row> {
  List<Row>.filled_by(size, at => numbers(at).map<Cell>(number => "{number}"))
}

// The keys that are found for the last column.
fn keys_found(rows: [Row], tolerance: Percent = 20) -> List<List<Size>> {
  search(rows, [0, 1, 2], [2], tolerance).map(each => each.key)
}

test "a mistyped address doesn't hide its customer, or bring in a second key column" {
  rows = table_of(60, at => [at % 5, at % 7, if at == 30 { 99 } else { at % 5 }])
  expect keys_found(rows) == [[0]]
  expect search(rows, [0], [2], 20)[0].repeated_cells == 54
  expect not keys_found(rows, tolerance: 0).has([0])
}

test "a price that depends on two columns is found, even if one nearly settles it" {
  expect keys_found(table_of(70, at => [at % 5, at % 7, at % 35])) == [[0, 1]]

  rows = table_of(70, at => [at % 5, at % 7, at % 5 + if at % 7 == 0 { 10 } else { 0 }])
  expect keys_found(rows) == [[0], [0, 1]]
}

test "a unique key, a constant column and a nearly blank one show nothing" {
  expect keys_found(table_of(60, at => [at, -at, at % 5])) == []
  expect keys_found(table_of(70, at => [at % 5, at % 7, 0])) == []
  expect keys_found(table_of(70, at => [at % 5, at % 7, if at < 4 { at } else { 0 }])) == []
  expect keys_found([]) == []
}

fn filled_in_keys(rows: [Row], key: [Size]) -> List<Row> {
  rows.map(row => pick(row, key)).filter(cells => samples.identifies(cells))
}

fn repeats(keys: [Row]) -> Bool { Set.of(keys).size < keys.size }

// The rows that would have to change for the key to determine the last column, counted the slow
// way.
fn must_change(rows: [Row], key: [Size]) -> Int {
  Set.of(filled_in_keys(rows, key)).keys().sum(cells => {
    group = rows.filter(row => pick(row, key) == cells)
    agreeing = group.map(row => group.count(other => other[2] == row[2]))
    group.size - (agreeing.max() else panic("a group has a row"))
  })
}

test "each exact dependency that repeats is found, and each count is right" (
  values: List<[Value; 3]>,
) {
  rows = values.map(row => samples.row_of(row))
  for found in search(rows, [0, 1, 2], [2], 50) {
    expect found.fits[0].dissenters == must_change(rows, found.key)
  }

  if rows.all(row => row[2] == rows[0][2]) { return }
  keys: List<List<Size>> = [[0], [1], [0, 1]]
  exact = keys.filter(key => must_change(rows, key) == 0 and repeats(filled_in_keys(rows, key)))
  expect keys_found(rows, tolerance: 0) == exact.filter(key => key.size == 1 or exact.size == 1)
}
