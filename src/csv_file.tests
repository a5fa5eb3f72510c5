fn reads_back(header: Header, rows: [Row]) -> Bool {
  file = format(header, rows.map(cells => FlatRow { id: 0, cells }))
  parse(file) == Upload { header, rows }
}

test "any table reads back as it was written" (name: Name, pairs: List<(Cell, Cell)>) {
  expect reads_back(["a", "b"], pairs.map<Row>(pair => [pair.0, pair.1]))
  expect reads_back([name], pairs.map<Row>(pair => [pair.0]))
}

test "blanks, quotes and line breaks read back" {
  cell: Cell = each(none, "", " ", "\"", "a,b", "\r", "\r\n", "\n\n", "\u{feff}", "007")
  expect reads_back(["a"], [[cell], [cell]])
  expect reads_back(["a", "b"], [[cell, cell], [cell, cell]])
}

test "a spreadsheet's byte-order mark and blank lines are dropped" {
  expect parse("\u{feff}\"a\",b\r\n1,\r\n\r\n")
    == Upload { header: ["a", "b"], rows: [["1", none]] }
}

test "a damaged file is refused" {
  file = each("", "a,a\n", "a,\n", "a,b\n1\n", "a,b\n1,2,3\n", "a\n\"open")
  expect parse(file) fails error.Error { status: 400, .. }
  expect parse([0xff]) fails error.Error { status: 400, .. }
}
