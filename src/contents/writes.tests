test "when a customer's zip code changes, the city and the tax follow on all their rows" {
  (table, start) = nested_orders()
  var stored = copy start
  stored.try_write(table, 1, Map<Size, Cell>.of_pairs([(2, "N2")]))
  expect stored.row(table, 1).cells == ["tea", "ann", "N2", "Ely", "5"]
  expect stored.row(table, 2).cells == ["jam", "ann", "N2", "Ely", "7"]
}

test "a guest's record counts toward the limit" {
  (table, start) = guests([["tea", "ann", "1 Elm"], ["jam", "ann", "1 Elm"], ["pie", none, none]])
  var full = start
  _ = full.change_usage(table, usage => usage.records = 500_000)
  _ = full.write_row(table, 3, Map<Size, Cell>.of_pairs([(2, "5 Fir")]), none)

  row: Int? = each(none, 1)
  blanked = Map<Size, Cell>.of_pairs([(1, none)])
  expect full.write_row(table, row, blanked, none) fails error.Error { status: 413, .. }
}

test "guests who already share a record read the same, and a flat write reaches only one" {
  (table, apart) = guests([["pie", none, "5 Fir"], ["bun", none, "5 Fir"]])
  var stored = copy apart
  stored.merge_blanks(table)
  expect stored.records.size() == 1 and stored.all_rows(table) == apart.all_rows(table)

  _ = stored.write_row(table, 1, Map<Size, Cell>.of_pairs([(2, "6 Yew")]), none)
  expect stored.all_rows(table).map(row => row.cells[2]) == ["6 Yew", "5 Fir"]
}
