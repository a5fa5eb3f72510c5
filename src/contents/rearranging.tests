import ../drawn { crowded_rows, small_edits }

test "after any edit of a row that shares blank-keyed records, an undo loses nothing" {
  (table, apart) = nested(crowded_rows)
  var start = apart
  inherited = start.inherit_blanks(table, is_old: true)
  expect inherited.size == 3

  (row, undone) = (each(7, 8), copy start.layout(table).splits[each(0..3)])
  for edits in small_edits() {
    var stored = copy start
    stored.try_write(table, row, edits)
    stored.try_undo(table, undone)
    stored.expect_consistent(table, inherited)
    expect keeps_rules(start, stored)
  }
}
