import ../drawn { crowded_rows, small_edits }

// The code that an edit of row 1 asks for, and what it then does to the other rows.
fn Contents.warning_for(self, table: Table, edits: Edits) -> (Text, List<Difference>)? {
  var stored = copy self
  _ = stored.write_row(table, 1, edits, none) catch NeedsConfirmation(warning) {
    _ = stored.write_row(table, 1, edits, warning.confirmation)
    return (warning.confirmation, stored.differences(self, table, 1))
  }

  none
}

test "a code means one change to the other rows, whatever is edited before it's used" {
  (table, start) = nested(crowded_rows)
  edited_row = each(1..=crowded_rows.size)
  var meanings = Map<Text, List<Difference>>()
  for meanwhile in [Map<Size, Cell>()] + small_edits().filter(edits => edits.size == 1) {
    var stored = copy start
    stored.try_write(table, edited_row, meanwhile)
    for edits in small_edits() {
      (code, differences) = stored.warning_for(table, edits) else continue
      expect meanings.get_or_insert(code, differences) == differences
    }
  }
}
