import ../drawn { crowded_rows, small_edits }

// The code that an edit of row 1 asks for, and what it then does to the other rows.
fn Contents.warning_for(self, table: Table, edits: Edits) -> (Text, List<Difference>)? {
  var stored = copy self
  _ = stored.write_row(table, 1, edits, none) catch NeedsConfirmation(warning) {
    _ = stored.write_row(table, 1, edits, warning.confirmation)
    return (warning.confirmation, stored.differences(self, table, 1))
  }

  none
}

test "a code means one change to the other rows, whatever is edited before it's used" {
  (table, start) = nested(crowded_rows)
  edited_row = each(1..=crowded_rows.size)
  var meanings = Map<Text, List<Difference>>()
  for meanwhile in [Map<Size, Cell>()] + small_edits().filter(edits => edits.size == 1) {
    var stored = copy start
    stored.try_write(table, edited_row, meanwhile)
    for edits in small_edits() {
      (code, differences) = stored.warning_for(table, edits) else continue
      expect meanings.get_or_insert(code, differences) == differences
    }
  }
}

// Callers may hold one from an earlier release.
test "the codes of a warning and of a plan keep their form" {
  split = Split { name: "zips", dependency: Dependency { key: [0], facts: [1] } }
  change = SharedChange { split, key: ["N1"], before: ["Rye"], after: [none], other_rows: [2] }
  row = RowChange { id: 2, columns: [1], before: ["Rye"], after: [none] }
  expect codes.confirmation(Effects { table_id: "t", changes: [change], relinked: [row] })
    == "3d6a80778b144229942a00ece445748159360f7678615aad49e1241dcd7f230e"
  expect codes.confirmation(Overwrites { table_id: "t", rows: [row] })
    == "5495043128fee613e2d00493be004ff99ad1e0b76e790eda078d18444fe3b902"
}
