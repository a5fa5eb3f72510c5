// Giving a record another key.
part of contents

// `edits` are all for the record's own columns, and `renamed` is the record once they're made.
fn Contents.rename(
  edit self,
  table: Table,
  split: Split,
  number: Int,
  renamed: StoredRecord,
  edits: Edits,
) {
  id: Id = (table.id, number)
  if @find_record(table, split.name, renamed.key) is not none {
    fail error.conflict("Another record already has that key.", code: "key_taken")
  }

  if @would_share_blank(id, renamed.key) {
    fail error.conflict(
      "Rows can't share a record whose key is blank. Edit each row instead.",
      code: "blank_key",
    )
  }

  // The whole key is named, since one of its columns might otherwise follow the other.
  var named = copy edits
  for at, column in split.dependency.key { named[column] = renamed.key[at] }

  var draft = copy self
  draft.records.put(id, renamed)
  draft.put_renamed_rows(table, @rows_using(id).map(row => @row(table, row)), named)
  self = draft
}

// Whether the record's rows would come to share it by a blank key.
fn Contents.would_share_blank(self, id: Id, new_key: [Cell]) -> Bool {
  @records.read(id, record => is_blanked(record.key, new_key)) == true
    and @count_users(id, up_to: 2) > 1
}

// `rows` are as they were before the rename. As in `settle`, each goes straight to how it ends up.
fn Contents.put_renamed_rows(edit self, table: Table, rows: [FlatRow], edits: Edits) {
  start = @usage_of(table)
  var waiting = Set.of(rows.map(row => row.id)), left = Set<Int>(), old_bytes = 0, new_bytes = 0
  for was in rows {
    waiting.swap_remove(was.id)
    row = FlatRow { id: was.id, cells: @following_keys(table, was.cells, edits) }
    if not affected_rows(@put_row(table, row, edit left)).all(other => waiting.has(other)) {
      fail error.conflict(
        "Row {row.id} has part of that key as a fact that other records' rows share. Edit that row instead.",
        code: "affects_other_rows",
      )
    }

    old_bytes += flat.text_bytes(was.cells)
    new_bytes += flat.text_bytes(row.cells)
    @check_so_far(table, start, rows.size, new_bytes)
  }

  @remove_unused(table, left.keys())
  @count_growth(table, rows: 0, text_bytes: new_bytes - old_bytes)
}
