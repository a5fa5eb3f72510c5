// Giving a record another key.
part of contents

// Whether the edits name one of the record's key cells, and make it different.
spec fn Contents.is_rename(self, record: Id, split: Split, edits: Edits) -> Bool {
  @records.row(record) is some(stored)
    and stored.key.size == split.dependency.key.size
    and any at, column in split.dependency.key {
      edits.get(column) is some(cell) and cell != stored.key[at]
    }
}

// Whether each row that linked to the record shows the edits, and every other row of every table
// reads as it did.
spec fn Contents.edits_just_rows_of(self, before: Contents, record: Id, edits: Edits) -> Bool {
  every id: Id {
    if id.0 == record.0 and before.rows.row(id) is some(row) and row.links.has(record.1) {
      @shows_edits(id, edits)
    } else {
      @shows_the_same(before, id) and (@rows.row(id) is none) == (before.rows.row(id) is none)
    }
  }
}

// `edits` are all for the record's own columns, and `renamed` is the record once they're made.
fn Contents.rename(
  edit self,
  table: Table,
  split: Split,
  number: Int,
  renamed: StoredRecord,
  edits: Edits,
) {
  claim if succeeds { @edits_just_rows_of(old self, (table.id, number), edits) }
  claim if fails { identical(self, old self) }

  id: Id = (table.id, number)
  if @find_record(table, split.name, renamed.key) is not none {
    fail error.conflict("Another record already has that key.", code: "key_taken")
  }

  if @would_share_blank(id, renamed.key) {
    fail error.conflict(
      "Rows can't share a record whose key is blank. Edit each row instead.",
      code: "blank_key",
    )
  }

  // The whole key is named, since one of its columns might otherwise follow the other.
  var named = copy edits
  for at, column in split.dependency.key {
    invariant every each, cell in edits { named.get(each) == some(cell) }

    if not named.has(column) { named[column] = renamed.key[at] }
  }

  ids = @rows_using(id)
  rows = ids.map(row => FlatRow { id: row, cells: @cells_of(table, row) })
  changed = split.dependency.key.filter(column => named.get(column) != some(rows[0].cells[column]))
  var draft = copy self
  draft.records.put(id, renamed)
  own_records = @own_records(table, Set.of(ids), changed)
  draft.put_edited_rows(table, rows, named, own_records) catch e {
    match e {
      AffectsOthers(shared) => fail error.conflict(
        "Row {shared.row} has part of that key as a fact that other records' rows share. Edit that row instead.",
        code: "affects_other_rows",
      )
      error.Error(too_large) => {
        // The draft may be too large only because it gave one row's facts to the rest.
        @check_agreement(table, ids, named)
        fail too_large
      }
    }
  }

  @check_agreement(table, ids, named)
  prove every other: Id {
    if draft.spares(self, other) { draft.shows_the_same(self, other) }
  } by {
    same_parts_show_the_same(draft, self, other)
  }

  self = draft
}

// Whether the record's rows would come to share it by a blank key.
fn Contents.would_share_blank(self, id: Id, new_key: [Cell]) -> Bool {
  @records.read(id, record => is_blanked(record.key, new_key)) == true
    and @count_users(id, up_to: 2) > 1
}

// The records that only these rows use, and that have one of these columns in their key.
fn Contents.own_records(self, table: Table, rows: Set<Int>, columns: [Size]) -> Set<Int> {
  var found = Set<Int>()
  for at, split in @layout(table).splits {
    if not split.dependency.key.any(column => columns.has(column)) { continue }
    links = Set.of(rows.map(row => @link_of((table.id, row), at)))
    found.add_all(links.filter(link => @rows_using((table.id, link)).all(row => rows.has(row))))
  }

  found
}

// Gives the row's records in `movable` the keys that it's about to have, where those are free, so
// that they keep their numbers. A record can go only with the first of its rows.
fn Contents.carry_records(edit self, table: Table, row: FlatRow, edit movable: Set<Int>) {
  claim every id: Id { @records.row(id)?.facts == (old @records).row(id)?.facts }
  claim identical(@rows, old @rows) and identical(@layouts, old @layouts)

  for at, split in @layout(table).splits {
    id: Id = (table.id, @link_of((table.id, row.id), at))
    if not movable.swap_remove(id.1) { continue }
    key = pick(row.cells, split.dependency.key)
    if @find_record(table, split.name, key) is none and not @would_share_blank(id, key) {
      if not @records.update(id, record => record.key = key) { panic("every link has its record") }
    }
  }
}
