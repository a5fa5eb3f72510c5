// Writes that store many rows. A `Batch` does their bookkeeping, so the three loops at the end
// differ only in where a row's cells come from, and in which other rows it may reach.
part of contents

// `waiting` has those of `ids` that are still to be stored, and `left` has the records that rows
// have stopped linking to. `last_record_id` is the table's when the batch began.
data Batch {
  ids: List<Int>,
  waiting: Set<Int>,
  left: Set<Int>,
  last_record_id: Int,
  old_bytes: Int = 0,
  new_bytes: Int = 0,
}

fn Contents.start_batch(
  self,
  table: Table,
  take ids: List<Int>,
  take left: Set<Int> = Set(),
) -> Batch {
  Batch { waiting: Set.of(ids), ids, left, last_record_id: @usage_of(table).last_record_id }
}

// Which other rows a row changed, by changing a record that they share.
type Reach = no_rows | waiting_rows | other_rows

// Stores one of the batch's rows, which had the cells `before`. If that reaches `other_rows`, the
// caller has to give up, and that comes ahead of any limit.
fn Contents.put_next(
  edit self,
  table: Table,
  edit batch: Batch,
  before: [Cell],
  row: FlatRow,
) -> Reach {
  claim @stores((table.id, row.id), row.cells)
  claim (old batch).waiting.has(row.id) and batch.ids == (old batch).ids
  claim every id: Int {
    batch.waiting.has(id) == (id != row.id and (old batch).waiting.has(id))
  }

  claim if not (succeeds and result is :other_rows) {
    every id: Id {
      (id.0 == table.id and (old batch).waiting.has(id.1)) or @spares(old self, id)
    }
  }

  claim @rows.differs_only_at(old @rows, (table.id, row.id)) and identical(@layouts, old @layouts)

  if not batch.waiting.swap_remove(row.id) { panic("a batch has each row only once") }
  reached = affected_rows(@put_row(table, row, edit batch.left))
  if not reached.all(other => batch.waiting.has(other)) { return :other_rows }

  // Stop as soon as the batch is too much by itself. A long cell on every row could come to many
  // gigabytes, and a blank key on every row to millions of records.
  batch.old_bytes += flat.text_bytes(before)
  batch.new_bytes += flat.text_bytes(row.cells)
  quota.check_size(batch.ids.size, table.header.size, batch.new_bytes)
  quota.check_records(@usage_of(table).last_record_id - batch.last_record_id)
  if reached.is_empty() { :no_rows } else { :waiting_rows }
}

// Fails if the table is now too large. `rows` and `text_bytes` are what the write has added outside
// the batch.
fn Contents.finish_batch(
  edit self,
  table: Table,
  batch: Batch,
  rows: Int = 0,
  text_bytes: Int = 0,
) {
  @remove_unused(table, batch.left.keys())
  @count_growth(table, rows, text_bytes + batch.new_bytes - batch.old_bytes)
}

// Whether each row that isn't one of these is stored as it was, with the same facts, and no such
// row has come.
spec fn Contents.spares_all_but(self, before: Contents, table: Table, ids: [Int]) -> Bool {
  every id: Id {
    (id.0 == table.id and ids.has(id.1))
      or (@spares(before, id) and (@rows.row(id) is none) == (before.rows.row(id) is none))
  }
}

// Links these rows to the records for the keys that they now show, after a write has changed a
// record that they share. `left` has the records that the write has left so far, and the caller
// finishes the batch.
fn Contents.relink(edit self, table: Table, ids: [Int], take left: Set<Int> = Set()) -> Batch {
  claim @spares_all_but(old self, table, ids)
  claim every id: Id { (@rows.row(id) is none) == ((old @rows).row(id) is none) }
  claim identical(@layouts, old @layouts)

  var batch = @start_batch(table, ids, left)
  for id in ids {
    invariant every other in batch.waiting { ids.has(other) }

    before = @cells_of(table, id)
    row = FlatRow { id, cells: @following_keys(table, before, Map()) }
    if @put_next(table, edit batch, before, row) is not :no_rows {
      panic("the facts came from their records")
    }
  }

  batch
}

// Editing this row would change a fact that it shares with rows that aren't being edited.
data AffectsOthers { row: Int }

spec fn Contents.shows_edits(self, id: Id, edits: Edits) -> Bool {
  @shown(id) is some(cells) and flat.has_edits(cells, edits)
}

// Makes the same edits to each of these rows, for a settlement or a rename. The records in
// `movable` go with their rows to their new keys, if they can.
//
// `rows` are as they were before the write, and each goes straight to how it ends up. Relinking one
// before its turn would give it a key that's half old and half new, and then that key's facts.
fn Contents.put_edited_rows(
  edit self,
  table: Table,
  rows: [FlatRow],
  edits: Edits,
  take movable: Set<Int> = Set(),
) {
  claim if succeeds {
    every row in rows { @shows_edits((table.id, row.id), edits) }
  }

  claim if succeeds { @spares_all_but(old self, table, rows.map(row => row.id)) }
  claim identical(@layouts, old @layouts)

  spec var written = List<FlatRow>()
  var batch = @start_batch(table, rows.map(row => row.id))
  for done, was in rows {
    invariant every id in batch.waiting { batch.ids.has(id) }
    invariant @spares_all_but(old self, table, batch.ids) and identical(@layouts, old @layouts)
    invariant written.size == done and every at, row in written {
      row.id == rows[at].id
        and not batch.waiting.has(row.id)
        and flat.has_edits(row.cells, edits)
        and @stores((table.id, row.id), row.cells)
    }

    row = FlatRow { id: was.id, cells: @following_keys(table, was.cells, edits) }
    if not movable.is_empty() { @carry_records(table, row, edit movable) }
    if @put_next(table, edit batch, was.cells, row) is :other_rows {
      fail AffectsOthers { row: row.id }
    }

    spec written = written + [row]
  }

  @finish_batch(table, batch)
  prove every at, row in rows { @shown((table.id, row.id)) == written[at].cells } by {
    parts_show_their_row(self, (table.id, row.id), written[at].cells)
  }
}

// Gives each row the cells that a bulk settlement's plan has for it.
fn Contents.put_rewrites(edit self, table: Table, rewrites: [Frozen<Rewrite>]) {
  claim if succeeds {
    every rewrite in rewrites { @shown((table.id, rewrite.id)) == rewrite.after }
  }

  claim if succeeds {
    every id: Id {
      (id.0 == table.id and any rewrite in rewrites { rewrite.id == id.1 })
        or (@shows_the_same(old self, id)
          and (@rows.row(id) is none) == ((old @rows).row(id) is none))
    }
  }

  claim identical(@layouts, old @layouts)

  var batch = @start_batch(table, rewrites.map(rewrite => rewrite.id))
  for done, rewrite in rewrites {
    invariant every id in batch.waiting { batch.ids.has(id) }
    invariant @spares_all_but(old self, table, batch.ids) and identical(@layouts, old @layouts)
    invariant every at in 0..done {
      not batch.waiting.has(rewrites[at].id)
        and @stores((table.id, rewrites[at].id), rewrites[at].after)
    }

    row = FlatRow { id: rewrite.id, cells: rewrite.after }
    if @put_next(table, edit batch, rewrite.before, row) is :other_rows {
      panic("a plan leaves a key that would affect other rows")
    }
  }

  @finish_batch(table, batch)
  prove every rewrite in rewrites { @shown((table.id, rewrite.id)) == rewrite.after } by {
    parts_show_their_row(self, (table.id, rewrite.id), rewrite.after)
  }

  prove every id: Id {
    if @spares(old self, id) { @shows_the_same(old self, id) }
  } by {
    same_parts_show_the_same(self, old self, id)
  }
}
