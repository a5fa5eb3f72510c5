// Writes in the flat shape.
part of contents

// Edits the row `id`, or adds a row if that's none. Returns the row's id.
pub fn Contents.write_row(edit self, table: Table, id: Int?, edits: Edits) -> Int {
  if not @layout(table).splits.is_empty() {
    fail error.conflict("A table that has been split can't be written yet.")
  }

  before = if id is some(known) {
    @row(table, known).cells
  } else {
    flat.blank_row(table.header.size)
  }

  cells = flat.edited(before, edits)
  row_id = id else @change_usage(table, usage => usage.last_row_id += 1).last_row_id
  @rows.put((table.id, row_id), StoredRow { cells, links: [] })
  @count_growth(table, flat.text_bytes(cells) - flat.text_bytes(before))
  row_id
}

pub fn Contents.remove_row(edit self, table: Table, id: Int) {
  stored = error.found(@rows.get((table.id, id)))
  @count_growth(table, -flat.text_bytes(@joined(table, id, stored).cells))
  @rows.remove((table.id, id))
  @remove_unused(table, stored.links)
}

fn Contents.remove_unused(edit self, table: Table, records: [Int]) {
  for number in records {
    if @rows.count_by(it => it.record, (table.id, number)) == 0 {
      @records.remove((table.id, number))
    }
  }
}

// Fails if the table is now too large.
fn Contents.count_growth(edit self, table: Table, bytes: Int) {
  text_bytes = @change_usage(table, usage => usage.text_bytes += bytes).text_bytes
  quota.check_size(@row_count(table), table.header.size, text_bytes)
}
