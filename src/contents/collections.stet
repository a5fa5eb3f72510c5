// Reading a split table as it's stored: the base rows, and the records that they link to.
part of contents

// `cells` has the layout's base columns, and `links` has the row's record for each of its splits.
pub data BaseRow { id: Int, cells: Row, links: List<Int> }

pub fn Contents.base_page(self, table: Table, cursor: Str, limit: Int) -> store.Page<BaseRow> {
  rows = @rows.all().under(table.id)
  rows.page(cursor, limit, ((_, id), row) => BaseRow { id, cells: row.cells, links: row.links })
}

pub fn Contents.split_named(self, table: Table, name: Str) -> Split {
  layout = @layout(table)
  layout.splits[error.found(layout.position_of(name))]
}

// `cells` has the key and then the facts.
pub data Record { id: Int, cells: Row, row_count: Int }

fn Contents.counted(self, id: Id, stored: StoredRecord) -> Record {
  Record {
    id: id.1,
    cells: stored.key + stored.facts,
    row_count: @rows.count_by(it => it.record, id),
  }
}

pub fn Contents.record_count(self, table: Table, split: Split) -> Int {
  @records.count_by(it => it.collection, (table.id, split.name))
}

pub fn Contents.record_page(
  self,
  table: Table,
  split: Split,
  cursor: Str,
  limit: Int,
) -> store.Page<Record> {
  records = @records.all_with_key(it => it.collection, (table.id, split.name))
  records.page(cursor, limit, (id, stored) => @counted(id, stored))
}

pub fn Contents.record(self, table: Table, split: Split, number: Int) -> Record {
  @counted((table.id, number), @stored_record(table, split, number))
}

fn Contents.stored_record(self, table: Table, split: Split, number: Int) -> StoredRecord {
  stored = error.found(@records.get((table.id, number)))
  if stored.collection != split.name { fail error.not_found() }
  stored
}
