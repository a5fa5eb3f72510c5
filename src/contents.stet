// What the tables hold. Each function takes a `Table`, which only access.stet gives out.
import error
import server/store
import ./access { Table }
import ./flat { Edits, FlatRow, Row }
import ./quota

data StoredRow { cells: Row }

// A table's rows are numbered from 1, and a number is never used again.
data Usage { last_row_id: Int = 0, text_bytes: Int = 0 }

pub type Contents {
  rows: store.Table<(Text, Int), StoredRow> = store.Table(),  // by table and row
  usage: store.Table<Text, Usage> = store.Table(),            // by table
}

pub Contents is store.Tables { may edit }

pub fn Contents.new() -> Contents { Contents {} }

pub fn Contents.add_table(edit self, table: Table, rows: [Row]) {
  require rows.all(row => row.size == table.header.size)

  text_bytes = rows.sum(row => flat.text_bytes(row))
  quota.check_size(rows.size, table.header.size, text_bytes)
  @usage.insert(table.id, Usage { last_row_id: rows.size, text_bytes })
  for index, cells in rows { @rows.insert((table.id, index + 1), StoredRow { cells }) }
}

pub fn Contents.remove_table(edit self, table: Table) {
  _ = @rows.remove_range(:under(table.id))
  @usage.remove(table.id)
}

pub fn Contents.row_count(self, table: Table) -> Int { @rows.count_under(table.id) }

pub fn Contents.all_rows(self, table: Table) -> List<FlatRow> {
  @rows.all().under(table.id).keys().map(((_, id)) => @row(table, id))
}

pub fn Contents.row(self, table: Table, id: Int) -> FlatRow {
  FlatRow { id, cells: error.found(@rows.get((table.id, id))).cells }
}

pub fn Contents.row_page(self, table: Table, cursor: Str, limit: Int) -> store.Page<FlatRow> {
  @rows.all()
    .under(table.id)
    .page(cursor, limit, ((_, id), stored) => FlatRow { id, cells: stored.cells })
}

// Edits the row `id`, or adds a row if that's none. Returns the row's id.
pub fn Contents.write_row(edit self, table: Table, id: Int?, edits: Edits) -> Int {
  before = if id is some(known) {
    @row(table, known).cells
  } else {
    flat.blank_row(table.header.size)
  }

  cells = flat.edited(before, edits)
  row_id = id else @new_row_id(table)
  @rows.put((table.id, row_id), StoredRow { cells })
  @count_growth(table, flat.text_bytes(cells) - flat.text_bytes(before))
  row_id
}

pub fn Contents.remove_row(edit self, table: Table, id: Int) {
  @count_growth(table, -flat.text_bytes(@row(table, id).cells))
  @rows.remove((table.id, id))
}

fn Contents.usage_of(self, table: Table) -> Usage {
  @usage.get(table.id) else panic("every table has its usage")
}

fn Contents.new_row_id(edit self, table: Table) -> Int {
  var usage = @usage_of(table)
  usage.last_row_id += 1
  @usage.put(table.id, usage)
  usage.last_row_id
}

// Fails if the table is now too large.
fn Contents.count_growth(edit self, table: Table, bytes: Int) {
  var usage = @usage_of(table)
  usage.text_bytes += bytes
  quota.check_size(@row_count(table), table.header.size, usage.text_bytes)
  @usage.put(table.id, usage)
}
