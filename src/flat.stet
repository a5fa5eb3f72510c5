// What a flat table is made of.

pub const max_columns = 100

pub type Name = Text where 1 <= it.size <= 200

// A table's column names. Inside the program, a column is known by its position here.
pub type Header = List<Name> where is_header(it), "must be 1 to 100 different names"

fn is_header(names: [Name]) -> Bool {
  1 <= names.size <= max_columns and names.all(name => names.count(other => other == name) == 1)
}

// A cell is kept as it was sent, so "007" isn't "7", and none isn't "".
pub type Cell = Text?

pub type Row = List<Cell>

pub data FlatRow { id: Int, cells: Row }

// The cells that a write names, by their columns.
pub type Edits = Map<Size, Cell>

pub fn blank_row(width: Size) -> Row { List<Cell>.filled(width, none) }

// A blank key identifies nobody, so rows don't share facts by it.
pub fn is_blank(key: [Cell]) -> Bool {
  claim result == any cell in key { cell is none or cell == "" }

  key.any(cell => (cell?.size else 0) == 0)
}

pub spec fn has_edits(row: [Cell], edits: Edits) -> Bool {
  every column, cell in edits { column < row.size and row[column] == cell }
}

pub fn edited(take row: Row, edits: Edits) -> Row {
  claim has_edits(result, edits)

  for column, cell in edits { row[column] = cell }
  row
}

// Makes those of the edits that are for these columns, which `cells` are in.
pub fn edited_part(cells: [Cell], columns: [Size], edits: Edits) -> Row {
  claim result.size == columns.size and every at, column in columns {
    if edits.get(column) is some(cell) { result[at] == cell } else { result[at] == cells[at] }
  }

  List<Cell>.filled_by(columns.size, at => edits.get(columns[at]) else cells[at])
}

pub fn text_bytes(row: [Cell]) -> Int { row.sum(cell => cell?.size else 0) }

// Whether `cells` are those that `row` has in these columns.
pub spec fn is_part(cells: [Cell], row: [Cell], columns: [Size]) -> Bool {
  cells.size == columns.size
    and every at, column in columns { column < row.size and cells[at] == row[column] }
}

pub fn pick(row: [Cell], columns: [Size]) -> Row {
  claim is_part(result, row, columns)

  columns.map(column => row[column])
}

// The cells that change in a row.
pub data RowChange { id: Int, columns: List<Size>, before: Row, after: Row }

// Whether it has just the columns in which the two differ, with the cells that each has there.
pub spec fn RowChange.turns(self, was: [Cell], now: [Cell]) -> Bool {
  is_part(@before, was, @columns)
    and is_part(@after, now, @columns)
    and every column, cell in was { (now.get(column) != some(cell)) == @columns.has(column) }
}

pub fn row_change(id: Int, before: [Cell], after: [Cell]) -> RowChange {
  claim result.id == id and result.turns(before, after)

  var columns = List<Size>()
  for column, cell in before {
    if cell != after[column] { columns.push(column) }
  }

  RowChange { id, before: pick(before, columns), after: pick(after, columns), columns }
}
