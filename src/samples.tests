// Cells for generated tables. There are few, so that rows often share them.
import ./flat { Cell, Row }

pub type Value = null | empty | word | space

pub fn Value.cell(self) -> Cell {
  match self {
    :null => none
    :empty => ""
    :word => "a"
    :space => " "
  }
}

pub fn row_of(values: [Value]) -> Row { values.map(value => value.cell()) }

// The models' own version of `flat.is_blank`, the other way round.
pub fn identifies(key: [Cell]) -> Bool { not key.has(none) and not key.has("") }

pub fn share_key(a: [Cell], b: [Cell], columns: [Size]) -> Bool {
  columns.all(column => a[column] == b[column] and identifies([a[column]]))
}
