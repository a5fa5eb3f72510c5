// Cells for generated tables. There are few, so that rows often share them.
import ./flat { Cell, Row }

pub type Value = null | empty | word

pub fn Value.cell(self) -> Cell {
  match self {
    :null => none
    :empty => ""
    :word => "a"
  }
}

pub fn row_of(values: [Value]) -> Row { values.map(value => value.cell()) }
