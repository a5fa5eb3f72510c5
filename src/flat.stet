// What a flat table is made of.

pub const max_columns = 100

pub type Name = Text where 1 <= it.size <= 200

// A table's column names. Inside the program, a column is known by its position here.
pub type Header = List<Name> where is_header(it), "must be 1 to 100 different names"

fn is_header(names: [Name]) -> Bool {
  1 <= names.size <= max_columns and names.all(name => names.count(other => other == name) == 1)
}
