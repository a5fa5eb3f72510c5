// What the routes' requests and replies have in common.
import error
import server/http
import ../flat { Cell, Edits, Header }

// For the routes that may read or rewrite a whole table.
pub const whole_table = http.Options { cpu: 60s, time_limit: 120s, memory: 2 << 30 }

pub type PageSize = Int where 1 <= it <= 1_000
pub data Paging { from: Text = "", limit: PageSize = 100 }
pub Paging is http.Query

pub type NamedCells = Map<Text, Cell>

pub fn column_named(header: Header, name: Str) -> Size {
  error.check_field(name, header.find_where(each => each == name), "isn't a column of this table")
}

pub fn edits_of(header: Header, cells: NamedCells) -> Edits {
  Map.of_pairs(cells.map((name, cell) => (column_named(header, name), cell)))
}

pub fn named(names: [flat.Name], cells: [Cell]) -> NamedCells {
  var by_name = Map<Text, Cell>()
  for at, name in names { by_name[name] = cells[at] }
  by_name
}
