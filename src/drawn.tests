// The rows, edits and plans that the tests of contents.stet and its parts are tried on.
import random
import ./by_hand
import ./flat { Cell, Edits, FlatRow, Row, pick }
import ./layout { Dependency, Split }
import ./samples { Value, identifies }
import ./settlements { Terms }

pub type Column = Int where 0 <= it <= 4

pub fn edits_of(values: [(Column, Value)]) -> Edits {
  var edits = Map<Size, Cell>()
  for (column, value) in values { edits[column] = value.cell() }
  edits
}

// Each edit of one cell or two.
pub fn small_edits() -> List<Edits> {
  var cells = List<(Column, Value)>(), all = List<Edits>()
  for column in 0..=4 {
    earlier = copy cells
    for value in Value.all {
      cells.push((column, value))
      all.push(edits_of([(column, value)]))
      for other in earlier { all.push(edits_of([other, (column, value)])) }
    }
  }

  all
}

// These fit `split_nested` in contents.tests. Each collection has a record that rows share, and one
// that they don't. The last three rows have blank keys.
pub const crowded_rows: List<Row> = [
  ["a", "a", "a", "a", "a"],
  [" ", "a", "a", "a", none],
  ["a", " ", "a", "a", "a"],
  [" ", " ", "a", "a", none],
  [" ", "b", " ", none, ""],
  ["", "", "a", "a", " "],
  ["a", none, "", " ", ""],
  ["a", none, "", " ", ""],
]

pub fn drawn_cell(edit rng: random.Rng, choices: Int) -> Cell {
  if rng.below(12) == 0 { "" } else { "x".repeat(1 + rng.below(choices)) }
}

// Three free columns, and four that are each split out by the column before and a free one. In a
// tangled table, any one or two earlier columns may be the key, so keys overlap in every way. In a
// sparse one, many facts are blank, and a row with a blank key has a fact of its own.
pub fn chained_rows(
  edit rng: random.Rng,
  is_tangled: Bool,
  is_sparse: Bool,
) -> (List<Row>, List<Dependency>) {
  var rows = List<Row>.filled_by(12, _ => List<Cell>.filled_by(3, _ => drawn_cell(edit rng, 3)))
  var dependencies = List<Dependency>()
  for column in 3..7 {
    key = if is_tangled {
      Set<Size>.of([rng.below(column), rng.below(column)]).keys()
    } else {
      Set<Size>.of([column - 1, rng.below(3)]).keys()
    }

    var facts = Map<Row, Cell>()
    for edit row in rows {
      fresh: Cell = if is_sparse and rng.below(3) == 0 { none } else { drawn_cell(edit rng, 9) }
      is_own = is_sparse and not identifies(pick(row, key))
      row.push(if is_own { fresh } else { facts.get_or_insert(pick(row, key), fresh) })
    }

    dependencies.push(Dependency { key, facts: [column] })
  }

  (rows, dependencies)
}

// One or two of the split's columns. Half of the cells are ones that some row has.
pub fn drawn_record_edit(rows: [FlatRow], split: Split, edit rng: random.Rng) -> Edits {
  Map.of(rng.sample(split.dependency.columns(), 1 + rng.below(2)), column => {
    known = rows[rng.below(rows.size)].cells[column]
    (column, if rng.below(2) == 0 { drawn_cell(edit rng, 9) } else { known })
  })
}

// Any column may be the key or a fact. Most facts are chosen, since few drawn ones have a majority.
pub fn drawn_terms(rows: [FlatRow], edit rng: random.Rng) -> Terms {
  key_size = if rng.below(4) == 0 { 2 } else { 1 }
  all_columns = List<Size>.filled_by(rows[0].cells.size, column => column)
  columns = rng.sample(all_columns, key_size + 1 + rng.below(3))
  dependency = Dependency { key: columns[..key_size], facts: columns[key_size..] }
  var terms = Terms { dependency, majority: if rng.below(4) == 0 { 67 } else { 50 } }
  for key in by_hand.disputed_keys(rows, dependency) {
    if rng.below(10) == 0 {
      terms.skip.add(key)
      continue
    }

    for column in dependency.facts {
      if rng.below(4) == 0 { continue }
      known = rows[rng.below(rows.size)].cells[column]
      terms.choices.get_or_insert(key, Map())[column] = if rng.below(4) == 0 {
        drawn_cell(edit rng, 4)
      } else {
        known
      }
    }
  }

  terms
}
