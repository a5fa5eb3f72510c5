// Slow, plain models of the rules, on flat rows alone. The tests of contents.stet and its parts
// compare the stored tables with these, so they mustn't call the code that they check.
import ./flat { Edits, FlatRow, Row, pick }
import ./layout { Dependency, Layout }
import ./samples { share_key }

pub fn is_contradicted(rows: [FlatRow], dependency: Dependency) -> Bool {
  rows.any(a => rows.any(b => {
    share_key(a.cells, b.cells, dependency.key)
      and dependency.facts.any(column => a.cells[column] != b.cells[column])
  }))
}

pub fn disputed_keys(rows: [FlatRow], dependency: Dependency) -> List<Row> {
  keys = Set.of(rows.map(row => pick(row.cells, dependency.key))).keys()
  keys.filter(key => is_contradicted(rows_with(rows, dependency.key, key), dependency))
}

pub fn rows_with(rows: [FlatRow], columns: [Size], key: Row) -> List<FlatRow> {
  rows.filter(row => pick(row.cells, columns) == key)
}

// Edits the rows in turn, in the flat shape. A fact that isn't named comes from a row that had its
// key, or else from the first to be given that key.
pub fn settled_by_hand(
  layout: Layout,
  before: [FlatRow],
  ids: [Int],
  edits: Edits,
) -> List<FlatRow> {
  var after = List<FlatRow>()
  for row in before {
    var cells = if ids.has(row.id) { flat.edited(row.cells, edits) } else { copy row.cells }
    for split in layout.splits {
      Dependency { key, facts } = split.dependency
      sources = before + after
      source = sources.first_where(each => share_key(each.cells, cells, key)) else continue
      for column in facts.filter(fact => not edits.has(fact)) {
        cells[column] = source.cells[column]
      }
    }

    after.push(FlatRow { id: row.id, cells })
  }

  after
}

// What each of these rows would show if it were the only one to be edited.
pub fn edited_alone(layout: Layout, before: [FlatRow], ids: [Int], edits: Edits) -> List<FlatRow> {
  ids.flat_map(id => settled_by_hand(layout, before, [id], edits).filter(row => row.id == id))
}

pub fn would_disagree(layout: Layout, before: [FlatRow], ids: [Int], edits: Edits) -> Bool {
  alone = edited_alone(layout, before, ids, edits)
  layout.splits.any(split => is_contradicted(alone, split.dependency))
}
