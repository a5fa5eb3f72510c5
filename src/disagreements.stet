// Finds the rows that stand in the way of a split.
import ./flat { Cell, FlatRow, Row, pick }
import ./layout { Dependency }

// What some of the rows with this key say that its facts are. `key_row` is the key's first row.
pub data Version { key: Row, facts: Row, rows: List<Int>, key_row: Int }

// Where a version sorts in the list. Unlike its position, this doesn't go down when earlier ones
// are settled, so a page can start from it.
pub fn Version.place(self) -> List<Int> { [@key_row, -@rows.size, @rows[0]] }

// Every version of each key that has several, and isn't blank. A key's versions are together,
// commonest first.
pub fn find(dependency: Dependency, rows: [FlatRow]) -> List<Version> {
  var by_key = Map<Row, Map<Row, List<Int>>>()
  for row in rows {
    key = pick(row.cells, dependency.key)
    if flat.is_blank(key) { continue }
    edit by_facts = by_key.get_or_insert(key, Map())
    by_facts.get_or_insert(pick(row.cells, dependency.facts), []).push(row.id)
  }

  var found = List<Version>()
  for key, by_facts in by_key {
    if by_facts.size == 1 { continue }
    key_row = by_facts.map((_, ids) => ids[0])[0]
    var versions = by_facts.map((facts, ids) => Version { key, facts, rows: ids, key_row })
    versions.sort_by(version => -version.rows.size)
    found.append(versions)
  }

  found
}

// The versions that stand in the way of a dependency, if any.
pub data Dispute { dependency: Dependency, versions: List<Version> }

pub fn Dispute.new(dependency: Dependency, rows: [FlatRow]) -> Dispute {
  Dispute { dependency, versions: find(dependency, rows) }
}

// The fewest rows that have to change for each key to have one value of the fact at this position.
pub fn rows_to_settle(versions: [Version], position: Size) -> Int {
  versions.chunks_by(version => version.key).sum(of_key => {
    var counts = Map<Cell, Int>()
    for version in of_key {
      counts.get_or_insert(version.facts[position], 0) += version.rows.size
    }

    counts.values().sum() - (counts.values().max() else panic("a key has a version"))
  })
}
