// Finds the rows that stand in the way of a split.
import ./flat { FlatRow, Row, pick }
import ./layout { Dependency }

// What some of the rows with this key say that its facts are.
pub data Version { key: Row, facts: Row, rows: List<Int> }

// Every version of each key that has several. A key's versions are together, commonest first.
pub fn find(dependency: Dependency, rows: [FlatRow]) -> List<Version> {
  var by_key = Map<Row, Map<Row, List<Int>>>()
  for row in rows {
    edit by_facts = by_key.get_or_insert(pick(row.cells, dependency.key), Map())
    by_facts.get_or_insert(pick(row.cells, dependency.facts), []).push(row.id)
  }

  var found = List<Version>()
  for key, by_facts in by_key {
    if by_facts.size == 1 { continue }
    var versions = by_facts.map((facts, ids) => Version { key, facts, rows: ids })
    versions.sort_by(version => -version.rows.size)
    found.append(versions)
  }

  found
}
