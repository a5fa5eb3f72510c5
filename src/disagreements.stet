// Finds the rows that stand in the way of a split.
import ./bookmarks { Bookmark, Page, Spot }
import ./flat { Cell, FlatRow, Row, pick }
import ./layout { Dependency }

// What some of the rows with this key say that its facts are. `key_row` is the key's first row.
pub data Version { key: Row, facts: Row, rows: List<Int>, key_row: Int }

fn Version.spot(self) -> Spot { Spot.of_version(@key_row, @rows) }

// Every version of each key that has several, and isn't blank. A key's versions are together,
// commonest first.
pub fn find(dependency: Dependency, rows: [FlatRow]) -> List<Version> {
  versions_in(grouped(dependency, rows))
}

// The numbers of the rows whose keys aren't blank, by their key and then by their facts.
type Groups = Map<Row, Map<Row, List<Int>>>

fn grouped(dependency: Dependency, rows: [FlatRow]) -> Groups {
  var by_key: Groups = Map()
  for row in rows {
    key = pick(row.cells, dependency.key)
    if flat.is_blank(key) { continue }
    edit by_facts = by_key.get_or_insert(key, Map())
    by_facts.get_or_insert(pick(row.cells, dependency.facts), []).push(row.id)
  }

  by_key
}

fn versions_in(by_key: Groups) -> List<Version> {
  var found = List<Version>()
  for key, by_facts in by_key {
    if by_facts.size == 1 { continue }
    key_row = by_facts.map((_, ids) => ids[0])[0]
    var versions = by_facts.map((facts, ids) => Version { key, facts, rows: ids, key_row })
    versions.sort_by(version => -version.rows.size)
    found.append(versions)
  }

  found
}

// A page of what `find` gives.
pub fn page(
  dependency: Dependency,
  rows: [FlatRow],
  from: Bookmark?,
  limit: Size,
) -> Page<Version> {
  by_key = grouped(dependency, rows)
  var agreed = List<Spot>()
  for _, by_facts in by_key {
    if by_facts.size > 1 { continue }
    for _, ids in by_facts { agreed.push(Spot.of_key(ids)) }
  }

  bookmarks.page(versions_in(by_key), version => version.spot(), agreed, from, limit)
}

// The versions that stand in the way of a dependency, if any.
pub data Dispute { dependency: Dependency, versions: List<Version> }

pub fn Dispute.new(dependency: Dependency, rows: [FlatRow]) -> Dispute {
  Dispute { dependency, versions: find(dependency, rows) }
}

// The fewest rows that have to change for each key to have one value of the fact at this position.
pub fn rows_to_settle(versions: [Version], position: Size) -> Int {
  versions.chunks_by(version => version.key).sum(of_key => {
    var counts = Map<Cell, Int>()
    for version in of_key {
      counts.get_or_insert(version.facts[position], 0) += version.rows.size
    }

    counts.values().sum() - (counts.values().max() else panic("a key has a version"))
  })
}
