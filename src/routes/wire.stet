// What the routes' requests and replies have in common.
import error
import json { Json }
import server/http
import ../disagreements { Dispute, Version }
import ../flat { Cell, Edits, Header }
import ../layout { Dependency }

// For the routes that may read or rewrite a whole table.
pub const whole_table = http.Options { cpu: 60s, time_limit: 120s, memory: 2 << 30 }

type PageSize = Int where 1 <= it <= 1_000
pub data Paging { from: Text = "", limit: PageSize = 100 }
pub Paging is http.Query

pub type NamedCells = Map<Text, Cell>

pub fn column_named(header: Header, name: Str) -> Size {
  error.check_field(name, header.find_where(each => each == name), "isn't a column of this table")
}

pub fn edits_of(header: Header, cells: NamedCells) -> Edits {
  Map.of_pairs(cells.map((name, cell) => (column_named(header, name), cell)))
}

pub fn named(names: [flat.Name], cells: [Cell]) -> NamedCells {
  var by_name = Map<Text, Cell>()
  for at, name in names { by_name[name] = cells[at] }
  by_name
}

pub fn names_of(header: Header, columns: [Size]) -> List<flat.Name> {
  columns.map(column => header[column])
}

pub fn dependency_of(header: Header, key: [Text], facts: [Text]) -> Dependency {
  if not (1 <= key.size <= 2) or facts.is_empty() {
    fail error.bad_request(
      "Name one or two key columns, and at least one fact.",
      code: "bad_columns",
    )
  }

  dependency = Dependency {
    key: key.map(name => column_named(header, name)),
    facts: facts.map(name => column_named(header, name)),
  }

  if Set.of(dependency.columns()).size < key.size + facts.size {
    fail error.bad_request("Name each column only once.", code: "bad_columns")
  }

  dependency
}

// How many items a reply shows of a list that comes with it, such as a proposal's disagreements.
pub const sample_size = 20

pub data VersionView is Json { key: NamedCells, facts: NamedCells, rows: List<Int> }

pub fn version_views(
  header: Header,
  dependency: Dependency,
  versions: [Version],
) -> List<VersionView> {
  versions.map(version => VersionView {
    key: named(names_of(header, dependency.key), version.key),
    facts: named(names_of(header, dependency.facts), version.facts),
    rows: version.rows,
  })
}

data Contradiction is Json { error: Text, message: Text, disagreements: List<VersionView> }

pub fn contradicted(header: Header, disputes: [Dispute]) -> http.Response {
  var rows = Set<Int>(), views = List<VersionView>()
  for dispute in disputes {
    for version in dispute.versions { rows.extend(version.rows) }
    sample = dispute.versions.first_items(sample_size - views.size)
    views.append(version_views(header, dispute.dependency, sample))
  }

  body = Contradiction {
    error: "contradicted",
    message: "{rows.size} rows disagree. Settle them first.",
    disagreements: views,
  }

  http.json(409, json.encode(body))
}
