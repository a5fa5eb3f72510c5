// Settling one key.
part of contents

spec fn Contents.shows_key(self, id: Id, key: Row, dependency: Dependency) -> Bool {
  @shown(id) is some(cells) and flat.is_part(key, cells, dependency.key)
}

// Gives these facts to every row that has this key, and returns the rows that had others.
pub fn Contents.settle(
  edit self,
  table: Table,
  dependency: Dependency,
  key: Row,
  facts: Row,
) -> List<Int> {
  claim if fails { identical(self, old self) }
  claim if flat.is_blank(key) { fails }

  // Only the rows that it returns change, and each of them had this key and other facts.
  claim if succeeds {
    every id: Id {
      (id.0 == table.id and result.has(id.1)) or @shows_the_same(old self, id)
    }
  }

  claim if succeeds {
    every id in result {
      (old self).shown((table.id, id)) is some(cells)
        and flat.is_part(key, cells, dependency.key)
        and not flat.is_part(facts, cells, dependency.facts)
    }
  }

  // Every row that had the key still has it.
  claim every id: Int {
    if (old self).shows_key((table.id, id), key, dependency) {
      @shows_key((table.id, id), key, dependency)
    }
  }

  claim every id: Id { (@rows.row(id) is none) == ((old @rows).row(id) is none) }
  claim identical(@layouts, old @layouts)

  if flat.is_blank(key) {
    fail error.conflict("A blank key identifies nobody. Edit each row instead.", code: "blank_key")
  }

  dissenting = @dissenting_rows(table, dependency, key, facts)
  var edits = Map<Size, Cell>()
  for at, column in dependency.facts { edits[column] = facts[at] }

  var draft = copy self
  draft.put_edited_rows(table, dissenting, edits) catch AffectsOthers(shared) {
    fail error.conflict(
      "Row {shared.row} shares one of those facts with rows that have another key. Edit that row instead.",
      code: "affects_other_rows",
    )
  }

  ids = dissenting.map(row => row.id)
  draft.check_key_is_kept(table, ids, dependency, key)
  prove every id: Id {
    if draft.spares(self, id) { draft.shows_the_same(self, id) }
  } by {
    same_parts_show_the_same(draft, self, id)
  }

  self = draft
  ids
}

// The rows that have this key and other facts. Fails if no row has the key.
fn Contents.dissenting_rows(
  self,
  table: Table,
  dependency: Dependency,
  key: Row,
  facts: Row,
) -> List<FlatRow> {
  claim if succeeds {
    every row in result {
      @shown((table.id, row.id)) == row.cells
        and flat.is_part(key, row.cells, dependency.key)
        and not flat.is_part(facts, row.cells, dependency.facts)
    }
  }

  group = @all_rows(table).filter(row => pick(row.cells, dependency.key) == key)
  if group.is_empty() {
    fail error.conflict("No row has that key.", code: "no_such_key")
  }

  group.filter(row => pick(row.cells, dependency.facts) != facts)
}

// A column of the key may have followed one of the facts, as a city does its zip code.
fn Contents.check_key_is_kept(self, table: Table, ids: [Int], dependency: Dependency, key: Row) {
  claim if succeeds {
    every id in ids { @shows_key((table.id, id), key, dependency) }
  }

  for id in ids {
    if pick(@cells_of(table, id), dependency.key) != key {
      fail error.conflict(
        "Those facts would give row {id} another key. Edit that row instead.",
        code: "changes_key",
      )
    }
  }
}
