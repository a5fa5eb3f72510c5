// What the stored parts mean in the flat shape. Only claims and proofs use this.
part of contents

// What a row shows in the flat shape, or none if it or one of its parts isn't stored. Flat
// reads claim to give this, and each write says what it does to it.
spec fn Contents.shown(self, id: Id) -> [Cell]? {
  row = try @rows.row(id)
  layout = try @layouts.row(id.0)
  if any link in row.links { @records.row((id.0, link)) is none } { return none }
  layout.joined(row.cells, @facts_of(id, row))
}

spec fn Contents.facts_of(self, id: Id, row: StoredRow) -> [Row] {
  opaque

  claim result.size == row.links.size
  claim every at, link in row.links { result[at] == @facts_in((id.0, link)) }

  row.links.map(link => @facts_in((id.0, link)))
}

spec fn Contents.facts_in(self, record: Id) -> Row {
  opaque
  @records.row(record)?.facts else []
}

// A row that couldn't be read before is left out, and `guard_changes` lets no such row be saved.
spec fn Contents.shows_the_same(self, before: Contents, id: Id) -> Bool {
  if before.shown(id) is some(cells) { @shown(id) == cells }
}

// Whether the row `id` is stored as the parts of `cells`.
spec fn Contents.stores(self, id: Id, cells: [Cell]) -> Bool {
  @rows.row(id) is some(row)
    and @layouts.row(id.0) is some(layout)
    and cells.size == layout.width
    and flat.is_part(row.cells, cells, layout.base)
    and row.links.size == layout.splits.size
    and every at, link in row.links {
      @records.row((id.0, link)) is some(record)
        and flat.is_part(record.facts, cells, layout.splits[at].dependency.facts)
    }
}

proof fn parts_show_their_row(contents: Contents, id: Id, cells: Row) {
  require contents.stores(id, cells)
  claim contents.shown(id) == cells
}

// Whether the row `id` is still stored as it was, and links to the same facts.
spec fn Contents.spares(self, before: Contents, id: Id) -> Bool {
  if before.rows.row(id) is some(row) {
    @rows.row(id) == row and every link in row.links {
      if before.records.row((id.0, link)) is some(record) {
        @records.row((id.0, link))?.facts == record.facts
      }
    }
  }
}

proof fn same_parts_show_the_same(after: Contents, before: Contents, id: Id) {
  require after.spares(before, id) and after.layouts.row(id.0) == before.layouts.row(id.0)
  claim after.shows_the_same(before, id)
}

// Whether every table but this one has the layout, rows and records that it had.
spec fn Contents.spares_other_tables(self, before: Contents, table_id: Str) -> Bool {
  every id: Id {
    if id.0 != table_id {
      @layouts.row(id.0) == before.layouts.row(id.0)
        and @rows.row(id) == before.rows.row(id)
        and @records.row(id) == before.records.row(id)
    }
  }
}
