// The endpoints that a split creates: each collection's records, and the base rows that link to
// them.
import json { Json }
import server/http { Request, Response, SignedIn }
import server/verbs { Verbs }
import ../access { Table }
import ../contents { BaseRow, Contradicted, Record }
import ../layout { Layout, Split }
import ../state { database, write_table }
import ./cursors
import ./wire { NamedCells, Paging }

pub fn add_routes(edit router: http.Router<Text>) {
  router.read("GET /tables/:id/base", list_base)
  router.read("GET /tables/:id/collections/:name", list)
  router.read("GET /tables/:id/collections/:name/:record", show)
  router.with(wire.whole_table, group => {
    group.write("PATCH /tables/:id/collections/:name/:record", update)
  })
}

data BaseView is Json { id: Int, cells: NamedCells, links: Map<Text, Int> }
data BaseList { rows: List<BaseView>, next: Text? }
BaseList is Json { writes_null = true }

fn base_view(table: Table, layout: Layout, row: BaseRow) -> BaseView {
  var links = Map<Text, Int>()
  for position, split in layout.splits { links[split.name] = row.links[position] }
  BaseView {
    id: row.id,
    cells: wire.named(wire.names_of(table.header, layout.base), row.cells),
    links,
  }
}

fn list_base(caller: SignedIn<Text>, request: Request, id: Str, paging: Paging) -> BaseList {
  database.read(request, state => {
    table = state.catalog.open(caller, id, :use_data)
    layout = state.contents.layout(table)
    listing = cursors.of_base(table)
    page = state.contents.base_page(table, listing.position(paging.from), paging.limit)
    BaseList {
      rows: page.items.map(row => base_view(table, layout.value, row)),
      next: listing.next(page.next),
    }
  })
}

data RecordView is Json { id: Int, cells: NamedCells, row_count: Int }
data RecordList { records: List<RecordView>, next: Text? }
RecordList is Json { writes_null = true }

fn view(table: Table, split: Split, record: Record) -> RecordView {
  cells = wire.named(wire.names_of(table.header, split.dependency.columns()), record.cells)
  RecordView { id: record.id, cells, row_count: record.row_count }
}

fn list(
  caller: SignedIn<Text>,
  request: Request,
  id: Str,
  name: Str,
  paging: Paging,
) -> RecordList {
  database.read(request, state => {
    table = state.catalog.open(caller, id, :use_data)
    split = state.contents.split_named(table, name)
    listing = cursors.of_records(table, split)
    page = state.contents.record_page(table, split, listing.position(paging.from), paging.limit)
    RecordList {
      records: page.items.map(record => view(table, split, record)),
      next: listing.next(page.next),
    }
  })
}

fn show(caller: SignedIn<Text>, request: Request, id: Str, name: Str, record: Int) -> RecordView {
  database.read(request, state => {
    table = state.catalog.open(caller, id, :use_data)
    split = state.contents.split_named(table, name)
    view(table, split, state.contents.record(table, split, record))
  })
}

data RecordWrite is Json { cells: NamedCells }

fn update(
  caller: SignedIn<Text>,
  request: Request,
  id: Str,
  name: Str,
  record: Int,
  body: RecordWrite,
) -> Response {
  write_table(request, caller, id, :use_data, (state, _, table) => {
    split = state.contents.split_named(table, name)
    edits = wire.edits_of(table.header, body.cells)
    state.contents.edit_record(table, split, record, edits) catch Contradicted(refusal) {
      return wire.contradicted(table.header, refusal.disputes)
    }

    http.json_of(200, view(table, split, state.contents.record(table, split, record)))
  })
}
