// The flat shape, which reads and writes the same however the table has been split.
import json { Json }
import server/http { Request, Response, SignedIn }
import server/verbs { Verbs }
import ../access { Table }
import ../flat { FlatRow }
import ../state { database }
import ./wire { NamedCells, Paging }

pub fn add_routes(edit router: http.Router<Text>) {
  router.read("GET /tables/:id/rows", list)
  router.read("GET /tables/:id/rows/:row", show)
  router.write("DELETE /tables/:id/rows/:row", delete)
  router.write("POST /tables/:id/rows", create)
  router.write("PATCH /tables/:id/rows/:row", update)
}

data RowView is Json { id: Int, cells: NamedCells }
data RowList { rows: List<RowView>, next: Text? }
RowList is Json { writes_null = true }

fn view(table: Table, row: FlatRow) -> RowView {
  RowView { id: row.id, cells: wire.named(table.header, row.cells) }
}

fn list(caller: SignedIn<Text>, request: Request, id: Str, paging: Paging) -> RowList {
  database.read(request, state => {
    table = state.catalog.open(caller, id, :use_data)
    page = state.contents.row_page(table, paging.from, paging.limit)
    RowList { rows: page.items.map(row => view(table, row)), next: page.next }
  })
}

fn show(caller: SignedIn<Text>, request: Request, id: Str, row: Int) -> RowView {
  database.read(request, state => {
    table = state.catalog.open(caller, id, :use_data)
    view(table, state.contents.row(table, row))
  })
}

data RowWrite is Json { cells: NamedCells }

fn create(caller: SignedIn<Text>, request: Request, id: Str, body: RowWrite) -> Response {
  write(caller, request, id, none, body)
}

fn update(caller: SignedIn<Text>, request: Request, id: Str, row: Int, body: RowWrite) -> Response {
  write(caller, request, id, row, body)
}

fn write(caller: SignedIn<Text>, request: Request, id: Str, row: Int?, body: RowWrite) -> Response {
  database.write(request, caller, (state, _) => {
    table = state.catalog.open(caller, id, :use_data)
    row_id = state.contents.write_row(table, row, wire.edits_of(table.header, body.cells))
    http.json_of(
      if row is none { 201 } else { 200 },
      view(table, state.contents.row(table, row_id)),
    )
  })
}

fn delete(caller: SignedIn<Text>, request: Request, id: Str, row: Int) -> Response {
  database.write(request, caller, (state, _) => {
    state.contents.remove_row(state.catalog.open(caller, id, :use_data), row)
    http.empty(204)
  })
}
