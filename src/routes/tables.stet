// The routes for whole tables.
import error
import json { Json }
import server/http { Created, Reply, Request, Response, SignedIn }
import server/jobs
import server/saved_state { Tx }
import server/verbs { Verbs }
import ../access { Table }
import ../csv_file
import ../flat { Header, Name, Row }
import ../state { database, State }
import ./wire

pub fn add_routes(edit router: http.Router<Text>) {
  router.read("GET /tables", list)
  router.read("GET /tables/:id", show)
  router.with(wire.whole_table, group => {
    group.read("GET /tables/:id/csv", download)
    group.write("DELETE /tables/:id", delete)
    group.with(http.Options { max_body: 80_000_000 }, uploads => {
      uploads.write("POST /tables", create)
      uploads.write("POST /tables/csv", create_from_csv)
    })
  })

  router.background(
    () => jobs.when_due(database, state => state.contents.erasure_times(), erase_some)
  )
}

data TableView is Json { id: Text, name: Text, columns: Header, row_count: Int }
data TableList is Json { tables: List<TableView> }

fn view(state: State, table: Table) -> TableView {
  row_count = state.contents.row_count(table)
  TableView { id: table.id, name: table.name, columns: table.header, row_count }
}

fn list(caller: SignedIn<Text>, request: Request) -> TableList {
  database.read(request, state => {
    tables = state.catalog.ids_for(caller)
      .map(id => view(state, state.catalog.open(caller, id, :use_data)))
    TableList { tables }
  })
}

fn show(caller: SignedIn<Text>, request: Request, id: Str) -> TableView {
  database.read(request, state => view(state, state.catalog.open(caller, id, :use_data)))
}

data NewTable is Json { name: Name, columns: Header, rows: List<Row> = [] }

fn create(caller: SignedIn<Text>, request: Request, new: NewTable) -> Response {
  if new.rows.find_where(row => row.size != new.columns.size) is some(index) {
    fail error.bad_request("Row {index + 1} needs one cell for each column.", code: "ragged_row")
  }

  add_table(caller, request, new.name, new.columns, new.rows)
}

data Naming is http.Query { name: Name }

fn create_from_csv(
  caller: SignedIn<Text>,
  request: Request,
  naming: Naming,
  file: http.Body,
) -> Response {
  upload = request.compute(() => Frozen.of(csv_file.parse(file.bytes)))
  add_table(caller, request, naming.name, upload.header, upload.rows)
}

fn add_table(
  caller: SignedIn<Text>,
  request: Request,
  name: Name,
  header: Header,
  rows: [Row],
) -> Response {
  database.write(request, caller, (state, tx) => {
    table = state.catalog.add(edit tx, name, header)
    state.contents.add_table(table, rows)
    Created(view(state, table)).respond()
  })
}

fn download(caller: SignedIn<Text>, request: Request, id: Str) -> Response {
  database.read(request, state => {
    table = state.catalog.open(caller, id, :use_data)
    file = csv_file.format(table.header, state.contents.all_rows(table))
    http.bytes(200, "text/csv; charset=utf-8", file.into_bytes())
  })
}

fn delete(caller: SignedIn<Text>, request: Request, id: Str) -> Response {
  database.write(request, caller, (state, tx) => {
    tx.allow_when_full()  // This is how room is made.
    table = state.catalog.open(caller, id, :manage)
    state.contents.remove_table(table, tx.now)
    state.catalog.remove(table)
    http.empty(204)
  })
}

fn erase_some(edit state: State, edit _tx: Tx, id: Str) { state.contents.erase_some(id) }
