// The flat shape, which reads and writes the same however the table has been split.
import json { Json }
import server/http { Request, Response, SignedIn }
import server/verbs { Verbs }
import ../access { Table }
import ../contents { NeedsConfirmation, SharedChange }
import ../flat { FlatRow, RowChange }
import ../state { database, write_table }
import ./cursors
import ./wire { NamedCells, Paging }

pub fn add_routes(edit router: http.Router<Text>) {
  router.read("GET /tables/:id/rows", list)
  router.read("GET /tables/:id/rows/:row", show)
  router.write("DELETE /tables/:id/rows/:row", delete)

  // Every row of a table may show the fact that one of these changes.
  router.with(wire.whole_table, group => {
    group.write("POST /tables/:id/rows", create)
    group.write("PATCH /tables/:id/rows/:row", update)
  })
}

data RowView is Json { id: Int, cells: NamedCells }
data RowList { rows: List<RowView>, next: Text? }
RowList is Json { writes_null = true }

fn view(table: Table, row: FlatRow) -> RowView {
  RowView { id: row.id, cells: wire.named(table.header, row.cells) }
}

fn list(caller: SignedIn<Text>, request: Request, id: Str, paging: Paging) -> RowList {
  database.read(request, state => {
    table = state.catalog.open(caller, id, :use_data)
    listing = cursors.of_rows(table)
    page = state.contents.row_page(table, listing.position(paging.from), paging.limit)
    RowList { rows: page.items.map(row => view(table, row)), next: listing.next(page.next) }
  })
}

fn show(caller: SignedIn<Text>, request: Request, id: Str, row: Int) -> RowView {
  database.read(request, state => {
    table = state.catalog.open(caller, id, :use_data)
    view(table, state.contents.row(table, row))
  })
}

data RowWrite is Json { cells: NamedCells, confirm: Text? = none }
data WrittenView is Json { id: Int, cells: NamedCells, affected_rows: List<Int> }

fn create(caller: SignedIn<Text>, request: Request, id: Str, body: RowWrite) -> Response {
  write(caller, request, id, none, body)
}

fn update(caller: SignedIn<Text>, request: Request, id: Str, row: Int, body: RowWrite) -> Response {
  write(caller, request, id, row, body)
}

fn write(caller: SignedIn<Text>, request: Request, id: Str, row: Int?, body: RowWrite) -> Response {
  write_table(request, caller, id, :use_data, (state, _, table) => {
    edits = wire.edits_of(table.header, body.cells)
    written = state.contents.write_row(
      table, row, edits, body.confirm,
    ) catch NeedsConfirmation(refusal) {
      return ask_to_confirm(table, refusal)
    }

    reply = WrittenView {
      id: written.row.id,
      cells: wire.named(table.header, written.row.cells),
      affected_rows: contents.affected_rows(written.effects.changes),
    }

    http.json_of(if row is none { 201 } else { 200 }, reply)
  })
}

data ChangeView is Json { collection: Text, key: NamedCells, before: NamedCells, after: NamedCells }

fn change_view(table: Table, change: SharedChange) -> ChangeView {
  facts = wire.names_of(table.header, change.split.dependency.facts)
  ChangeView {
    collection: change.split.name,
    key: wire.named(wire.names_of(table.header, change.split.dependency.key), change.key),
    before: wire.named(facts, change.before),
    after: wire.named(facts, change.after),
  }
}

data RelinkedView is Json { id: Int, before: NamedCells, after: NamedCells }

fn relinked_view(table: Table, row: RowChange) -> RelinkedView {
  names = wire.names_of(table.header, row.columns)
  RelinkedView {
    id: row.id,
    before: wire.named(names, row.before),
    after: wire.named(names, row.after),
  }
}

data Warning is Json {
  error: Text,
  message: Text,
  changes: List<ChangeView>,
  relinked_rows: List<RelinkedView>,
  has_more_relinked_rows: Bool,
  affected_rows: List<Int>,
  confirm: Text,
}

fn ask_to_confirm(table: Table, refusal: NeedsConfirmation) -> Response {
  effects = refusal.effects
  affected_rows = contents.affected_rows(effects.changes)
  others = affected_rows.size.with_noun("other row", "other rows")
  warning = Warning {
    error: "needs_confirmation",
    message: "This would also change {others}. To go ahead, send it again with `confirm`.",
    changes: effects.changes.map(change => change_view(table, change)),
    relinked_rows: effects.relinked.first_items(wire.sample_size)
      .map(row => relinked_view(table, row)),
    has_more_relinked_rows: effects.relinked.size > wire.sample_size,
    affected_rows,
    confirm: refusal.confirmation,
  }

  http.json(409, json.encode(warning))
}

fn delete(caller: SignedIn<Text>, request: Request, id: Str, row: Int) -> Response {
  write_table(request, caller, id, :use_data, (state, _, table) => {
    state.contents.remove_row(table, row)
    http.empty(204)
  })
}
