// Splitting a table into collections, and undoing that.
import error
import json { Json }
import server/http { Created, Reply, Request, Response, SignedIn }
import server/verbs { Verbs }
import ../access { Table }
import ../disagreements { Dispute }
import ../flat { Name }
import ../layout { CollectionName, Refusal, Split }
import ../state { database, State, write_table }
import ./wire

pub fn add_routes(edit router: http.Router<Text>) {
  router.read("GET /tables/:id/collections", list)
  router.with(wire.whole_table, group => {
    group.write("POST /tables/:id/collections", create)
    group.write("DELETE /tables/:id/collections/:name", undo)
  })
}

data CollectionView is Json {
  name: Text,
  key: List<Name>,
  facts: List<Name>,
  record_count: Int,
  path: Text,
}

fn view(state: State, table: Table, split: Split) -> CollectionView {
  CollectionView {
    name: split.name,
    key: wire.names_of(table.header, split.dependency.key),
    facts: wire.names_of(table.header, split.dependency.facts),
    record_count: state.contents.record_count(table, split),
    path: "/tables/{table.id}/collections/{split.name}",
  }
}

data CollectionList is Json { base_columns: List<Name>, collections: List<CollectionView> }

fn list(caller: SignedIn<Text>, request: Request, id: Str) -> CollectionList {
  database.read(request, state => {
    table = state.catalog.open(caller, id, :use_data)
    layout = state.contents.layout(table)
    CollectionList {
      base_columns: wire.names_of(table.header, layout.base),
      collections: layout.splits.map(split => view(state, table, split)),
    }
  })
}

data NewCollection is Json { name: CollectionName, key: List<Text>, facts: List<Text> }

fn create(caller: SignedIn<Text>, request: Request, id: Str, new: NewCollection) -> Response {
  write_table(request, caller, id, :manage, (state, _, table) => {
    split = Split {
      name: new.name,
      dependency: wire.dependency_of(table.header, new.key, new.facts),
    }

    layout = state.contents.layout(table).with_split(split) catch refusal {
      fail error.conflict("{explain(refusal)}", code: "{refusal}")
    }

    if not state.contents.rearrange(table, layout) {
      return wire.contradicted(table.header, [
        Dispute(split.dependency, state.contents.all_rows(table)),
      ])
    }

    Created(view(state, table, split)).respond()
  })
}

table explain(refusal: Refusal) -> Literal {
  :name_taken           => "The table already has a collection of that name."
  :too_many_collections => "The table has as many collections as it may."
  :empties_collection   => "That would leave another collection with no facts."
  :circular             => "Those facts already determine that key, through another collection."
}

// A dependency may have held by chance. This lets its rows differ again, and loses no cell.
fn undo(caller: SignedIn<Text>, request: Request, id: Str, name: Str) -> Response {
  write_table(request, caller, id, :manage, (state, _, table) => {
    state.contents.undo(table, state.contents.split_named(table, name))
    http.empty(204)
  })
}
