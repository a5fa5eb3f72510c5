// The routes for whole tables.
import json { Json }
import server/http { Created, Reply, Request, Response, SignedIn }
import server/verbs { Verbs }
import ../access { Table }
import ../flat { Header, Name }
import ../state { database }

pub fn add_routes(edit router: http.Router<Text>) {
  router.read("GET /tables", list)
  router.write("POST /tables", create)
}

data TableView is Json { id: Text, name: Text, columns: Header }
data TableList is Json { tables: List<TableView> }

fn view(table: Table) -> TableView {
  TableView { id: table.id, name: table.name, columns: table.header }
}

fn list(caller: SignedIn<Text>, request: Request) -> TableList {
  database.read(request, state => {
    tables = state.catalog.ids_for(caller).map(id => view(state.catalog.open(caller, id)))
    TableList { tables }
  })
}

data NewTable is Json { name: Name, columns: Header }

fn create(caller: SignedIn<Text>, request: Request, new: NewTable) -> Response {
  database.write(request, caller, (state, tx) => {
    Created(view(state.catalog.add(edit tx, new.name, new.columns))).respond()
  })
}
