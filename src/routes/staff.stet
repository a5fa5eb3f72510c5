// The client's staff, whom a table's owner lets read and write its data.
import error
import json { Json }
import server/http { Request, Response, SignedIn }
import server/verbs { Verbs }
import ../access
import ../state { database, write_table }

pub fn add_routes(edit router: http.Router<Text>) {
  router.read("GET /tables/:id/staff", list)
  router.write("PUT /tables/:id/staff/:member", add)
  router.write("DELETE /tables/:id/staff/:member", remove)
}

data Person is Json { id: Text, name: Text }
data StaffList is Json { staff: List<Person> }

fn list(caller: SignedIn<Text>, id: Str) -> StaffList {
  table = database.state().catalog.open(caller, id, :manage)
  members = database.members()

  // A member who has just deleted their account stays in the list until the cleanup has run.
  StaffList {
    staff: table.staff.filter_map(member => Person {
      id: member,
      name: (try members.get(member)).name,
    }),
  }
}

// A member is added by their account's id, which can't be guessed as their name could. So a
// stranger can't put a lookalike table in their list.
fn add(caller: SignedIn<Text>, request: Request, id: Str, member: Str) -> Response {
  write_table(request, caller, id, :manage, (state, tx, table) => {
    state.catalog.add_staff(table, error.found(tx.members.get(member)).id)
    http.empty(204)
  })
}

fn remove(caller: SignedIn<Text>, request: Request, id: Str, member: Str) -> Response {
  purpose = access.purpose_of_removing(caller, member)
  write_table(request, caller, id, purpose, (state, _, table) => {
    state.catalog.remove_staff(table, member)
    http.empty(204)
  })
}
