// The stored data. It's kept in memory, and each change is synced to disk before its response is
// sent.
import server/http { Request, Response, SignedIn }
import server/saved_state { Tx }
import server/store
import ./access { Catalog, Purpose, Table }
import ./contents { Contents }

pub type State { pub catalog: Catalog = Catalog(), pub contents: Contents = Contents() }
pub State is store.Tables

pub const database = saved_state.Database<State>.new()

// Makes a route's change to a table. A repeat under an idempotency key skips the change and gets
// the first reply, so the table is opened before it too.
pub fn write_table(
  request: Request,
  caller: SignedIn<Text>,
  id: Str,
  purpose: Purpose,
  change: saved_state.EditWith<State, Table, Response>,
) -> Response {
  _ = database.state().catalog.open(caller, id, purpose)
  database.write(request, caller, (state, tx) => {
    table = state.catalog.open(caller, id, purpose)
    change(edit state, edit tx, table)
  })
}

// Takes a removed member off every table's staff. The library calls it as that member.
pub fn State.remove_member(edit self, edit tx: Tx, _member_id: Str) {
  State { catalog: _, contents: _ } = self  // A new field won't compile until it's listed here.
  @catalog.remove_member(tx)
}

pub State is saved_state.Stored {
  keeps_members = true

  // This runs after every change, whichever route made it. If a rule is broken, nothing is saved.
  fn rules(before: State, after: State, edit tx: Tx) {
    after.guard_changes(before, edit tx)

    has_left = tx.members.get(tx.user_id) is none
    tx.guard_rule(
      "a table's owner has an account",
      not has_left or after.catalog.count_owned(tx.user_id) == 0,
    )
  }
}

fn State.guard_changes(self, before: State, edit tx: Tx) {
  State { catalog, contents } = self
  catalog.guard_changes(before.catalog, edit tx)

  // A new table is only in the catalog afterward, and a deleted one only before.
  user_id = copy tx.user_id
  contents.guard_changes(before.contents, edit tx, (id, purpose) => {
    before.catalog.allows(user_id, id, purpose) or catalog.allows(user_id, id, purpose)
  })
}
