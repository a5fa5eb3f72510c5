// Which tables there are, and who may do what with each. The only way to a table is `Catalog.open`,
// or to have just added it.
import error
import server/http { SignedIn }
import server/saved_state { Tx }
import server/store
import ./flat { Header, Name }

const max_tables_per_owner = 100

// The owner is the developer who uploaded the table.
data Entry { owner: Text, name: Name, header: Header }

data EntryIndexes { owner: store.Index<Text> }

EntryIndexes is store.Indexes<Text, Entry> {
  fn add_keys(edit self, _id: Text, entry: Entry) { @owner.add(entry.owner) }
}

pub type Catalog { entries: store.Table<Text, Entry, store.InMemory, EntryIndexes> = store.Table() }
pub Catalog is store.Tables { may edit }

pub fn Catalog.new() -> Catalog { Catalog {} }

// A table that the caller has been let into.
pub check Table { pub id: Text, pub name: Name, pub header: Header }

fn opened(id: Str, entry: Entry) -> Table { Table { id, name: entry.name, header: entry.header } }

// Someone else's table gets 404, as if it didn't exist.
pub fn Catalog.open(self, caller: SignedIn<Text>, id: Str) -> Table {
  claim succeeds == (@entries.row(id) is some(saved) and saved.owner == caller.id)
  claim if succeeds { result.id == id }

  entry = error.found(@entries.get(id))
  if entry.owner != caller.id { fail error.not_found() }
  opened(id, entry)
}

// The ids of the caller's tables, oldest first.
pub fn Catalog.ids_for(self, caller: SignedIn<Text>) -> List<Text> {
  @entries.all_with_key(it => it.owner, caller.id).keys()
}

pub fn Catalog.add(edit self, edit tx: Tx, name: Name, header: Header) -> Table {
  if @count_owned(tx.user_id) >= max_tables_per_owner {
    fail error.conflict("You may own {max_tables_per_owner} tables.", code: "too_many_tables")
  }

  id = tx.new_id()
  entry = Entry { owner: tx.user_id, name, header }
  @entries.insert(id, entry)
  opened(id, entry)
}

pub fn Catalog.remove(edit self, table: Table) { @entries.remove(table.id) }

pub fn Catalog.count_owned(self, member: Str) -> Int { @entries.count_by(it => it.owner, member) }

// Forgets the member whom the change is for, and returns the tables that they owned.
pub fn Catalog.remove_member(edit self, tx: Tx) -> List<Table> {
  owned = @entries.all_with_key(it => it.owner, tx.user_id).to_list()
  for (id, _) in owned { @entries.remove(id) }
  owned.map(((id, entry)) => opened(id, entry))
}

pub fn Catalog.guard_changes(self, before: Catalog, edit tx: Tx) {
  by_owner = @entries.all_old_rows(before.entries, entry => entry.owner == tx.user_id)
    and @entries.all_new_values(before.entries, entry => entry.owner, id => id == tx.user_id)
  tx.guard_rule("only its owner adds, changes or removes a table", by_owner)
}
