// Who may join, which tables there are, and who may do what with each. The only way to a table is
// `Catalog.open`, or to have just added it.
import error
import settings
import sha256
import server/http { SignedIn }
import server/saved_state { Tx }
import server/store
import ./flat { Header, Name }

const max_tables_per_owner = 100
const max_staff = 1_000

// What someone has to send to get an account, if anything. Hashes are compared, so that the time
// that takes doesn't give away the code's length.
pub type JoinCode { hash: [u8; 32]? }

pub fn JoinCode.from_settings() -> JoinCode {
  JoinCode { hash: settings.secret("JOIN_CODE").map(code => sha256.sha256(code.expose())) }
}

pub fn JoinCode.admits(self, sent: List<u8>?) -> Bool {
  claim result == (@hash is none or (sent is some(code) and @hash == sha256.sha256(code)))

  hash = @hash else return true
  sent is some(code) and sha256.constant_time_eq(hash, sha256.sha256(code))
}

// The owner is the developer who uploaded the table, and the staff are their client's.
data Entry { owner: Text, staff: List<Text> = [], name: Name, header: Header }

data EntryIndexes { owner: store.Index<Text>, person: store.Index<Text> }

EntryIndexes is store.Indexes<Text, Entry> {
  fn add_keys(edit self, _id: Text, entry: Entry) {
    @owner.add(entry.owner)
    @person.add(entry.owner)
    for member in entry.staff { @person.add(member) }
  }
}

pub type Catalog { entries: store.Table<Text, Entry, store.InMemory, EntryIndexes> = store.Table() }
pub Catalog is store.Tables { may edit }

pub fn Catalog.new() -> Catalog { Catalog {} }

// A table that the caller has been let into.
pub check Table { pub id: Text, pub name: Name, pub header: Header, pub staff: List<Text> }

fn opened(id: Str, entry: Entry) -> Table {
  Table { id, name: entry.name, header: entry.header, staff: entry.staff }
}

// Staff may read and write a table's data, and leave it. Everything else is managing it, which is
// for its owner.
pub type Purpose = use_data | manage

pub fn purpose_of_removing(caller: SignedIn<Text>, member: Str) -> Purpose {
  if member == caller.id { :use_data } else { :manage }
}

// A stranger gets 404, as if the table didn't exist.
pub fn Catalog.open(self, caller: SignedIn<Text>, id: Str, purpose: Purpose) -> Table {
  claim succeeds
    == (@entries.row(id) is some(saved)
      and (saved.owner == caller.id or (purpose is :use_data and saved.staff.has(caller.id))))
  claim if succeeds { result.id == id }
  claim if not (@entries.row(id) is some(saved)
      and (saved.owner == caller.id or saved.staff.has(caller.id))) {
    fails error.Error(refusal) and identical(refusal, error.not_found())
  }

  entry = error.found(@entries.get(id))
  if entry.owner != caller.id {
    if not entry.staff.has(caller.id) { fail error.not_found() }
    if purpose is :manage { fail error.forbidden("Only the table's owner may do this.") }
  }

  opened(id, entry)
}

// For the rules that check every change, whether or not its route asked `open` for the right thing.
pub fn Catalog.allows(self, user_id: Str, id: Str, purpose: Purpose) -> Bool {
  entry = @entries.get(id) else return false
  entry.owner == user_id or (purpose is :use_data and entry.staff.has(user_id))
}

// The ids of the tables that the caller owns or works on, oldest first.
pub fn Catalog.ids_for(self, caller: SignedIn<Text>) -> List<Text> {
  @entries.all_with_key(it => it.person, caller.id).keys()
}

pub fn Catalog.add(edit self, edit tx: Tx, name: Name, header: Header) -> Table {
  if @count_owned(tx.user_id) >= max_tables_per_owner {
    fail error.conflict("You may own {max_tables_per_owner} tables.", code: "too_many_tables")
  }

  id = tx.new_id()
  entry = Entry { owner: tx.user_id, name, header }
  @entries.insert(id, entry)
  opened(id, entry)
}

pub fn Catalog.remove(edit self, table: Table) { @entries.remove(table.id) }

fn Catalog.update(edit self, id: Str, change: fn(edit Entry)) {
  if not @entries.update(id, change) { panic("the table was found earlier in this change") }
}

pub fn Catalog.add_staff(edit self, table: Table, member: Str) {
  if table.staff.has(member) { return }
  if table.staff.size >= max_staff {
    fail error.conflict("A table may have {max_staff} staff.", code: "too_many_staff")
  }

  @update(table.id, entry => entry.staff.push(member))
}

pub fn Catalog.remove_staff(edit self, table: Table, member: Str) {
  if not table.staff.has(member) { fail error.not_found() }
  @update(table.id, entry => entry = entry.without(member))
}

fn Entry.without(self, member: Str) -> Entry {
  Entry { ..copy self, staff: @staff.filter(each => each != member) }
}

pub fn Catalog.count_owned(self, member: Str) -> Int { @entries.count_by(it => it.owner, member) }

// Forgets the member whom the change is for, who owns no table.
pub fn Catalog.remove_member(edit self, tx: Tx) {
  for id in @entries.all_with_key(it => it.person, tx.user_id).keys() {
    @update(id, entry => entry = entry.without(tx.user_id))
  }
}

pub fn Catalog.guard_changes(self, before: Catalog, edit tx: Tx) {
  by_owner = @entries.all_changes(before.entries, (_, was, now) => {
    is_leaving = was is some(entry) and now == entry.without(tx.user_id)
    is_leaving
      or ((was is none or was?.owner == tx.user_id) and (now is none or now?.owner == tx.user_id))
  })

  tx.guard_rule("only its owner adds, changes or removes a table", by_owner)
}
