// What the tables hold. Each function takes a `Table`, which only access.stet gives out.
//
// A fact that has been split out is stored once, in a record, and a flat row is joined whenever
// it's read. Unless it claims otherwise, a function that fails may have made some of its edits,
// which the store then discards.
part contents/batches
part contents/bulk_settling
part contents/collections
part contents/confirming
part contents/erasing
part contents/rearranging
part contents/record_edits
part contents/settling
part contents/shown
part contents/writes

import error
import json { Json }
import sha256
import server/saved_state { Tx }
import server/store
import ./access { Purpose, Table }
import ./codes
import ./disagreements { Dispute }
import ./flat { Cell, Edits, FlatRow, Row, RowChange, pick }
import ./layout { Dependency, Layout, Split }
import ./quota
import ./settlements { Entry, Rewrite, Terms }
import ./splitting { Collection, Parts }

// A table's id, and the number of one of its rows or records.
type Id = (Text, Int)

// `cells` has the layout's base columns, and `links` has the row's record for each of its splits.
data StoredRow { cells: Row, links: List<Int> }

data RowIndexes { record: store.Index<Id> }

RowIndexes is store.Indexes<Id, StoredRow> {
  fn add_keys(edit self, id: Id, row: StoredRow) {
    claim every key: Id {
      @record.has(key) == ((old @record).has(key) or (key.0 == id.0 and row.links.has(key.1)))
    }

    for link in row.links { @record.add((id.0, link)) }
  }
}

data StoredRecord { collection: Text, key: Row, facts: Row }

// A key's cells may be longer than an index allows, so it's found by its hash.
type KeyLookup = (Text, Text, [u8; 32])

fn key_lookup(table_id: Str, collection: Str, key: [Cell]) -> KeyLookup {
  (table_id, collection, sha256.sha256(json.encode(key)))
}

data RecordIndexes { collection: store.Index<(Text, Text)>, key: store.Index<KeyLookup> }

RecordIndexes is store.Indexes<Id, StoredRecord> {
  fn add_keys(edit self, id: Id, record: StoredRecord) {
    @collection.add((id.0, record.collection))
    if not flat.is_blank(record.key) {
      @key.add_unique(key_lookup(id.0, record.collection, record.key))
    }
  }
}

// Rows and records are numbered from 1, and a number is never used again. They're counted
// here, since the store's own counts are slow in a change that has made many edits.
data Usage {
  rows: Int,
  records: Int = 0,
  last_row_id: Int,
  last_record_id: Int = 0,
  text_bytes: Int,
}

pub type Contents {
  layouts: store.Table<Text, Frozen<Layout>> = store.Table(),
  usage: store.Table<Text, Usage> = store.Table(),
  rows: store.Table<Id, StoredRow, store.InMemory, RowIndexes> = store.Table(),
  records: store.Table<Id, StoredRecord, store.InMemory, RecordIndexes> = store.Table(),
  erasures: store.Table<Text, Moment, store.InMemory, ErasureIndexes> = store.Table(),
}

pub Contents is store.Tables { may edit }

pub fn Contents.new() -> Contents { Contents {} }

pub fn Contents.add_table(edit self, table: Table, rows: [Row]) {
  require rows.all(row => row.size == table.header.size)
  claim if succeeds {
    every at, cells in rows { @shown((table.id, at + 1)) == cells }
  }

  claim @spares_other_tables(old self, table.id)

  text_bytes = rows.sum(row => flat.text_bytes(row))
  quota.check_size(rows.size, table.header.size, text_bytes)
  @layouts.insert(table.id, Frozen.of(Layout.unsplit(table.header.size)))
  @usage.insert(table.id, Usage { rows: rows.size, last_row_id: rows.size, text_bytes })
  for index, cells in rows {
    @rows.insert((table.id, index + 1), StoredRow { cells, links: [] })
  }
}

pub fn Contents.layout(self, table: Table) -> Frozen<Layout> {
  @layouts.get(table.id) else panic("every table has a layout")
}

pub fn Contents.row_count(self, table: Table) -> Int { @rows.count_under(table.id) }

pub fn Contents.row(self, table: Table, id: Int) -> FlatRow {
  claim succeeds == (@rows.row((table.id, id)) is not none)
  claim if succeeds { result.id == id and @shown((table.id, id)) == result.cells }

  @joined(table, id, error.found(@rows.get((table.id, id))))
}

pub fn Contents.all_rows(self, table: Table) -> List<FlatRow> {
  claim every row in result { @shown((table.id, row.id)) == row.cells }
  claim every id: Int {
    if @rows.row((table.id, id)) is not none {
      any row in result { row.id == id }
    }
  }

  @rows.all().under(table.id).map(row => @joined(table, row.key().1, row.value()))
}

pub fn Contents.row_page(self, table: Table, cursor: Str, limit: Int) -> store.Page<FlatRow> {
  @rows.all().under(table.id).page(cursor, limit, ((_, id), stored) => @joined(table, id, stored))
}

fn Contents.joined(self, table: Table, id: Int, stored: StoredRow) -> FlatRow {
  claim result.id == id
  claim if @rows.row((table.id, id)) == stored { @shown((table.id, id)) == result.cells }

  facts = stored.links.map(link => {
    @records.read((table.id, link), record => record.facts) else panic("every link has its record")
  })

  FlatRow { id, cells: @layout(table).join(stored.cells, facts) }
}

// A blank key leads to no record by itself. It only finds `link`, which is the record that the row
// in question has now, and only if that has the same key.
fn Contents.find_record(
  self,
  table: Table,
  collection: Str,
  key: [Cell],
  link: Int? = none,
) -> (Id, StoredRecord)? {
  claim if result is some((id, record)) {
    id.0 == table.id
      and @records.row(id) == record
      and record.collection == collection
      and record.key == key
  }

  if flat.is_blank(key) {
    id: Id = (table.id, try link)
    linked = try @records.get(id)
    return if linked.collection == collection and linked.key == key { (id, linked) } else { none }
  }

  found = try @records.find(it => it.key, key_lookup(table.id, collection, key))
  if found.1.key != key { panic("no two keys have the same hash") }
  found
}

// Returns the new record's number.
fn Contents.add_record(edit self, table: Table, take record: StoredRecord) -> Int {
  claim @records.row((table.id, result)) == old record
  claim (old @records).row((table.id, result)) is none
  claim every id: Id {
    id == (table.id, result) or @records.row(id) == (old @records).row(id)
  }

  claim identical(@rows, old @rows) and identical(@layouts, old @layouts)

  now = @change_usage(table, usage => {
    usage.records += 1
    usage.last_record_id += 1
  })

  @records.insert((table.id, now.last_record_id), record)
  now.last_record_id
}

fn Contents.usage_of(self, table: Table) -> Usage {
  @usage.get(table.id) else panic("every table has its usage")
}

fn Contents.change_usage(edit self, table: Table, change: fn(edit Usage)) -> Usage {
  var usage = @usage_of(table)
  change(edit usage)
  @usage.put(table.id, usage)
  usage
}

// `may` says whether the user whom the change is for may use a table for a purpose.
pub fn Contents.guard_changes(self, before: Contents, edit tx: Tx, may: fn(Str, Purpose) -> Bool) {
  // Comparing a large table's rows is slow, so one walk serves all the rules about them.
  var edited_tables = Set<Text>(), touched_records = Set<Id>(), joined_records = Set<Id>()
  _ = @rows.all_changes(before.rows, (id, was, now) => {
    edited_tables.add(id.0)
    for link in new_links(was, now) { joined_records.add((id.0, link)) }
    for link in new_links(now, was) { touched_records.add((id.0, link)) }
    true
  })

  touched_records.add_all(joined_records)
  var blanked_records = Set<Id>()
  _ = @records.all_changes(before.records, (id, was, now) => {
    edited_tables.add(id.0)
    touched_records.add(id)
    if was is some(from) and now is some(to) and is_blanked(from.key, to.key) {
      blanked_records.add(id)
    }

    true
  })

  // Looking up a record or its rows is slow too, so one look at each serves both of these rules.
  var links_hold = true, blanks_apart = true
  for id in touched_records {
    is_blank = @records.read(id, record => flat.is_blank(record.key))
    must_be_alone = is_blank == true and (joined_records.has(id) or blanked_records.has(id))
    users = @count_users(id, up_to: if must_be_alone { 2 } else { 1 })
    if (is_blank is none) != (users == 0) { links_hold = false }
    if users > 1 { blanks_apart = false }
  }

  tx.guard_rule("a record is kept just while a row links to it", links_hold)
  tx.guard_rule("no row is given a blank-keyed record that another row has", blanks_apart)

  by_staff = edited_tables.all(id => may(id, :use_data) or before.erasures.has(id))
  tx.guard_rule("only its owner and staff change a table's data, until it's deleted", by_staff)

  by_owner = @layouts.all_changes(before.layouts, (id, _, _) => may(id, :manage))
    and @erasures.all_changes(before.erasures, (id, was, _) => was is not none or may(id, :manage))
  tx.guard_rule("only its owner restructures a table, or has it erased", by_owner)
}

fn is_blanked(key: [Cell], new_key: [Cell]) -> Bool {
  not flat.is_blank(key) and flat.is_blank(new_key)
}

// The links that `to` has and `from` doesn't.
fn new_links(from: StoredRow?, to: StoredRow?) -> List<Int> {
  row = to else return []
  row.links.filter(link => not (from is some(other) and other.links.has(link)))
}

// This is slow in a change that has made many edits, so ask once for each record, and not each row.
fn Contents.count_users(self, record: Id, up_to: Size) -> Int {
  @rows.all_with_key(it => it.record, record).limit(up_to).keys().size
}

fn Contents.is_used(self, record: Id) -> Bool { @count_users(record, up_to: 1) > 0 }
