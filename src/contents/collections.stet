// A split table as it's stored: the base rows, and the records that they link to.
part of contents

// `cells` has the layout's base columns, and `links` has the row's record for each of its splits.
pub data BaseRow { id: Int, cells: Row, links: List<Int> }

pub fn Contents.base_page(self, table: Table, cursor: Str, limit: Int) -> store.Page<BaseRow> {
  rows = @rows.all().under(table.id)
  rows.page(cursor, limit, ((_, id), row) => BaseRow { id, cells: row.cells, links: row.links })
}

pub fn Contents.split_named(self, table: Table, name: Str) -> Split {
  layout = @layout(table)
  layout.splits[error.found(layout.position_of(name))]
}

// `cells` has the key and then the facts.
pub data Record { id: Int, cells: Row, row_count: Int }

fn Contents.counted(self, id: Id, stored: StoredRecord) -> Record {
  Record {
    id: id.1,
    cells: stored.key + stored.facts,
    row_count: @rows.count_by(it => it.record, id),
  }
}

pub fn Contents.record_count(self, table: Table, split: Split) -> Int {
  @records.count_by(it => it.collection, (table.id, split.name))
}

pub fn Contents.record_page(
  self,
  table: Table,
  split: Split,
  cursor: Str,
  limit: Int,
) -> store.Page<Record> {
  records = @records.all_with_key(it => it.collection, (table.id, split.name))
  records.page(cursor, limit, (id, stored) => @counted(id, stored))
}

pub fn Contents.record(self, table: Table, split: Split, number: Int) -> Record {
  stored = error.found(@records.get((table.id, number)))
  if stored.collection != split.name { fail error.not_found() }
  @counted((table.id, number), stored)
}

// Whoever edits a record means to change it for all its rows, so there's nothing to confirm. The
// edits may repeat its key, or rename it.
pub fn Contents.edit_record(edit self, table: Table, split: Split, number: Int, edits: Edits) {
  claim if fails { identical(self, old self) }
  claim if succeeds and (old self).is_rename((table.id, number), split, edits) {
    @edits_just_rows_of(old self, (table.id, number), edits)
  }

  record = @record(table, split, number)
  key_size = split.dependency.key.size
  (key, before) = (record.cells[..key_size], record.cells[key_size..])
  if edits.any((column, _) => not split.dependency.columns().has(column)) {
    fail error.bad_request("Only a record's key and facts can be edited here.", code: "not_a_fact")
  }

  edited = StoredRecord {
    collection: split.name,
    key: flat.edited_part(key, split.dependency.key, edits),
    facts: flat.edited_part(before, split.dependency.facts, edits),
  }

  if edited.key != key { return @rename(table, split, number, edited, edits) }

  id = (table.id, number)
  change = SharedChange { split, key, before, after: edited.facts, other_rows: @rows_using(id) }
  moved: [Int] = if change.alters_a_key(@layout(table).value) { change.other_rows } else { [] }
  if not moved.is_empty() { @check_agreement(table, moved, edits) }
  var draft = copy self
  draft.records.put(id, edited)
  batch = draft.relink(table, moved)
  draft.finish_batch(table, batch, text_bytes: change.growth())
  self = draft
}

// A record edit wasn't made, since its rows would bring different facts to a new key.
pub data Contradicted { disputes: List<Dispute> }

// Fails if these rows would disagree once they're edited. They follow only the keys that are known
// now, so at a new one each keeps its own facts.
fn Contents.check_agreement(self, table: Table, ids: [Int], edits: Edits) {
  var rows = List<FlatRow>(), new_bytes = 0
  for id in ids {
    cells = @following_keys(table, @cells_of(table, id), edits)
    new_bytes += flat.text_bytes(cells)
    quota.check_size(ids.size, table.header.size, new_bytes)
    rows.push(FlatRow { id, cells })
  }

  disputes = @layout(table).splits.map(split => Dispute(split.dependency, rows))
  if disputes.any(dispute => not dispute.versions.is_empty()) { fail Contradicted { disputes } }
}
