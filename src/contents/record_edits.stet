// Editing a record for all its rows. An edit that gives it another key is a rename.
part of contents

// Whether the edits name one of the record's key cells, and make it different.
spec fn Contents.is_rename(self, record: Id, split: Split, edits: Edits) -> Bool {
  @records.row(record) is some(stored)
    and stored.key.size == split.dependency.key.size
    and any at, column in split.dependency.key {
      edits.get(column) is some(cell) and cell != stored.key[at]
    }
}

// Whether each row that linked to the record shows the edits, and every other row of every table
// reads as it did.
spec fn Contents.edits_just_rows_of(self, before: Contents, record: Id, edits: Edits) -> Bool {
  every id: Id {
    if id.0 == record.0 and before.rows.row(id) is some(row) and row.links.has(record.1) {
      @shows_edits(id, edits)
    } else {
      @shows_the_same(before, id) and (@rows.row(id) is none) == (before.rows.row(id) is none)
    }
  }
}

// Whoever edits a record means to change it for all its rows, so there's nothing to confirm. The
// refusals are made here in the order that NOTES.md gives.
pub fn Contents.edit_record(edit self, table: Table, split: Split, number: Int, edits: Edits) {
  claim if fails { identical(self, old self) }
  claim if succeeds and (old self).is_rename((table.id, number), split, edits) {
    @edits_just_rows_of(old self, (table.id, number), edits)
  }

  id: Id = (table.id, number)
  stored = @stored_record(table, split, number)
  edited = stored.edited(split, edits)
  is_rename = edited.key != stored.key
  if is_rename { @check_new_key(table, id, edited) }

  change = SharedChange {
    split,
    key: stored.key,
    before: stored.facts,
    after: edited.facts,
    other_rows: @rows_using(id),
  }

  moves_rows = is_rename or change.alters_a_key(@layout(table).value)
  moved: [Int] = if moves_rows { change.other_rows } else { [] }
  named = with_whole_key(edits, split, edited.key)
  var draft = copy self
  draft.records.put(id, edited)

  // Only storing a rename's rows shows whether they affect others. A limit has to wait its turn,
  // since the draft may be too large only because it gave one row's facts to the rest.
  too_large = if is_rename {
    draft.put_renamed_rows(self, table, split, moved, named)
  } else {
    none
  }

  @check_agreement(table, moved, named)
  if too_large is some(refusal) { fail refusal }

  // Any other edit stores its rows last, so that a refusal needn't wait for that.
  if not is_rename {
    batch = draft.relink(table, moved)
    draft.finish_batch(table, batch, text_bytes: change.growth())
  }

  prove every other: Id {
    if draft.spares(self, other) { draft.shows_the_same(self, other) }
  } by {
    same_parts_show_the_same(draft, self, other)
  }

  self = draft
}

// Fails if the edits name a column that isn't the record's.
fn StoredRecord.edited(self, split: Split, edits: Edits) -> StoredRecord {
  if edits.any((column, _) => not split.dependency.columns().has(column)) {
    fail error.bad_request("Only a record's key and facts can be edited here.", code: "not_a_fact")
  }

  StoredRecord {
    collection: @collection,
    key: flat.edited_part(@key, split.dependency.key, edits),
    facts: flat.edited_part(@facts, split.dependency.facts, edits),
  }
}

// The whole key is named, since one of its columns might otherwise follow the other.
fn with_whole_key(edits: Edits, split: Split, key: [Cell]) -> Edits {
  claim every column, cell in edits { result.get(column) == some(cell) }

  var named = copy edits
  for at, column in split.dependency.key {
    if not named.has(column) { named[column] = key[at] }
  }

  named
}

fn Contents.check_new_key(self, table: Table, id: Id, renamed: StoredRecord) {
  if @find_record(table, renamed.collection, renamed.key) is not none {
    fail error.conflict("Another record already has that key.", code: "key_taken")
  }

  if @would_share_blank(id, renamed.key) {
    fail error.conflict(
      "Rows can't share a record whose key is blank. Edit each row instead.",
      code: "blank_key",
    )
  }
}

// Whether the record's rows would come to share it by a blank key.
fn Contents.would_share_blank(self, id: Id, new_key: [Cell]) -> Bool {
  @records.read(id, record => is_blanked(record.key, new_key)) == true
    and @count_users(id, up_to: 2) > 1
}

// Stores the rows of a record that has been renamed since `before`. Fails if they would affect
// other rows. If they're too large, it returns that refusal, and may have stored only some.
fn Contents.put_renamed_rows(
  edit self,
  before: Contents,
  table: Table,
  split: Split,
  ids: [Int],
  edits: Edits,
) -> error.Error? {
  claim if succeeds and result is none {
    @spares_all_but(old self, table, ids)
      and every id in ids { @shows_edits((table.id, id), edits) }
  }

  claim identical(@layouts, old @layouts)

  rows = ids.map(id => FlatRow { id, cells: before.cells_of(table, id) })
  changed = split.dependency.key.filter(column => edits.get(column) != some(rows[0].cells[column]))
  @put_edited_rows(table, rows, edits, before.own_records(table, Set.of(ids), changed)) catch e {
    match e {
      AffectsOthers(shared) => fail error.conflict(
        "Row {shared.row} has part of that key as a fact that other records' rows share. Edit that row instead.",
        code: "affects_other_rows",
      )
      error.Error(too_large) => return too_large
    }
  }

  none
}

// The records that only these rows use, and that have one of these columns in their key.
fn Contents.own_records(self, table: Table, rows: Set<Int>, columns: [Size]) -> Set<Int> {
  var found = Set<Int>()
  for at, split in @layout(table).splits {
    if not split.dependency.key.any(column => columns.has(column)) { continue }
    links = Set.of(rows.map(row => @link_of((table.id, row), at)))
    found.add_all(links.filter(link => @rows_using((table.id, link)).all(row => rows.has(row))))
  }

  found
}

// Gives the row's records in `movable` the keys that it's about to have, where those are free, so
// that they keep their numbers. A record can go only with the first of its rows.
fn Contents.carry_records(edit self, table: Table, row: FlatRow, edit movable: Set<Int>) {
  claim every id: Id { @records.row(id)?.facts == (old @records).row(id)?.facts }
  claim identical(@rows, old @rows) and identical(@layouts, old @layouts)

  for at, split in @layout(table).splits {
    id: Id = (table.id, @link_of((table.id, row.id), at))
    if not movable.swap_remove(id.1) { continue }
    key = pick(row.cells, split.dependency.key)
    if @find_record(table, split.name, key) is none and not @would_share_blank(id, key) {
      if not @records.update(id, record => record.key = key) { panic("every link has its record") }
    }
  }
}

// A record edit wasn't made, since its rows would bring different facts to a new key.
pub data Contradicted { disputes: List<Dispute> }

// Fails if these rows would disagree once they're edited. They follow only the keys that are known
// now, so at a new one each keeps its own facts.
fn Contents.check_agreement(self, table: Table, ids: [Int], edits: Edits) {
  var rows = List<FlatRow>(), new_bytes = 0
  for id in ids {
    cells = @following_keys(table, @cells_of(table, id), edits)
    new_bytes += flat.text_bytes(cells)
    quota.check_size(ids.size, table.header.size, new_bytes)
    rows.push(FlatRow { id, cells })
  }

  disputes = @layout(table).splits.map(split => Dispute(split.dependency, rows))
  if disputes.any(dispute => not dispute.versions.is_empty()) { fail Contradicted { disputes } }
}
