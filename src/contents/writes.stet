// Writes in the flat shape.
part of contents

// A write's change to a record that other rows show too.
pub data SharedChange { split: Split, key: Row, before: Row, after: Row, other_rows: List<Int> }

// How much more text the other rows now show.
fn SharedChange.growth(self) -> Int { growth(@before, @after) * @other_rows.size }

fn growth(before: [Cell], after: [Cell]) -> Int { flat.text_bytes(after) - flat.text_bytes(before) }

// A fact may be a key of another collection, as when a customer moves to another zip code.
fn SharedChange.alters_a_key(self, layout: Layout) -> Bool {
  for at, column in @split.dependency.facts {
    is_key = layout.splits.any(split => split.dependency.key.has(column))
    if is_key and @before[at] != @after[at] { return true }
  }

  false
}

pub fn affected_rows(changes: [SharedChange]) -> List<Int> {
  claim every id: Int {
    result.has(id) == any change in changes { change.other_rows.has(id) }
  }

  Set.of(changes.flat_map(change => change.other_rows)).keys().sorted()
}

// Whether the row `id` is stored as it was, and each of its records has the facts that it had,
// unless one of the changes names that record and this row, and gives its old facts and its new
// ones.
spec fn Contents.differs_only_by(
  self,
  before: Contents,
  id: Id,
  table_id: Str,
  changes: [SharedChange],
) -> Bool {
  if before.rows.row(id) is some(row) {
    @rows.row(id) == row and every link in row.links {
      if before.records.row((id.0, link)) is some(was) {
        @records.row((id.0, link)) is some(now)
          and (now.facts == was.facts
            or (id.0 == table_id
              and any change in changes { change.other_rows.has(id.1) and change.turns(was, now) }))
      }
    }
  }
}

spec fn SharedChange.turns(self, was: StoredRecord, now: StoredRecord) -> Bool {
  @split.name == was.collection and @key == was.key and @before == was.facts and @after == now.facts
}

// Whether the change is to facts that each of its rows has by a key that isn't blank, and that it
// makes different.
spec fn SharedChange.is_real(self, before: Contents, written: Id) -> Bool {
  @before != @after
    and not flat.is_blank(@key)
    and not @other_rows.is_empty()
    and every other in @other_rows {
      other != written.1
        and before.rows.row((written.0, other)) is some(row)
        and any link in row.links {
          if before.records.row((written.0, link)) is some(record) {
            record.key == @key and record.facts == @before
          }
        }
    }
}

fn Contents.cells_of(self, table: Table, id: Int) -> Row {
  claim @shown((table.id, id)) == result

  @joined(table, id, @rows.get((table.id, id)) else panic("the row was found by its link")).cells
}

// `relinked` has the other rows whose keys changed.
data Applied { row: FlatRow, changes: List<SharedChange>, relinked: List<Int> }

// Whether `written` is the row that was to be edited, or a new one if a row was to be added.
spec fn Contents.is_asked_for(self, written: Id, asked: Int?) -> Bool {
  if asked is some(id) { written.1 == id } else { @rows.row(written) is none }
}

// Makes the write, whichever other rows it changes.
fn Contents.write_through(edit self, table: Table, id: Int?, edits: Edits) -> Applied {
  claim if succeeds {
    written = (table.id, result.row.id)
    every other: Id {
      if other != written {
        (@rows.row(other) is none) == ((old @rows).row(other) is none)
          and ((other.0 == table.id and result.relinked.has(other.1))
            or @differs_only_by(old self, other, table.id, result.changes))
      }
    }
  }

  claim if succeeds {
    every change in result.changes { change.is_real(old self, (table.id, result.row.id)) }
  }

  claim if succeeds {
    every other in result.relinked {
      any change in result.changes { change.other_rows.has(other) }
    }
  }

  claim if succeeds {
    @shown((table.id, result.row.id)) == result.row.cells
      and flat.has_edits(result.row.cells, edits)
  }

  claim if succeeds { (old self).is_asked_for((table.id, result.row.id), id) }
  claim identical(@layouts, old @layouts)

  before = if id is some(known) {
    @row(table, known).cells
  } else {
    flat.blank_row(table.header.size)
  }

  row_id = id else @new_row_id(table)
  row = FlatRow { id: row_id, cells: @following_keys(table, before, edits) }
  var left = Set<Int>()
  changes = @put_row(table, row, edit left)

  layout = @layout(table)
  moved = affected_rows(changes.filter(change => change.alters_a_key(layout.value)))
  grown = growth(before, row.cells) + changes.sum(change => change.growth())
  batch = @relink(table, moved, left)
  @finish_batch(table, batch, rows: if id is none { 1 } else { 0 }, text_bytes: grown)
  proof parts_show_their_row(self, (table.id, row.id), row.cells)
  Applied { row, changes, relinked: moved }
}

fn Contents.new_row_id(edit self, table: Table) -> Int {
  id = @change_usage(table, usage => usage.last_row_id += 1).last_row_id
  if @rows.has((table.id, id)) { panic("a row's number is never used again") }
  id
}

// Makes the edits, and takes each fact that they don't name from the record for the row's key. So
// an order that's moved to another customer gets that customer's address, and doesn't overwrite it.
// A blank key finds no record, so the row keeps the facts that it has.
fn Contents.following_keys(self, table: Table, take cells: Row, edits: Edits) -> Row {
  claim flat.has_edits(result, edits)

  var row = flat.edited(cells, edits)
  for split in @layout(table).splits {
    invariant flat.has_edits(row, edits)

    (_, record) = @find_record(table, split.name, pick(row, split.dependency.key)) else continue
    for at, column in split.dependency.facts {
      if not edits.has(column) { row[column] = record.facts[at] }
    }
  }

  row
}

// Stores the row's parts, and returns what that changed for other rows. The records that the row no
// longer links to are added to `left`, for `finish_batch` once the write has stored all its rows.
fn Contents.put_row(
  edit self,
  table: Table,
  row: FlatRow,
  edit left: Set<Int>,
) -> List<SharedChange> {
  require @layout(table).has_different_names() and @layout(table).width == row.cells.size
  claim @stores((table.id, row.id), row.cells)
  claim every id: Id {
    id == (table.id, row.id) or @differs_only_by(old self, id, table.id, result)
  }

  claim every change in result { change.is_real(old self, (table.id, row.id)) }
  claim @rows.differs_only_at(old @rows, (table.id, row.id))
    and @rows.row((table.id, row.id)) is not none
  claim identical(@layouts, old @layouts)

  layout = @layout(table)
  old_links: List<Int> = @rows.get((table.id, row.id))?.links else []
  var links = List<Int>(), changes = List<SharedChange>()
  for done, split in layout.splits {
    // A later split can't overwrite these records, since its collection has another name.
    invariant links.size == done and every at, link in links {
      @records.row((table.id, link)) is some(record)
        and record.collection == layout.splits[at].name
        and flat.is_part(record.facts, row.cells, layout.splits[at].dependency.facts)
    }

    // So each record is written only once, and a change's `before` is what it had at the start.
    invariant every id: Id {
      @records.row(id) == (old @records).row(id)
        or (@records.row(id) is some(record)
          and any at in 0..done { layout.splits[at].name == record.collection })
    }

    (key, facts) = (pick(row.cells, split.dependency.key), pick(row.cells, split.dependency.facts))
    (link, change) = @put_facts(table, row.id, split, key, facts, old_links.get(done), left)
    links.push(link)
    if change is some(shared) { changes.push(shared) }
  }

  @rows.put((table.id, row.id), StoredRow { cells: pick(row.cells, layout.base), links })
  left.extend(old_links.filter(link => not links.has(link)))
  changes
}

// Saves the writer's record for this split, which was `old_link`. Returns its number, and what that
// changed for other rows.
fn Contents.put_facts(
  edit self,
  table: Table,
  writer: Int,
  split: Split,
  key: Row,
  facts: Row,
  old_link: Int?,
  left: Set<Int>,
) -> (Int, SharedChange?) {
  claim @records.row((table.id, result.0)) is some(now)
    and now.collection == split.name
    and now.facts == facts
  claim every id: Id {
    id == (table.id, result.0) or @records.row(id) == (old @records).row(id)
  }

  claim identical(@rows, old @rows) and identical(@layouts, old @layouts)
  claim if (old @records).row((table.id, result.0)) is some(was) {
    was.collection == split.name
      and was.key == key
      and (was.facts == facts or every id: Int {
        if id != writer and @rows.row((table.id, id)) is some(row) and row.links.has(result.0) {
          result.1 is some(change) and change.other_rows.has(id)
        }
      })
  }

  claim if result.1 is some(change) {
    (old @records).row((table.id, result.0)) is some(was)
      and change.split.name == split.name
      and change.key == key
      and not flat.is_blank(key)
      and change.before == was.facts
      and change.after == facts
      and was.facts != facts
      and not change.other_rows.is_empty()
      and every id in change.other_rows {
        id != writer and @rows.row((table.id, id)) is some(row) and row.links.has(result.0)
      }
  }

  record = StoredRecord { collection: split.name, key, facts }
  (id, saved) =
    @find_record(table, split.name, key, old_link) else return (@add_record(table, record), none)

  if saved.facts == facts { return (id.1, none) }

  // In a table that was split while blanks counted as one key, rows may share a blank-keyed record.
  // The writer then leaves it. If another row just has, that saves listing its rows for each.
  if flat.is_blank(key) and left.has(id.1) { return (@add_record(table, record), none) }
  other_rows = @rows_using(id).filter(row => row != writer)
  if flat.is_blank(key) and not other_rows.is_empty() { return (@add_record(table, record), none) }

  @records.put(id, record)
  if other_rows.is_empty() { return (id.1, none) }
  (id.1, SharedChange { split, key, before: saved.facts, after: facts, other_rows })
}

fn Contents.rows_using(self, record: Id) -> List<Int> {
  claim every id: Int {
    result.has(id) == (@rows.row((record.0, id)) is some(row) and row.links.has(record.1))
  }

  @rows.all_with_key(it => it.record, record).keys().map(row => row.1)
}

pub fn Contents.remove_row(edit self, table: Table, id: Int) {
  claim if succeeds { @rows.row((table.id, id)) is none }
  claim every other: Id { other == (table.id, id) or @shows_the_same(old self, other) }
  claim @rows.differs_only_at(old @rows, (table.id, id)) and identical(@layouts, old @layouts)

  stored = error.found(@rows.get((table.id, id)))
  @count_growth(table, rows: -1, text_bytes: -flat.text_bytes(@joined(table, id, stored).cells))
  @rows.remove((table.id, id))
  @remove_unused(table, stored.links)
  prove every other: Id {
    if other != (table.id, id) { @shows_the_same(old self, other) }
  } by {
    same_parts_show_the_same(self, old self, other)
  }
}

fn Contents.remove_unused(edit self, table: Table, records: [Int]) {
  claim identical(@rows, old @rows) and identical(@layouts, old @layouts)
  claim every id: Id {
    if @rows.row(id) is some(row) {
      every link in row.links {
        @records.row((id.0, link)) == (old @records).row((id.0, link))
      }
    }
  }

  for number in records {
    if @is_used((table.id, number)) { continue }
    @records.remove((table.id, number))
    _ = @change_usage(table, usage => usage.records -= 1)
  }
}

// Fails if the table is now too large.
fn Contents.count_growth(edit self, table: Table, rows: Int, text_bytes: Int) {
  now = @change_usage(table, usage => {
    usage.rows += rows
    usage.text_bytes += text_bytes
  })

  quota.check_size(now.rows, table.header.size, now.text_bytes)
  quota.check_records(now.records)
}
