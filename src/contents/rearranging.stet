// Storing a table in another layout, which is how a split is made and undone.
part of contents

// Whether no two of the table's flat rows contradict the dependency.
spec fn Contents.obeys(self, table: Table, dependency: Dependency) -> Bool {
  every i: Int {
    every j: Int {
      if @shown((table.id, i)) is some(a) and @shown((table.id, j)) is some(b) {
        not splitting.contradict(a, b, dependency)
      }
    }
  }
}

// Stores the same flat table in another layout, and keeps the ids of its rows and records. Returns
// false if a row contradicts the layout.
pub fn Contents.rearrange(edit self, table: Table, layout: Layout) -> Bool {
  require @layout(table).width == layout.width and layout.has_different_names()

  // No row of any table comes or goes, and each reads as it did.
  claim every id: Id { (@rows.row(id) is none) == ((old @rows).row(id) is none) }
  claim every id: Id { @shows_the_same(old self, id) }

  // It's made just when no rows contradict it, unless it would need too many records.
  claim if succeeds {
    result == every split in layout.splits { (old self).obeys(table, split.dependency) }
  }

  claim if fails { quota.check_records failed _ }
  claim if succeeds and result {
    @layouts.row(table.id) is some(saved) and saved.value == layout
  } else {
    identical(self, old self)
  }

  rows = @all_rows(table)
  parts = splitting.divide(layout, rows.map(row => row.cells)) else return false

  // Rows that already share a blank-keyed record keep it, so the records are counted once they're
  // stored.
  var draft = copy self
  undone = @layout(table).splits.filter(split => layout.position_of(split.name) is none)
  for split in undone { draft.remove_collection(table, split.name) }
  draft.put_parts(table, layout, rows, parts)
  quota.check_records(draft.usage_of(table).records)
  self = draft

  prove every id: Id {
    if id.0 != table.id { @shows_the_same(old self, id) }
  } by {
    same_parts_show_the_same(self, old self, id)
  }

  prove every row in rows { @shown((table.id, row.id)) == row.cells } by {
    parts_show_their_row(self, (table.id, row.id), row.cells)
  }

  true
}

// Rows with a blank key have facts of their own, which may not fit the collection that has that
// key.
pub fn Contents.undo(edit self, table: Table, split: Split) {
  claim every id: Id { (@rows.row(id) is none) == ((old @rows).row(id) is none) }
  claim every id: Id { @shows_the_same(old self, id) }

  layout = @layout(table)
  if @rearrange(table, layout.without_split(split)) { return }
  if not @rearrange(table, layout.with_facts_in_base(split)) {
    panic("the other splits held before")
  }
}

fn Contents.put_parts(edit self, table: Table, layout: Layout, rows: [FlatRow], parts: Parts) {
  proved require layout.has_different_names()
    and every row in rows { row.cells.size == layout.width }
  proved require parts.divides(layout, rows.map(row => row.cells))
  proved require every a in rows {
    every b in rows { a.id != b.id or a.cells == b.cells }
  }

  claim every row in rows { @stores((table.id, row.id), row.cells) }
  claim every id: Id {
    if id.0 == table.id and rows.any(row => row.id == id.1) {
      @rows.row(id) is not none
    } else {
      @rows.row(id) == (old @rows).row(id)
    }
  }

  claim @keeps_others_records(old self, table) and @layouts.differs_only_at(old @layouts, table.id)
  claim @layouts.row(table.id) is some(saved) and saved.value == layout

  ids = rows.map(row => row.id)
  links = @put_collections(table, layout, ids, parts.collections)
  @put_rows(table, ids, parts.base_rows, links)
  @layouts.put(table.id, Frozen.of(layout))
}

// Whether the records of every table but this one are as they were.
spec fn Contents.keeps_others_records(self, before: Contents, table: Table) -> Bool {
  every id: Id {
    id.0 == table.id or @records.row(id) == before.records.row(id)
  }
}

fn Contents.remove_collection(edit self, table: Table, name: Str) {
  claim @keeps_others_records(old self, table)
  claim identical(@rows, old @rows) and identical(@layouts, old @layouts)

  ids = @records.all_with_key(it => it.collection, (table.id, name)).keys()
  for id in ids { @records.remove(id) }
  _ = @change_usage(table, usage => usage.records -= ids.size)
}

// Whether each row's link leads to a stored record of this name, with that row's facts.
spec fn Contents.has_collection(
  self,
  table: Table,
  name: Str,
  collection: Collection,
  links: [Int],
) -> Bool {
  links.size == collection.links.size and every at, link in collection.links {
    @records.row((table.id, links[at])) is some(saved)
      and saved.collection == name
      and collection.records.get(link)?.facts == saved.facts
  }
}

// Returns, for each collection, the number of each row's record.
fn Contents.put_collections(
  edit self,
  table: Table,
  layout: Layout,
  ids: [Int],
  collections: [Collection],
) -> List<List<Int>> {
  proved require collections.size == layout.splits.size and layout.has_different_names()
  claim result.size == collections.size and every at, split in layout.splits {
    @has_collection(table, split.name, collections[at], result[at])
  }

  claim @keeps_others_records(old self, table)
  claim identical(@rows, old @rows) and identical(@layouts, old @layouts)

  var links = List<List<Int>>()
  for position, collection in collections {
    links.push(@put_collection(table, layout.splits[position].name, ids, collection))
  }

  links
}

// A record keeps its number. Of the rows that already share a blank-keyed one, the first takes it,
// and any whose facts now differ from that row's get their own.
fn Contents.put_collection(
  edit self,
  table: Table,
  name: Str,
  ids: [Int],
  collection: Collection,
) -> List<Int> {
  claim @has_collection(table, name, collection, result)
  claim every id: Id {
    if (old @records).row(id) is some(was) and was.collection != name { @records.row(id) == was }
  }

  claim @keeps_others_records(old self, table)
  claim identical(@rows, old @rows) and identical(@layouts, old @layouts)

  position = @layout(table).position_of(name)
  var numbers = List<Int>(), taken = Set<Int>()
  for done, record in collection.records {
    invariant numbers.size == done and every at in 0..done {
      @records.row((table.id, numbers[at])) is some(saved)
        and taken.has(numbers[at])
        and saved.collection == name
        and saved.key == collection.records[at].key
        and saved.facts == collection.records[at].facts
    }

    stored = StoredRecord { collection: name, key: record.key, facts: record.facts }
    link = position.map(at => @link_of((table.id, ids[record.first_row]), at))
    number = match @find_record(table, name, record.key, link) {
      some((id, saved)) if saved == stored => id.1
      some((id, _)) if not taken.has(id.1) => {
        @records.put(id, stored)
        id.1
      }
      else => @add_record(table, stored)
    }

    numbers.push(number)
    taken.add(number)
  }

  collection.links.map(link => numbers[link])
}

fn Contents.link_of(self, id: Id, position: Size) -> Int {
  @rows.read(id, row => row.links[position]) else panic("the row was just read")
}

// Whether `id` is stored with these cells, and with the link that each collection has for row `at`.
spec fn Contents.has_row(self, id: Id, cells: Row, links: [List<Int>], at: Int) -> Bool {
  @rows.row(id) is some(row)
    and row.cells == cells
    and row.links.size == links.size
    and every position, link in row.links { links[position].get(at) == link }
}

fn Contents.put_rows(edit self, table: Table, ids: [Int], base_rows: [Row], links: [List<Int>]) {
  proved require ids.size == base_rows.size
  claim every id: Id {
    if id.0 == table.id and ids.has(id.1) {
      any at, each in ids { each == id.1 and @has_row(id, base_rows[at], links, at) }
    } else {
      @rows.row(id) == (old @rows).row(id)
    }
  }

  claim identical(@records, old @records) and identical(@layouts, old @layouts)

  for done, number in ids {
    @rows.put((table.id, number), StoredRow {
      cells: base_rows[done],
      links: links.map(each => each[done]),
    })
  }
}
