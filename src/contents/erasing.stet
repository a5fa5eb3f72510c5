// Deleting a table. A large one has more rows and links than one change can remove, so they're
// erased in the background.
part of contents

const rows_per_step = 500

// Each row of this index's table is the time of a deleted table's next step.
data ErasureIndexes { due: store.Due }

ErasureIndexes is store.Indexes<Text, Moment> {
  fn add_keys(edit self, _table_id: Text, due: Moment) { @due.add(due) }
}

pub fn Contents.remove_table(edit self, table: Table, now: Moment) {
  claim @spares_other_tables(old self, table.id)
  claim @erasures.differs_only_at(old @erasures, table.id)

  // A new field won't compile until it's listed here.
  Contents { layouts: _, usage: _, rows: _, records: _, erasures: _ } = self
  @layouts.remove(table.id)
  @usage.remove(table.id)
  @erasures.insert(table.id, now)
}

pub fn Contents.erasure_times(self) -> store.Times<Text> { @erasures.times(it => it.due) }

pub fn Contents.erase_some(edit self, table_id: Str) {
  claim (old @erasures).row(table_id) is not none and @spares_other_tables(old self, table_id)

  due = @erasures.get(table_id) else panic("only a deleted table is erased")
  removed = @rows.remove_range(:under(table_id), limit: rows_per_step)
  for link in Set.of(removed.flat_map(((_, row)) => row.links)) {
    if not @is_used((table_id, link)) { @records.remove((table_id, link)) }
  }

  if removed.size < rows_per_step {
    @erasures.remove(table_id)
  } else {
    @erasures.put(table_id, due + 1ms)
  }
}
