// A flat write is tried on a draft, which is kept only if it changes no other row or the caller has
// confirmed what it changes.
part of contents

// All that a write does to other rows. `relinked` has the cells that change in a row because one of
// its keys does, as its city follows its zip code.
pub data Effects is Json { table_id: Text, changes: List<SharedChange>, relinked: List<RowChange> }

spec fn Effects.lists(self, id: Id) -> Bool {
  id.0 == @table_id and any change in @changes { change.other_rows.has(id.1) }
}

// Whether these are all the differences in the row `id`.
spec fn Effects.explain(self, before: Contents, after: Contents, id: Id) -> Bool {
  if id.0 == @table_id and @relinked.any(row => row.id == id.1) {
    @lists(id) and every row in @relinked {
      if row.id == id.1 {
        before.shown(id) is some(was) and after.shown(id) is some(now) and row.turns(was, now)
      }
    }
  } else {
    after.differs_only_by(before, id, @table_id, @changes)
  }
}

// The write wasn't made. Repeating it with `confirmation` allows just these effects.
pub data NeedsConfirmation { effects: Effects, confirmation: Text }

pub data Written { row: FlatRow, effects: Effects }

data Draft { contents: Contents, written: Written }

// Edits the row `id`, or adds a row if that's none.
pub fn Contents.write_row(
  edit self,
  table: Table,
  id: Int?,
  edits: Edits,
  confirmation: Str?,
) -> Written {
  // Without a confirmation, every other row of every table is stored and reads as it did.
  claim if succeeds and confirmation is none {
    every other: Id {
      other == (table.id, result.row.id)
        or (@spares(old self, other) and @shows_the_same(old self, other))
    }
  }

  // With one, that still holds of each row that isn't listed, and the effects have all that happens
  // to the rest.
  claim if succeeds {
    every other: Id {
      if other != (table.id, result.row.id) {
        (@rows.row(other) is none) == ((old @rows).row(other) is none)
          and result.effects.explain(old self, self, other)
          and (result.effects.lists(other) or @shows_the_same(old self, other))
      }
    }
  }

  // Even then, it reaches another row only through a record whose key isn't blank.
  claim if succeeds {
    every change in result.effects.changes { change.is_real(old self, (table.id, result.row.id)) }
  }

  claim identical(@layouts, old @layouts)

  // A warning is only given if other rows have facts that the write would change.
  claim if fails NeedsConfirmation(warning) {
    not warning.effects.changes.is_empty() and any writer: Int {
      (id is none or id == writer)
        and every change in warning.effects.changes { change.is_real(old self, (table.id, writer)) }
    }
  }

  // The written row reads back as it's returned, with each cell that was sent.
  claim if succeeds {
    @shown((table.id, result.row.id)) == result.row.cells
      and flat.has_edits(result.row.cells, edits)
  }

  claim if succeeds { (old self).is_asked_for((table.id, result.row.id), id) }
  claim if fails { identical(self, old self) }

  // A code that's missing, wrong or stale lets through only a write that has no effects.
  claim if succeeds and not result.effects.changes.is_empty() {
    confirmation == codes.confirmation(result.effects)
  }

  // The right code does let it through, and a warning gives that code.
  claim if (old self).draft(table, id, edits) returns draft {
    effects = draft.written.effects
    if effects.changes.is_empty() or confirmation == codes.confirmation(effects) {
      succeeds and result.effects == effects
    } else {
      fails NeedsConfirmation(warning)
        and warning.effects == effects
        and warning.confirmation == codes.confirmation(effects)
    }
  }

  // Nothing else refuses it, unless there's no such row or the table would be too large.
  claim if fails error.Error {
    (id is some(asked) and (old @rows).row((table.id, asked)) is none)
      or quota.check_size failed _
      or quota.check_records failed _
  }

  Draft { contents, written } = take @draft(table, id, edits)
  if not written.effects.changes.is_empty() {
    needed = codes.confirmation(written.effects)
    if confirmation != needed {
      fail NeedsConfirmation { effects: written.effects, confirmation: needed }
    }
  }

  prove every other: Id {
    if other != (table.id, written.row.id) and not written.effects.lists(other) {
      contents.spares(self, other) and contents.shows_the_same(self, other)
    }
  } by {
    same_parts_show_the_same(contents, self, other)
  }

  self = contents
  written
}

// In the store the copy is cheap, however many rows there are.
fn Contents.draft(self, table: Table, id: Int?, edits: Edits) -> Draft {
  claim if succeeds {
    every other: Id {
      if other != (table.id, result.written.row.id) {
        (result.contents.rows.row(other) is none) == (@rows.row(other) is none)
          and result.written.effects.explain(self, result.contents, other)
      }
    }
  }

  claim if succeeds {
    every change in result.written.effects.changes {
      change.is_real(self, (table.id, result.written.row.id))
    }
  }

  claim if succeeds {
    row = result.written.row
    result.contents.shown((table.id, row.id)) == row.cells and flat.has_edits(row.cells, edits)
  }

  claim if succeeds { identical(result.contents.layouts, @layouts) }
  claim if succeeds { @is_asked_for((table.id, result.written.row.id), id) }

  var after = copy self
  applied = after.write_through(table, id, edits)
  relinked = applied.relinked.map(
    other => flat.row_change(other, @cells_of(table, other), after.cells_of(table, other))
  )
  effects = Effects { table_id: table.id, changes: applied.changes, relinked }
  Draft { contents: after, written: Written { row: applied.row, effects } }
}
